// The game: a botanist's summers on one island. The island itself is private until the end, so the
// screen can only show what she knows.
//
// The code names the constants below, but the claims spell out the numbers that the rules give. So
// a slip in a constant fails a proof, and a change to a rule has to be made in both places.
import random
import ./boots { Boots, Clinging }
import ./grid { Direction, Spot }
import ./island { Colony, Island, Seed }
import ./notebook { Notebook, look }
import ./species { Species }
import ./terrain { Ground, Terrain }
import ./verdict { Record, Verdict }
import ./winter { Weather }

// Years are counted from the eruption. The final map is drawn late enough for the last summer's
// seeds to have spread.
pub const first_year = 2
pub const last_year = 9
pub const final_map_year = 12

// The calendar year of the eruption.
const eruption = 1963

pub fn calendar(year: Int) -> Int { eruption + year }

pub const days_per_summer = 3
pub const minutes_per_day = 8 * 60
pub const minutes_per_summer = days_per_summer * minutes_per_day
pub const minutes_to_clean = 60
pub const minutes_to_examine = 40
pub const minutes_to_pull = 20
pub const slides_per_summer = 3

pub type Minutes = Int where 0 <= it <= minutes_per_summer
pub type Slides = Int where 0 <= it <= slides_per_summer

// Returns none for ground that can't be walked on.
pub table minutes_to_enter(ground: Ground) -> Minutes? {
  :sea                        => none
  :sand or :ash               => 20
  :lava or :crater or :ledges => 40
}

// How many steps away she can make out something green.
table sight_from(ground: Ground) -> Int {
  :crater => 8
  else    => 3
}

pub type Place = on_boat | ashore(Spot) | retired

pub type Refusal =
  | wrong_place
  | water
  | too_late(needed: Minutes)
  | already_clean
  | no_plant
  | already_known
  | no_slide

// How a spot compares with what the notebook had for it.
pub type Finding =
  | bare
  | gone(Species)
  | already_recorded(Species)
  | new_plant(Species)
  | new_species(Species)

pub type Expedition {
  pub readonly island_number: Int,
  pub readonly year: Int,
  pub readonly place: Place = :on_boat,
  pub readonly minutes_left: Minutes = minutes_per_summer,
  pub readonly slides_left: Slides = slides_per_summer,
  pub readonly boots: Boots,
  pub readonly notebook: Notebook,
  // Where she has seen something green from a distance this summer.
  pub readonly glimpses: Set<Spot> = Set(),
  island: Island,
  // Every seed that has fallen from her boots, in any year.
  dropped: List<Seed> = [],
  records: List<Record> = [],
  examined: List<Colony> = [],
  // The colony of each plant that she has pulled up.
  pulled: List<Colony> = [],
  rng: random.Rng,
}
  // ---- Her time ----
  // She has eight summers, and the year only moves on when she sails.
  claim if @place is :retired { @year == 12 } else { 2 <= @year <= 9 }
  claim every method except [sail_home] { @year == old @year }

  // She only gets more time in a new year.
  claim every method { @minutes_left <= old @minutes_left or @year > old @year }

  // ---- The island ----

  // It's the same island throughout, and it only changes between summers or when she pulls a plant.
  claim every method { @island_number == old @island_number }
  claim every method { @island.has_grown_from(old @island) }
  claim every method except [sail_home, pull] { @island == old @island }

  // Only pulling adds to the plants that she has pulled, and each was of a recorded colony.
  claim every method except [pull] { @pulled == old @pulled }
  claim every colony in @pulled { colony < @island.arrivals.size }

  // Until a seed of hers takes root or she pulls a plant, the island is just as it would have been
  // without her.
  claim if not @island.has_her_colony() and @pulled.is_empty() {
    winter.is_untouched(@island, @island_number, @year)
  }

  // ---- Her boots and the seeds that fall ----

  // What fell from her boots is put down to her, and nothing else is.
  claim every seed in @dropped { seed.carrier == :boots }
  claim every seed in @island.arrivals {
    if seed.carrier == :boots { @dropped.has(seed) }
  }

  // A seed only falls on the spot that she steps onto, and only if she was warned of it. It's dated
  // with that summer, and never forgotten.
  claim every method {
    (old @dropped).is_prefix_of(@dropped) and every seed in @dropped[(old @dropped).size..] {
      @place == :ashore(seed.spot)
        and seed.year == @year
        and (old @boots).suspects.has(seed.species)
    }
  }

  // So the seeds that are dated with this year are just those that have fallen since she landed.
  claim every seed in @dropped {
    seed.year < @year or (seed.year == @year and @place is :ashore(_))
  }

  // No seed goes missing as she walks, and the only one that she can gain is from the plant that
  // she steps on.
  claim every method except [clean_boots, sail_home] {
    every kind: Clinging {
      gained = @carried_or_dropped(kind) - (old self).carried_or_dropped(kind)
      is_underfoot =
        @place is :ashore(spot) and kind.source == spot and @island.species_at(spot) == kind.species
      gained == 0 or (gained == 1 and is_underfoot)
    }
  }

  // She's warned of each plant that she steps on, until she cleans her boots or sails home.
  claim every method except [clean_boots, sail_home] {
    (old @boots).suspects.all(species => @boots.suspects.has(species))
      and if @place != old @place
          and @place is :ashore(spot)
          and @island.species_at(spot) is some(species) {
            @boots.suspects.has(species)
          }
  }

  // ---- Knowing whose a plant is ----

  // She only comes to know a colony by examining it, and she never forgets one.
  claim every method except [examine] { @examined == old @examined }
  claim every method except [examine, sail_home] { @slides_left == old @slides_left }

  // Plantain is always hers, so she needs no slide for it.
  claim every seed in @island.arrivals {
    if seed.species == :plantain { seed.carrier == :boots }
  }

  // ---- The notebook and her records ----

  // An entry only changes while she stands on its spot, and it then says what's there.
  claim every method {
    every spot in 0..grid.spot_count {
      if (old @notebook).entries[spot] is not none {
        @notebook.entries[spot] == (old @notebook).entries[spot] or @place == :ashore(spot)
      }
    }
  }
  claim if @place is :ashore(spot) {
    @notebook.entries[spot] == look(@island, spot, @year, @examined)
  }

  // Plantain underfoot is noted as hers.
  claim if @place is :ashore(spot) and @island.species_at(spot) == :plantain {
    @notebook.origin_at(spot) == :yours
  }

  // A new entry anywhere but underfoot is for bare land one step from her, and says what's
  // really there.
  claim every method {
    every spot in 0..grid.spot_count {
      if @notebook.entries[spot] != (old @notebook).entries[spot] and @place != :ashore(spot) {
        @is_bare_land_beside_her(spot)
          and @notebook.entries[spot] is some(entry)
          and entry.year == @year
          and entry.soil == @island.soils[spot]
          and entry.salt == @island.terrain.salt(spot)
          and entry.plant is none
          and entry.origin is none
      }
    }
  }

  // She never misses any.
  claim every spot in 0..grid.spot_count {
    if @is_bare_land_beside_her(spot) { @notebook.entries[spot] is not none }
  }

  // An entry's salt is still right, and so is its soil, except that winters may have enriched it.
  claim every spot in 0..grid.spot_count {
    if @notebook.entries[spot] is some(entry) {
      entry.salt == @island.terrain.salt(spot)
        and entry.soil <= @island.soils[spot]
        and (entry.year < @year or (entry.year == @year and entry.soil == @island.soils[spot]))
    }
  }

  // She gains a record just when the plant underfoot is new to the notebook, and it's struck out
  // just if that plant descends from a seed off her boots.
  claim every method {
    if @place is :ashore(spot)
        and @island.plants[spot] is some(colony)
        and (old @notebook).plant_at(spot) != @island.arrivals[colony].species {
      founder = @island.arrivals[colony]
      @records
        == old @records
          + [Record { species: founder.species, is_her_doing: founder.carrier == :boots }]
    } else {
      @records == old @records
    }
  }

spec fn Expedition.carried_or_dropped(self, kind: Clinging) -> Int {
  @boots.count_of(kind) + boots.count_fallen(@dropped, kind)
}

spec fn Expedition.is_bare_land_beside_her(self, spot: Spot) -> Bool {
  @place is :ashore(here)
    and grid.distance(here, spot) == 1
    and @island.terrain.ground(spot) != :sea
    and @island.plants[spot] is none
}

// However old an entry is, it leaves out no species that its spot's real soil and salt suit now.
pub proof fn entries_miss_no_species(trip: Expedition, spot: Spot, species: Species) {
  claim if trip.notebook.entries[spot] is some(entry)
      and species.can_grow(trip.island.soils[spot], trip.island.terrain.salt(spot)) {
    entry.prospects(trip.year).has(species)
  }
}

pub fn Expedition.new(island_number: Int) -> Expedition {
  claim result.island_number == island_number and result.year == 2
  claim result.place is :on_boat and result.minutes_left == 24 * 60
  claim result.dropped.is_empty() and result.records.is_empty()
  claim result.slides_left == 3 and result.examined.is_empty() and result.pulled.is_empty()
  claim every entry in result.notebook.entries { entry is none }

  var rng = random.stream(island_number, -1)  // The weather's streams start at 0.
  island = winter.untouched(island_number, first_year)
  boots = Boots.from_mainland(edit rng)
  glimpses = seen_from_boat(island)
  Expedition {
    island_number,
    year: first_year,
    boots,
    notebook: Notebook.new(),
    glimpses,
    island,
    rng,
  }
}

// She has this from aerial photographs.
pub fn Expedition.ground(self, spot: Spot) -> Ground { @island.terrain.ground(spot) }

pub fn Expedition.landing(self, side: Direction) -> Spot { @island.terrain.landing(side) }

pub fn Expedition.record_count(self) -> Size { @records.size }

pub fn Expedition.has_recorded(self, species: Species) -> Bool {
  @records.any(record => record.species == species)
}

pub fn Expedition.land(edit self, side: Direction) -> Finding {
  claim fails == (old @place is not :on_boat)
  claim if fails { identical(self, old self) } else { @place == :ashore(@landing(side)) }
  claim @dropped == old @dropped and @minutes_left == old @minutes_left

  if @place is not :on_boat { fail Refusal.wrong_place }
  @visit(@landing(side))
}

pub fn Expedition.walk(edit self, direction: Direction) -> Finding {
  // She can always take a step on land that she has time for, and pays for it in full.
  claim if old @place is :ashore(here)
      and grid.beside(here, direction) is some(next)
      and minutes_to_enter((old self).ground(next)) is some(minutes)
      and minutes <= old @minutes_left {
    succeeds and @place == :ashore(next) and @minutes_left == old @minutes_left - minutes
  } else {
    fails
  }

  claim if fails { identical(self, old self) } else { @minutes_left < old @minutes_left }
  claim if (old @boots).suspects.is_empty() { @dropped == old @dropped }

  // Every seed that falls from her boots is added to `dropped`.
  claim if succeeds { Boots.shed.calls.size == 1 }
  claim every Boots.shed returned fallen { @dropped == old @dropped + fallen }

  :ashore(here) = @place else fail Refusal.wrong_place
  next = grid.beside(here, direction) else fail Refusal.water
  minutes = minutes_to_enter(@ground(next)) else fail Refusal.water

  @spend(minutes)
  @dropped.append(@boots.shed(next, @year, edit @rng))
  @visit(next)
}

// Returns how many seeds came off.
pub fn Expedition.clean_boots(edit self) -> Size {
  claim succeeds
    == (old @place is :ashore(_)
      and not (old @boots).suspects.is_empty()
      and old @minutes_left >= 60)
  claim if fails {
    identical(self, old self)
  } else {
    @boots.is_seedless()
      and @boots.suspects.is_empty()
      and @dropped == old @dropped
      and @minutes_left == old @minutes_left - 60
      and @place == old @place
  }

  if @place is not :ashore(_) { fail Refusal.wrong_place }
  if @boots.suspects.is_empty() { fail Refusal.already_clean }

  @spend(minutes_to_clean)
  @boots.clean()
}

// Returns the arrival that the plant underfoot descends from. From now on she knows its colony.
pub fn Expedition.examine(edit self) -> Seed {
  claim if old @place is :ashore(here)
      and (old @island).plants[here] is some(colony)
      and (old @island).arrivals[colony].species != :plantain
      and not (old @examined).has(colony)
      and old @slides_left > 0
      and old @minutes_left >= 40 {
    succeeds and result == @island.arrivals[colony] and @examined == old @examined + [colony]
  } else {
    fails
  }

  // It costs 40 minutes and a slide, and leaves her boots and her luck alone.
  claim if fails {
    identical(self, old self)
  } else {
    @minutes_left == old @minutes_left - 40 and @slides_left == old @slides_left - 1
  }

  claim @place == old @place and @boots == old @boots and @dropped == old @dropped
  claim identical(@rng, old @rng)

  :ashore(here) = @place else fail Refusal.wrong_place
  colony = @island.plants[here] else fail Refusal.no_plant
  if @notebook.origin_at(here) is not none { fail Refusal.already_known }
  if @slides_left == 0 { fail Refusal.no_slide }

  @spend(minutes_to_examine)
  @slides_left -= 1
  @examined.push(colony)
  @notebook.note(@island, here, @year, @examined)
  @island.arrivals[colony]
}

// The spot that she'd pull a plant from. It fails if she can't.
pub fn Expedition.spot_to_pull(self) -> Spot { @plant_to_pull().0 }

// This is private, since the colony would tell the screen whose the plant is.
fn Expedition.plant_to_pull(self) -> (Spot, Colony) {
  :ashore(here) = @place else fail Refusal.wrong_place
  colony = @island.plants[here] else fail Refusal.no_plant
  @check_time(minutes_to_pull)
  (here, colony)
}

// Returns the plant's species, and nothing that would tell her whose it was.
pub fn Expedition.pull(edit self) -> Species {
  // Just the plant underfoot goes.
  claim if old @place is :ashore(here)
      and (old @island).plants[here] is some(colony)
      and old @minutes_left >= 20 {
    succeeds
      and @island.plants == (old @island).plants.with_item_at(here, none)
      and @pulled == old @pulled + [colony]
      and not @glimpses.has(here)
  } else {
    fails
  }

  claim if fails { identical(self, old self) } else { @minutes_left == old @minutes_left - 20 }
  claim @island.arrivals == (old @island).arrivals and @island.soils == (old @island).soils
  claim @place == old @place and @boots == old @boots and @dropped == old @dropped
  claim identical(@rng, old @rng) and @records == old @records

  (here, colony) = @plant_to_pull()

  @spend(minutes_to_pull)
  @pulled.push(colony)
  @island.remove_plant(here)
  @notebook.note(@island, here, @year, @examined)
  _ = @glimpses.swap_remove(here)
  @island.arrivals[colony].species
}

// The boat fetches her from wherever she is. It's back in a year, unless this was her last summer.
pub fn Expedition.sail_home(edit self) {
  claim fails == (old @place is not :ashore(_))
  claim if fails {
    identical(self, old self)
  } else if old @year == 9 {
    @place is :retired
  } else {
    @place is :on_boat
      and @year == old @year + 1
      and @minutes_left == 24 * 60
      and @slides_left == 3
      and @boots.suspects == [:plantain]
  }

  // This summer's seeds are sown, and no others, however many winters pass.
  spec summer = (old @dropped).filter(seed => seed.year == old @year)
  claim if succeeds { winter.has_sown(@island, old @island, summer) }
  claim if succeeds and @place is :on_boat {
    winter.has_descended(@island, old @island, Weather {
      island_number: @island_number,
      year: old @year,
    })
  }

  if @place is not :ashore(_) { fail Refusal.wrong_place }

  is_last = @year == last_year
  @place = if is_last { :retired } else { :on_boat }
  next_year = if is_last { final_map_year } else { @year + 1 }
  for year in @year..next_year {
    invariant if year == @year {
      @island == old @island
    } else {
      winter.has_sown(@island, old @island, summer)
    }

    invariant if not @island.has_her_colony() and @pulled.is_empty() {
      winter.is_untouched(@island, @island_number, year)
    }

    weather = Weather { island_number: @island_number, year }
    seeds = @dropped.filter(seed => seed.year == year)
    prove if year > @year { seeds.is_empty() }
    proof winter.stays_untouched(@island, @island_number, year, seeds)
    winter.pass(edit @island, weather, seeds)
  }

  @year = next_year
  @minutes_left = minutes_per_summer
  @slides_left = slides_per_summer
  @boots = Boots.from_mainland(edit @rng)
  @glimpses = if is_last { Set() } else { seen_from_boat(@island) }
}

// The truth comes out only once she has retired.
pub fn Expedition.verdict(self) -> Verdict? {
  claim (result is not none) == (@place is :retired)
  claim if result is some(verdict) {
    verdict.island == @island
      and verdict.untouched == winter.untouched(@island_number, @year)
      and verdict.records == @records
      and verdict.seeds_dropped == @dropped.size
      and verdict.pulled == @pulled
  }

  // She's never blamed for a seed that she didn't drop.
  claim if result is some(verdict) {
    every blame in verdict.blames { @dropped.has(blame.founder) }
  }

  // With no colony of hers and no wild plant pulled, the screen can say that nothing changed.
  claim if result is some(verdict)
      and verdict.blames.is_empty()
      and verdict.wild_pulls() returns count {
    count > 0 or verdict.island == verdict.untouched
  }

  // And she isn't blamed for anything if the island is just as it would have been.
  claim if result is some(verdict) and verdict.island == verdict.untouched {
    verdict.blames.is_empty()
  }

  if @place is not :retired { return none }
  untouched = winter.untouched(@island_number, final_map_year)
  Verdict.new(@island, untouched, @records, @dropped.size, @pulled)
}

fn Expedition.check_time(self, minutes: Minutes) {
  if minutes > @minutes_left { fail Refusal.too_late(minutes) }
}

// This can refuse, so an act calls it after its other checks and before it changes anything.
fn Expedition.spend(edit self, minutes: Minutes) {
  @check_time(minutes)
  @minutes_left -= minutes
}

fn Expedition.visit(edit self, spot: Spot) -> Finding {
  proved require @place is not :retired

  finding = @finding_at(spot)
  if finding is :new_plant(species) | :new_species(species) {
    @records.push(Record { species, is_her_doing: @island.is_her_doing(spot) })
  }

  @place = :ashore(spot)
  @notebook.note(@island, spot, @year, @examined)
  @notebook.note_ground_beside(@island, spot, @year)
  @glimpses.extend(seen_from(@island, spot))
  if @island.species_at(spot) is some(species) { @boots.tread_on(species, spot, edit @rng) }
  finding
}

fn Expedition.finding_at(self, spot: Spot) -> Finding {
  match (@notebook.plant_at(spot), @island.species_at(spot)) {
    (none, none) => :bare
    (some(noted), none) => :gone(noted)
    (noted, some(growing)) if noted == growing => :already_recorded(growing)
    (_, some(growing)) => if @has_recorded(growing) {
      :new_plant(growing)
    } else {
      :new_species(growing)
    }
  }
}

fn seen_from(island: Island, here: Spot) -> List<Spot> {
  sight = sight_from(island.terrain.ground(here))
  grid.spots_where(spot => island.plants[spot] is not none and grid.distance(here, spot) <= sight)
}

// The boat circles the island before she lands.
fn seen_from_boat(island: Island) -> Set<Spot> {
  Set.of(
    grid.spots_where(spot => island.plants[spot] is not none and island.terrain.is_shore(spot))
  )
}
