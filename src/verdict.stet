// The verdict on an expedition: which colonies the botanist caused, and what her survey was worth.
import ./grid { Spot }
import ./island { Colony, Island, Seed }
import ./species { Species }

// What the score is made of, in the order of the score sheet.
pub table Term | points_each: Int {
  wild_record  | 1
  wild_species | 5
  struck_out   | 0
  her_plant    | -2
  wild_pull    | -3
}

// A plant that she wrote down as new. Only at the end does she learn whether it was her own doing.
pub data Record { species: Species, is_her_doing: Bool }

// A colony that she founded. It may have died out since, and then it has no plants.
pub data Blame { colony: Colony, founder: Seed, plants: Size }

// `untouched` is the island as it would be if she had never come. `pulled` has the colony of each
// plant that she pulled up.
pub type Verdict {
  pub readonly island: Island,
  pub readonly untouched: Island,
  pub readonly blames: List<Blame>,
  pub readonly records: List<Record>,
  pub readonly seeds_dropped: Size,
  pub readonly pulled: List<Colony>,
}
  claim is_exact_blame(@blames, @island)
  claim @blames.sum(blame => blame.plants) == count_hers(@island, @island.arrivals.size)

// Each colony that came by boots is listed once, with all of its plants, and no other is.
pub spec fn is_exact_blame(blames: [Blame], island: Island) -> Bool {
  (every colony, founder in island.arrivals {
    blames.count(blame => blame.colony == colony) == if founder.carrier == :boots { 1 } else { 0 }
  })
    and every blame in blames {
      blame.colony < island.arrivals.size
        and blame.founder == island.arrivals[blame.colony]
        and blame.plants == island.plants.count(plant => plant == blame.colony)
    }
}

// The living plants that came by boots, among the oldest `colonies`.
pub spec fn count_hers(island: Island, colonies: Int) -> Int {
  island.plants.count(
    plant => plant is some(colony)
      and colony < colonies
      and island.arrivals.get(colony)?.carrier == :boots
  )
}

pub fn Verdict.new(
  take island: Island,
  take untouched: Island,
  take records: List<Record>,
  seeds_dropped: Size,
  take pulled: List<Colony>,
) -> Verdict {
  claim result.island == island and result.untouched == untouched
  claim result.records == records and result.seeds_dropped == seeds_dropped
  claim result.pulled == pulled

  blames = blames_on(island)
  Verdict { island, untouched, blames, records, seeds_dropped, pulled }
}

// Her colonies, the oldest first.
fn blames_on(island: Island) -> List<Blame> {
  claim is_exact_blame(result, island)
  claim result.sum(blame => blame.plants) == count_hers(island, island.arrivals.size)

  var blames = List<Blame>()
  for colony, founder in island.arrivals {
    invariant blames.sum(blame => blame.plants) == count_hers(island, colony)

    if founder.carrier == :boots {
      blames.push(Blame { colony, founder, plants: island.plants.count(plant => plant == colony) })
    }
  }

  blames
}

pub fn Verdict.her_plants(self) -> Int {
  claim result == range_list(0, grid.spot_count).count(spot => @island.is_her_doing(spot))

  @blames.sum(blame => blame.plants)
}

pub fn Verdict.wild_records(self) -> Size { @records.count(record => not record.is_her_doing) }

pub fn Verdict.wild_species(self) -> Size {
  Species.all.count(species => @records.has(Record { species, is_her_doing: false }))
}

pub fn Verdict.pulled_from(self, colony: Colony) -> Size { @pulled.count(each => each == colony) }

pub fn Verdict.wild_pulls(self) -> Size {
  // If she caused no colony, every plant that she pulled was wild.
  claim if not @island.has_her_colony() { result == @pulled.size }

  @pulled.count(colony => @island.arrivals[colony].carrier != :boots)
}

// Whether something else would grow here, or nothing, if she had never come.
pub fn Verdict.is_changed(self, spot: Spot) -> Bool {
  @island.species_at(spot) != @untouched.species_at(spot)
}

pub fn Verdict.count(self, term: Term) -> Int {
  match term {
    :wild_record => @wild_records()
    :wild_species => @wild_species()
    :struck_out => @records.size - @wild_records()
    :her_plant => @her_plants()
    :wild_pull => @wild_pulls()
  }
}

pub fn Verdict.points(self, term: Term) -> Int { term.points_each * @count(term) }

pub fn Verdict.score(self) -> Int { Term.all.sum(term => @points(term)) }
