// The state of the last screen: which page is up, and which of her colonies is chosen.
// final_map.stet draws it.
import ./verdict { Blame, Verdict, is_exact_blame }

pub table Page | title: Str {
  blame        | "The final map"
  untouched    | "Had you never come"
  notebook     | "Your notebook"
}

// `blames` has her colonies, the largest first, and `selected` is one of those.
pub type LastScreen {
  pub readonly verdict: Verdict,
  pub readonly blames: List<Blame>,
  pub readonly selected: Size = 0,
  pub readonly page: Page = :blame,
}
  claim is_exact_blame(@blames, @verdict.island)
  claim every at in 1..@blames.size { @blames[at - 1].plants >= @blames[at].plants }

  // With no colony selected, the screen says that none of her seeds took root.
  claim @selected < @blames.size or @blames.is_empty()
  claim every method { @verdict == old @verdict }

pub fn LastScreen.new(take verdict: Verdict) -> LastScreen {
  claim result.verdict == verdict

  blames = verdict.blames.sorted_by(blame => -blame.plants)
  LastScreen { verdict, blames }
}

pub fn LastScreen.turn_page(edit self, pages: Int) {
  @page = Page.all[(Int(@page) + pages).floor_mod(Page.all.size)]
}

// Choosing another colony turns to the page that shows it.
pub fn LastScreen.select(edit self, colony: Size) {
  proved require colony < @blames.size

  if colony != @selected { (@selected, @page) = (colony, :blame) }
}
