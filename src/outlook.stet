// Keeps track of what each measure would gain as a plan goes on. A step only changes that for the
// homes that hear its sources, so a city of many streets isn't searched again at every step.

import parallel
import ./census { Homes }
import ./measures { Catalog, Cuts, Remedy }
import ./source_index { SourceIndex }
import ./survey { Survey }

pub type Outlook {
  // The cuts that have been made so far.
  pub readonly cuts: Cuts,

  // For each measure, how many more homes it would bring under.
  pub readonly gains: List<Int>,

  // For each group of homes, the measures that would bring it under.
  cures: List<Set<Size>>,
  groups_hearing: SourceIndex,
}

pub fn Outlook.new(survey: Survey, catalog: Catalog) -> Outlook {
  cuts = Cuts.new()
  cures = parallel.map(survey.homes, group => survey.cures(group, catalog, cuts))
  Outlook {
    cuts,
    gains: gains_from(cures, survey.homes, catalog.remedies.size),
    cures,
    groups_hearing: SourceIndex.of(survey.homes, group => survey.sources_heard(group)),
  }
}

// A gain can rise as well as fall, as when this quiets the other wall of some homes.
pub fn Outlook.apply(edit self, survey: Survey, catalog: Catalog, remedy: Remedy) {
  @cuts.apply(remedy)
  changed = @groups_hearing.at_any(remedy.sources)
  fresh = parallel.map(changed, group => survey.cures(survey.homes[group], catalog, @cuts))
  for at, group in changed { @cures[group] = fresh[at] }
  @gains = gains_from(@cures, survey.homes, catalog.remedies.size)
}

fn gains_from(cures: [Set<Size>], homes: [Homes], measure_count: Size) -> List<Int> {
  var gains = List.filled(measure_count, 0)
  for at, group in homes {
    for measure in cures[at] { gains[measure] += group.count }
  }

  gains
}
