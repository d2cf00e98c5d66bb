// Keeps track of what each measure would gain as a plan goes on. A step only changes that for the
// homes that hear its sources, so a city of many streets isn't searched again at every step.

part proofs/outlook

import parallel
import ./census { Homes }
import ./measures { Catalog, Cuts, Measure, Remedy, unheard_cuts_change_no_energy }
import ./source_index { SourceIndex }
import ./survey { Survey, a_measure_raises_no_level }

pub type Outlook {
  // The cuts that have been made so far.
  pub readonly cuts: Cuts,

  // For each measure, how many more homes it would bring under.
  pub readonly gains: List<Int>,

  // For each group of homes, the measures that would bring it under.
  cures: List<Set<Size>>,
  groups_hearing: SourceIndex,
}

pub fn Outlook.new(survey: Survey, catalog: Catalog) -> Outlook {
  claim result.is_up_to_date(survey, catalog) and result.cuts.taken.size == 0

  var groups_hearing = SourceIndex.new()
  for at, group in survey.homes { groups_hearing.add(survey.sources_heard(group), at) }

  cuts = Cuts.new()
  cures = parallel.map(survey.homes, group => survey.cures(group, catalog, cuts))
  proof cures_add_up(survey, cures, catalog.remedies, cuts.taken)
  Outlook {
    cuts,
    gains: gains_from(cures, survey.homes, catalog.remedies.size),
    cures,
    groups_hearing,
  }
}

// A gain can rise as well as fall, as when this quiets the other wall of some homes.
pub fn Outlook.apply(edit self, survey: Survey, catalog: Catalog, remedy: Remedy) {
  proved require @is_up_to_date(survey, catalog)

  claim @is_up_to_date(survey, catalog) and identical(@cuts.taken, old @cuts.taken + [remedy])

  @cuts.apply(remedy)
  changed = @groups_hearing.at_any(remedy.sources)
  fresh = parallel.map(changed, group => survey.cures(survey.homes[group], catalog, @cuts))
  prove every group, homes in survey.homes {
    if not changed.has(group) {
      survey.are_cures(@cures[group], homes, catalog.remedies, @cuts.taken)
    }
  } by {
    unheard_cuts_change_no_cure(
      survey,
      @cures[group],
      homes,
      catalog.remedies,
      old @cuts.taken,
      remedy,
    )
  }

  for at, group in changed {
    invariant every other, homes in survey.homes {
      changed[at..].has(other)
        or survey.are_cures(@cures[other], homes, catalog.remedies, @cuts.taken)
    }

    @cures[group] = fresh[at]
  }

  proof cures_add_up(survey, @cures, catalog.remedies, @cuts.taken)
  @gains = gains_from(@cures, survey.homes, catalog.remedies.size)
}

fn gains_from(cures: [Set<Size>], homes: [Homes], measure_count: Size) -> List<Int> {
  claim result.size == measure_count
  claim every measure, gain in result { gain == homes_cured(measure, cures, homes) }

  var gains = List.filled(measure_count, 0)
  for at, group in homes {
    own = cures[at]
    for measure in own {
      invariant every other, gain in gains {
        gain == homes_cured(other, cures, homes[..if _rest.has(other) { at } else { at + 1 }])
      }

      gains[measure] += group.count
    }
  }

  gains
}

// Each gain is what counting the homes with and without that measure would give.
pub spec fn Outlook.is_up_to_date(self, survey: Survey, catalog: Catalog) -> Bool {
  @gains.size == catalog.remedies.size
    and every at, remedy in catalog.remedies { @gains[at] == survey.gain(@cuts.taken, remedy) }
    and @cures.size == survey.homes.size
    and every at, group in survey.homes {
      survey.are_cures(@cures[at], group, catalog.remedies, @cuts.taken)
    }
    and every at, group in survey.homes {
      every source: Int {
        if survey.hears(group, source) { @groups_hearing.has(source, at) }
      }
    }
}
