// Keeps track of what each measure would gain as a plan goes on. A step only changes that for the
// homes that hear its sources, so a city of many streets isn't searched again at every step.

part proofs/outlook

import parallel
import ./census { Homes }
import ./measures {
  Catalog, Cuts, Measure, Remedy, largest_cut, a_measure_that_lowers_nothing_changes_no_energy,
}
import ./source_index { SourceIndex }
import ./survey { Survey, a_measure_raises_no_level }
import ./tally { Entry, Tally, total_for }

pub type Outlook {
  // The cuts that have been made so far.
  pub readonly cuts: Cuts,

  // Each group of homes counts toward the measures that would bring it under.
  pub readonly gains: Tally,
  groups_hearing: SourceIndex,
}

pub fn Outlook.new(survey: Survey, catalog: Catalog) -> Outlook {
  claim result.is_up_to_date(survey, catalog) and result.cuts.taken.size == 0

  var groups_hearing = SourceIndex.new()
  for at, group in survey.homes { groups_hearing.add(survey.sources_heard(group), at) }

  cuts = Cuts.new()
  entries = parallel.map(survey.homes, group => {
    Entry { amount: group.count, measures: survey.cures(group, catalog, cuts) }
  })

  proof cures_add_up(survey, entries, catalog.remedies, cuts.taken)
  Outlook { cuts, gains: Tally.of(entries, catalog.remedies.size), groups_hearing }
}

// Takes a measure, and returns those whose gains may have changed. A gain can rise as well as fall,
// as when this quiets the other wall of some homes.
pub fn Outlook.apply(edit self, survey: Survey, catalog: Catalog, remedy: Remedy) -> Set<Size> {
  proved require @is_up_to_date(survey, catalog)

  claim @is_up_to_date(survey, catalog) and identical(@cuts.taken, old @cuts.taken + [remedy])
  claim @gains.differs_only_in(old @gains, result)

  quieter = @groups_hearing.at_any(@cuts.lowered_by(remedy))
  @cuts.apply(remedy)
  fresh = parallel.map(quieter, group => survey.cures(survey.homes[group], catalog, @cuts))
  prove every group, homes in survey.homes {
    if not quieter.has(group) {
      survey.are_cures(@gains.entries[group].measures, homes, catalog.remedies, @cuts.taken)
    }
  } by {
    a_measure_that_lowers_nothing_changes_no_cure(
      survey,
      @gains.entries[group].measures,
      homes,
      catalog.remedies,
      old @cuts.taken,
      remedy,
    )
  }

  var changed = Set<Size>()
  for at, group in quieter {
    invariant every other, homes in survey.homes {
      entry = @gains.entries[other]
      entry.amount == homes.count
        and (quieter[at..].has(other)
          or survey.are_cures(entry.measures, homes, catalog.remedies, @cuts.taken))
    }

    @gains.assign(group, fresh[at], edit changed)
  }

  proof cures_add_up(survey, @gains.entries, catalog.remedies, @cuts.taken)
  changed
}

// Each gain is what counting the homes with and without that measure would give.
pub spec fn Outlook.is_up_to_date(self, survey: Survey, catalog: Catalog) -> Bool {
  @gains.totals.size == catalog.remedies.size
    and every at, remedy in catalog.remedies {
      @gains.totals[at] == survey.gain(@cuts.taken, remedy)
    }
    and lists_cures(@gains.entries, survey, catalog.remedies, @cuts.taken)
    and every at, group in survey.homes {
      every source: Int {
        if survey.hears(group, source) { @groups_hearing.has(source, at) }
      }
    }
}

spec fn lists_cures(
  entries: [Entry],
  survey: Survey,
  remedies: [Remedy],
  taken: [Measure],
) -> Bool {
  entries.size == survey.homes.size and every at, group in survey.homes {
    entries[at].amount == group.count
      and survey.are_cures(entries[at].measures, group, remedies, taken)
  }
}
