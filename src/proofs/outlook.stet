part of outlook

proof fn cures_add_up(survey: Survey, entries: [Entry], remedies: List<Remedy>, taken: [Measure]) {
  require lists_cures(entries, survey, remedies, taken)

  claim every measure, next in remedies {
    total_for(measure, entries) == survey.gain(taken, next)
  } by {
    cured_homes_are_no_longer_over(survey, entries, survey.homes, taken, measure, next)
  }
}

proof fn cured_homes_are_no_longer_over(
  survey: Survey,
  entries: [Entry],
  homes: [Homes],
  taken: [Measure],
  measure: Size,
  next: Measure,
) {
  require entries.size == homes.size
  require every at, group in homes {
    entries[at].amount == group.count
      and entries[at].measures.has(measure)
        == (survey.is_over(group, taken) and not survey.is_over(group, taken + [next]))
  }

  claim total_for(measure, entries)
    == survey.over_among(homes, taken) - survey.over_among(homes, taken + [next])

  if homes.size > 0 {
    last = homes.size - 1
    cured_homes_are_no_longer_over(survey, entries[..last], homes[..last], taken, measure, next)
    a_measure_raises_no_level(survey, taken, next)
  }
}

// Each source of the measure either isn't heard by the homes, or has as large a cut already.
proof fn a_measure_that_lowers_nothing_changes_no_cure(
  survey: Survey,
  cures: Set<Size>,
  group: Homes,
  remedies: [Measure],
  taken: [Measure],
  idle: Measure,
) {
  require survey.are_cures(cures, group, remedies, taken)
  require every source in idle.sources {
    not survey.hears(group, source) or largest_cut(taken, source) >= idle.cut
  }

  claim survey.are_cures(cures, group, remedies, taken + [idle])

  prove every listener in group.listeners {
    survey.level_after(listener, taken + [idle]) == survey.level_after(listener, taken)
      and every next in remedies {
        survey.level_after(listener, taken + [idle] + [next])
          == survey.level_after(listener, taken + [next])
      }
  } by {
    if survey.mixes.get(listener) is some(mix) {
      a_measure_that_lowers_nothing_changes_no_energy(mix, taken, idle)
    }
  }
}
