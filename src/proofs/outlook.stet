part of outlook

spec fn homes_cured(measure: Size, cures: [Set<Size>], homes: [Homes]) -> Int {
  last = homes.last() else return 0
  is_cured = cures.get(homes.size - 1) is some(own) and own.has(measure)
  homes_cured(measure, cures, homes[..homes.size - 1]) + if is_cured { Int(last.count) } else { 0 }
}

proof fn cures_add_up(
  survey: Survey,
  cures: [Set<Size>],
  remedies: List<Remedy>,
  taken: [Measure],
) {
  require cures.size == survey.homes.size
  require every at, group in survey.homes { survey.are_cures(cures[at], group, remedies, taken) }

  claim every measure, next in remedies {
    homes_cured(measure, cures, survey.homes) == survey.gain(taken, next)
  } by {
    cured_homes_are_no_longer_over(survey, cures, survey.homes, taken, measure, next)
  }
}

proof fn cured_homes_are_no_longer_over(
  survey: Survey,
  cures: [Set<Size>],
  homes: [Homes],
  taken: [Measure],
  measure: Size,
  next: Measure,
) {
  require cures.size >= homes.size
  require every at, group in homes {
    cures[at].has(measure)
      == (survey.is_over(group, taken) and not survey.is_over(group, taken + [next]))
  }

  claim homes_cured(measure, cures, homes)
    == survey.over_among(homes, taken) - survey.over_among(homes, taken + [next])

  if homes.size > 0 {
    cured_homes_are_no_longer_over(survey, cures, homes[..homes.size - 1], taken, measure, next)
    a_measure_raises_no_level(survey, taken, next)
  }
}

proof fn unheard_cuts_change_no_cure(
  survey: Survey,
  cures: Set<Size>,
  group: Homes,
  remedies: [Measure],
  taken: [Measure],
  unheard: Measure,
) {
  require survey.are_cures(cures, group, remedies, taken)
  require every source in unheard.sources { not survey.hears(group, source) }

  claim survey.are_cures(cures, group, remedies, taken + [unheard])

  prove every listener in group.listeners {
    survey.level_after(listener, taken + [unheard]) == survey.level_after(listener, taken)
      and every next in remedies {
        survey.level_after(listener, taken + [unheard] + [next])
          == survey.level_after(listener, taken + [next])
      }
  } by {
    if survey.mixes.get(listener) is some(mix) {
      unheard_cuts_change_no_energy(mix, taken, unheard)
    }
  }
}
