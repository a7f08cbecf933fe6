// Two facts about floats that the claims on a quota and on its estimate rely on.
part of quota_rules

proof fn share_is_no_more(share: Amount, whole: F64) {
  claim if share <= 1.0 and 0.0 <= whole <= F64.max_value() { share * whole <= whole }
}

proof fn sum_of_figures(surveys: [Survey]) {
  claim identical(surveys.sum(survey => F64(survey.tonnes)), figures_of(surveys).sum())

  if surveys.size > 0 { sum_of_figures(surveys[..surveys.size - 1]) }
}
