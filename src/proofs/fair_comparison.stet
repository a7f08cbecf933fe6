// Why the comparison is fair. That every rule meets the same luck is claimed by `history`.
part of study

// A rule's score is the same whichever other rules or stresses are listed.
pub proof fn other_entries_make_no_difference(
  one: Scenario,
  other: Scenario,
  stress: Stress,
  rule: Rule,
) {
  require identical(other, Scenario { ..one, rules: other.rules, stresses: other.stresses })

  claim if score(one, stress, rule) returns first and score(other, stress, rule) returns second {
    identical(first, second)
  }

  if all_outcomes(one, stress, rule) returns first
      and all_outcomes(other, stress, rule) returns second {
    prove every at in 0..first.size { identical(first[at], second[at]) }
  }
}
