// The comparison, as text for people.
import unicode { Align }
import ./amounts { Amount, Limit }
import ./ranking { Ranking, Scorecard, StressScore }
import ./scenario { Scenario }
import ./scores { Score }
import ./stresses { Stress }

// Some whole lines of the report. A blank line is printed between one paragraph and the next.
type Paragraph = Text

// Writes whole tonnes with commas, or three significant digits of an amount that's under 100.
fn tonnes(amount: Amount) -> Text {
  if amount.round().to_int() is not some(whole) { return "{amount}" }
  if amount == 0.0 or amount >= 100.0 { return whole.with_commas() }
  if amount < 0.001 { return "<0.001" }

  places = [0.01, 0.1, 1.0, 10.0, 100.0].count(power => amount < power)
  amount.to_fixed(places)
}

fn percent(share: F64) -> Text { "{(share * 100.0).to_fixed(1)}%" }

// Only a rule that landed every quota in full is shown as 100.0%.
fn quota_caught(score: Score) -> Text {
  claim if score.fell_short { result != "100.0%" }

  share = score.quota_caught else return "-"
  rounded = percent(share)
  if score.fell_short and rounded == "100.0%" { "99.9%" } else { rounded }
}

fn limit_line(limit: Limit, trials: Size) -> Text {
  allowed = ranking.allowed_collapses(limit, trials)
  "Limit: at most {allowed.with_commas()} of {trials.with_noun("trial", "trials")} may collapse"
}

fn introduction(scenario: Scenario) -> Paragraph {
  start = scenario.fishery.start.breeding_tonnes()
  unfished = match scenario.unfished_tonnes {
    some(amount) => "{tonnes(amount)} t if unfished"
    none => "none in the end even if unfished"
  }

  trials = scenario.trials.with_noun("trial", "trials")
  var lines: List<Text> = [
    "{trials} of {scenario.years.with_noun("year", "years")}, seed {scenario.seed}",
    "Breeding stock: {tonnes(start)} t at the start, {unfished}",
    "Collapse: any year that ends below {tonnes(scenario.danger.level)} t",
    limit_line(scenario.limit, scenario.trials),
  ]
  if scenario.danger.time_to_rebuild(start) is some(count) {
    years = if count == 1 { "year" } else { "{count.with_commas()} years" }
    lines.push(
      "The stock starts below that level, so it has only the first {years} to get above it."
    )
  }

  lines.join("\n") + "\n"
}

fn headings(verdict: Str) -> List<Text> {
  [verdict, "Rule", "Average catch (t)", "Poor trial (t)", "Swing", "Quota caught", "Collapses"]
}

const alignments: List<Align> = [:right, :left, :right, :right, :right, :right, :right]

fn row(verdict: Str, score: Score) -> List<Text> {
  [
    verdict,
    score.name,
    tonnes(score.average_catch),
    tonnes(score.poor_catch),
    percent(score.swing),
    quota_caught(score),
    score.collapses.with_commas(),
  ]
}

// A rule's place in the main table. The first rule of an excluded group has the group's heading.
data Entry { heading: Str?, rank: Text, card: read Scorecard }

fn ranked_entries(cards: [Scorecard]) -> List<Entry> {
  List.filled_by(cards.size, at => Entry { heading: none, rank: "{at + 1}", card: cards[at] })
}

fn excluded_entries(heading: Str, cards: [Scorecard]) -> List<Entry> {
  List.filled_by(cards.size, at => Entry {
    heading: if at == 0 { heading } else { none },
    rank: "-",
    card: cards[at],
  })
}

// Every table lists the rules in this order.
fn entries_of(results: Ranking) -> List<Entry> {
  ranked_entries(results.ranked)
    + excluded_entries("Excluded, for collapsing too often:", results.excluded_unstressed)
    + excluded_entries(
      "Excluded, for collapsing too often under a stress:",
      results.excluded_under_stress,
    )
}

// Returns a paragraph for each group. They're laid out as one table, so that their columns line up.
fn main_table(entries: [Entry]) -> List<Paragraph> {
  var rows: List<List<Text>> = [headings("Rank")]
  for entry in entries { rows.push(row(entry.rank, entry.card.unstressed)) }

  table_text = unicode.format_table(rows, alignments)
  lines = table_text.lines()
  var paragraphs: List<Paragraph> = ["{lines[0]}\n"]
  for at, line in lines[1..] {
    if entries[at].heading is some(heading) { paragraphs.push("{heading}\n") }
    paragraphs[paragraphs.size - 1].add("{line}\n")
  }

  paragraphs
}

fn stress_section(scenario: Scenario, stress: Stress, results: [StressScore]) -> Paragraph {
  var rows: List<List<Text>> = [headings("Safe")]
  for each in results {
    rows.push(row(if ranking.is_within(each.score, each.limit) { "yes" } else { "no" }, each.score))
  }

  // The title is a table of one cell, so that its name is made as safe to print as a rule's.
  title = unicode.format_table([["Stress: {stress.name}"]], [])
  limit = limit_line(scenario.limit_under(stress), scenario.trials)
  "{title}{limit}\n{unicode.format_table(rows, alignments)}"
}

pub fn comparison(scenario: Scenario, results: Ranking) -> Text {
  entries = entries_of(results)
  var paragraphs: List<Paragraph> = [introduction(scenario)]
  if results.ranked.is_empty() {
    paragraphs.push("No rule stays within the collapse limit.\n")
  }

  paragraphs += main_table(entries)
  for at, stress in scenario.stresses {
    paragraphs.push(stress_section(scenario, stress, entries.map(entry => entry.card.stressed[at])))
  }

  paragraphs.join("\n")
}
