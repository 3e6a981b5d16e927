// An assessment as text for people, or as JSON for programs.
import json { Json }
import printf
import unicode
import ./limits { Measurement, Range }
import ./money { Money }
import ./review { Verdict }
import ./rows { Row }
import ./suitability { Assessment, Exposures }
import ./wording { Reason, money_text }

// The text adds any further rows together. The JSON has them all.
const rows_shown = 10

pub data Report {
  verdict: Verdict,
  against: List<Reason>,
  to_clarify: List<Reason>,
  closest_limits_met: List<Reason>,
  passing: Range?,
  not_ruled_out: Range?,
  extra_saving: Money?,
  exposures: Exposures,
}

pub Report is Json { writes_null = true }

pub fn Report.new(assessment: Assessment) -> Report {
  // The report has the assessment's own answers, and leaves out no reason.
  claim result.verdict == assessment.verdict and result.exposures == assessment.exposures
  claim result.passing == assessment.passing and result.not_ruled_out == assessment.not_ruled_out
  claim result.extra_saving == assessment.extra_saving
  claim result.against.size == assessment.mismatches.size + assessment.broken.size
  claim result.to_clarify.size == assessment.questions.size + assessment.doubts.size

  Report {
    verdict: assessment.verdict,
    against: assessment.mismatches.map(wording.of_mismatch)
      + assessment.broken.map(wording.of_measurement),
    to_clarify: assessment.questions.map(wording.of_question)
      + assessment.doubts.map(wording.of_measurement),
    closest_limits_met: closest_of_each_kind(assessment.met, assessment.broken),
    passing: assessment.passing,
    not_ruled_out: assessment.not_ruled_out,
    extra_saving: assessment.extra_saving,
    exposures: assessment.exposures,
  }
}

// There's a limit for each goal in each scenario, and for each issuer, which is too many to read.
// A kind that has a broken limit is left out, since the rest of it would only reassure her.
fn closest_of_each_kind(met: [Measurement], broken: [Measurement]) -> List<Reason> {
  var closest = Map<Text, Reason>()
  for measurement in met.sorted_by(each => (each.bound - each.figure).units) {
    reason = wording.of_measurement(measurement)
    if not closest.has(reason.code) { closest[reason.code] = reason }
  }

  for measurement in broken {
    _ = closest.swap_remove(wording.of_measurement(measurement).code)
  }

  closest.values().sorted_by(reason => reason.code[..])
}

pub fn Report.to_json(self) -> Text { json.pretty(json.encode(self)) + "\n" }

table headline(verdict: Verdict) -> Str {
  :suitable            => "Suitable"
  :unsuitable          => "Unsuitable"
  :needs_clarification => "Needs clarification"
}

pub fn Report.to_text(self) -> Text {
  var text = "{headline(@verdict)}\nAmounts that would pass: {range_text(@passing)}\n"
  if @not_ruled_out != @passing {
    text += "Amounts that aren't ruled out, pending answers: {range_text(@not_ruled_out)}\n"
  }

  text
    + extra_saving_line(@extra_saving)
    + section("Against", @against)
    + section("To clarify", @to_clarify)
    + section("Closest limits met", @closest_limits_met)
    + exposure_table("Class", @exposures.classes)
    + exposure_table("Issuer", @exposures.issuers)
}

fn range_text(range: Range?) -> Text {
  ends = range else return "none"
  "{money_text(ends.min)} to {money_text(ends.max)}"
}

fn extra_saving_line(extra_saving: Money?) -> Text {
  monthly = extra_saving else return "No extra saving would cover your goals in time.\n"
  if monthly == 0 { return "" }
  "Extra saving that would cover your goals: {money_text(monthly)} a month\n"
}

fn section(title: Str, reasons: [Reason]) -> Text {
  if reasons.is_empty() { return "" }
  var text = "\n{title}:\n"
  for reason in reasons { text += "- {printf.replace_control_chars(reason.message)}\n" }
  text
}

fn exposure_table(title: Str, rows: [Row]) -> Text {
  var shown = copy rows.first_items(rows_shown)
  rest = rows[shown.size..]
  if not rest.is_empty() { shown.push(combined("({rest.size} more)", rest)) }
  shown.push(combined("Total", rows))

  var cells: List<List<Text>> = [[title, "Held", "Added", "Together"]]
  for row in shown {
    cells.push([
      row.name,
      money_text(row.held),
      money_text(row.added),
      money_text(row.held + row.added),
    ])
  }

  "\n" + unicode.format_table(cells, [:left, :right, :right, :right])
}

fn combined(name: Str, rows: [Row]) -> Row {
  Row { name, held: rows.sum(row => row.held), added: rows.sum(row => row.added) }
}
