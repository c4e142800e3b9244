// Writes the report that staff read.
import printf
import unicode
import ./balance
import ./findings { Finding, has_error }
import ./plan { Plan }
import ./tally { Tally }

pub data Report { text: Text, has_errors: Bool }

pub spec fn Report.says_no_errors(self) -> Bool { @text.bytes.ends_with("No errors.\n") }

pub fn write(plan: Plan, tallies: [Tally], findings: [Finding]) -> Report {
  claim result.has_errors == has_error(findings)
  claim result.says_no_errors() == not result.has_errors

  errors = findings.count(finding => finding.severity == :error)
  verdict = if errors == 0 { "No errors" } else { errors.with_noun("error") }
  Report {
    text: "{summary(plan)}\n{district_table(tallies)}\n{finding_list(findings)}{verdict}.\n",
    has_errors: errors > 0,
  }
}

fn summary(plan: Plan) -> Text {
  total = plan.catalog.population
  units = plan.catalog.units.by_id.size()
  districts = plan.districts.by_id.size()
  "Total population: {total.with_commas()} in {units.with_noun("unit")}\n"
    + "Ideal population: {balance.ideal(total, districts).magnitude()}"
    + " for {districts.with_noun("district")}\n"
}

fn district_table(tallies: [Tally]) -> Text {
  var rows: List<List<Text>> = [
    ["District", "Units", "Population", "Deviation", "Percent", "Contiguous"],
  ]
  for tally in tallies {
    rows.push([
      tally.label,
      tally.unit_count.with_commas(),
      tally.population.with_commas(),
      "{tally.deviation.sign()}{tally.deviation.magnitude()}",
      percent(tally),
      if tally.is_contiguous() { "yes" } else { "no" },
    ])
  }

  unicode.format_table(rows, [:left, :right, :right, :right, :right, :left])
}

// The sign is the exact deviation's, so a district that's a person short shows -0.00%.
fn percent(tally: Tally) -> Text {
  points = tally.basis_points else return "n/a"
  "{tally.deviation.sign()}{points.abs() / 100}.{(points.abs() % 100).zero_pad(2)}%"
}

fn finding_list(findings: [Finding]) -> Text {
  var text = ""
  for finding in findings {
    text.add("{finding.severity.name}: {printf.replace_control_chars(finding.message)}\n")
    for detail in finding.details { text.add("  - {printf.replace_control_chars(detail)}\n") }
  }

  text
}
