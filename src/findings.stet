// What's wrong with a bill, and what a person should look at because it may have been misread.
import idmap { Id }
import ./bill { Bill, Description, Doubt, DoubtKind, has_units }
import ./catalog { Catalog, Unit }
import ./contiguity { Units }
import ./plan { District, Plan }
import ./preamble { EarlyName }
import ./quotes { Quote }
import ./tally { Tally }

// An error fails the check, and a note doesn't.
pub type Severity = error | note

pub data Finding { severity: Severity, message: Text, details: List<Text> = [] }

pub spec fn has_error(findings: [Finding]) -> Bool {
  any finding in findings { finding.severity == :error }
}

// The errors come first.
pub fn find(bill: Bill, plan: Plan, tallies: [Tally]) -> List<Finding> {
  claim has_error(result)
    == not (bill.has_only_known_names()
      and not bill.may_be_misread()
      and plan.counts_every_unit()
      and every tally in tallies { tally.is_sound() })

  // One error never hides another.
  claim if unknown_names(bill) returns errors {
    every finding in errors { result.has(finding) }
  }

  claim every unit in plan.catalog.units.by_id.ids() {
    if unit_error(plan, unit) returns some(finding) { result.has(finding) }
  }

  claim every tally in tallies {
    if district_error(plan.catalog, tally) returns some(finding) { result.has(finding) }
  }

  unknown_names(bill)
    + plan.catalog.units.by_id.ids().filter_map(unit => unit_error(plan, unit))
    + tallies.filter_map(tally => district_error(plan.catalog, tally))
    + doubtful_readings(bill, plan.catalog)
}

fn error(take message: Text) -> Finding { Finding { severity: :error, message } }

fn at_line(severity: Severity, line: Size, message: Str) -> Finding {
  Finding { severity, message: "line {line}: {message}" }
}

fn unknown_names(bill: Bill) -> List<Finding> {
  claim result.is_empty() == bill.has_only_known_names()
  claim every finding in result { finding.severity == :error }

  bill.descriptions.flat_map(description => description.unknown_names.map(name => {
    error(
      "line {name.line}: District {description.district} names \"{name.text}\", which isn't in the catalog"
    )
  }))
}

fn unit_error(plan: Plan, id: Id<Unit>) -> Finding? {
  // Every unit that counts for no district is an error, and no other is.
  claim (result is none) == (plan.standing(id) is :counted(_))
  claim if result is some(finding) { finding.severity == :error }

  // The error mentions every district that names the unit.
  claim if result is some(finding) {
    every district: Id<District> {
      if plan.namings.has(district, id) {
        finding.message.contains(
          "District {plan.districts.at(district).label} (line {plan.namings.at(district, id)})"
        )
      }
    }
  }

  match plan.standing(id) {
    :counted(_) => none
    :unnamed => error("{with_population(plan.catalog, id)} is named in no district")
    :contested(rivals) => {
      places = rivals.map(rival => {
        "District {plan.districts.at(rival).label} (line {plan.namings.at(rival, id)})"
      })

      none_of_them = if rivals.size == 2 { "neither" } else { "none of them" }
      error(
        "{with_population(plan.catalog, id)} is named in {places.join(" and ")}, and counts for {none_of_them}"
      )
    }
  }
}

fn with_population(catalog: Catalog, id: Id<Unit>) -> Text {
  unit = catalog.units.at(id)
  "{unit.name} (population {unit.population.with_commas()})"
}

fn district_error(catalog: Catalog, tally: Tally) -> Finding? {
  claim (result is none) == tally.is_sound()
  claim if result is some(finding) { finding.severity == :error }

  if tally.unit_count == 0 {
    return error("District {tally.label} has no units that count for it")
  }

  if tally.is_contiguous() { return none }

  largest_first = tally.pieces.sorted_by(piece => -piece.size)
  Finding {
    severity: :error,
    message: "District {tally.label} isn't contiguous: it's in {tally.pieces.size.with_commas()} pieces",
    details: [outline(catalog, largest_first[0])]
      + largest_first[1..].map(piece => list_in_full(catalog, piece)),
  }
}

// A district's main body may have thousands of units, and the mistake is seldom among them.
fn outline(catalog: Catalog, piece: Units) -> Text {
  first = catalog.units.at(piece.key_at(0)).name
  if piece.size == 1 { first } else { "{first} and {(piece.size - 1).with_noun("other unit")}" }
}

// A name may have commas in it, so these are separated by semicolons.
fn list_in_full(catalog: Catalog, piece: Units) -> Text {
  piece.map(unit => catalog.units.at(unit).name).join("; ")
}

// The errors come first, in the order of the text.
fn doubtful_readings(bill: Bill, catalog: Catalog) -> List<Finding> {
  claim has_error(result) == bill.may_be_misread()

  var found = bill.preamble.map(name => ignored_name(catalog, name))
  labels = Set.of(bill.descriptions.map(description => description.district))
  var first_lines = Map<Text, Size>()
  for at, description in bill.descriptions {
    invariant has_error(found)
      == (bill.preamble.size > 0 or any done in 0..at { bill.may_be_misread_at(done) })
    invariant every label: Text {
      first_lines.has(label) == has_units(bill.descriptions[..at], label)
    }

    if first_lines.get(description.district) is some(first) {
      found.push(repeated_heading(description, first))
    } else if not description.namings.is_empty() {
      // A bare title, just above "District 1 consists of", isn't worth a note.
      first_lines[description.district] = description.line
    }

    found.append(doubtful_words(description, labels))
  }

  found.sorted_by(finding => finding.severity == :note)
}

fn ignored_name(catalog: Catalog, name: EarlyName) -> Finding {
  spelling = catalog.spelling(name.place)
  at_line(:error, name.line, "{spelling} comes before any district's heading, so it's ignored here")
}

fn repeated_heading(description: Description, first_line: Size) -> Finding {
  is_harmless = description.says_also or description.namings.is_empty()
  at_line(
    if is_harmless { :note } else { :error },
    description.line,
    "District {description.district} is read as continuing from line {first_line}",
  )
}

// An exclusion or a plain "district" that no unit follows is ordinary prose, and gets no note.
fn doubtful_words(description: Description, labels: Set<Text>) -> List<Finding> {
  claim has_error(result)
    == any doubt in description.doubts { is_error(doubt, description, labels) }

  errors = description.doubts.filter(doubt => is_error(doubt, description, labels))
  others = description.doubts.filter(doubt => not is_error(doubt, description, labels))
  references = others.filter(doubt => doubt.kind == :reference)
  label = description.district
  errors.map(doubt => explain(:error, doubt.kind, doubt.quote, label))
    + references.map(doubt => explain(:note, doubt.kind, doubt.quote, label))
    + others.filter_map(doubt => {
      :unread_heading(some(title)) = doubt.kind else return none
      explain(:note, doubt.kind, title, label)
    })
}

// `labels` has each district that has a heading anywhere in the bill.
fn is_error(doubt: Doubt, description: Description, labels: Set<Text>) -> Bool {
  precedes_unit = doubt.namings_before < description.namings.size
  match doubt.kind {
    :range_word | :trailing_of | :unread_number | :part_of => true
    :backward_range | :empty_remainder => true
    :exclusion => doubt.mentions_before < description.mention_count
    :unread_heading(_) => precedes_unit
    :reference => precedes_unit and not labels.has(doubt.quote.text)
  }
}

fn explain(severity: Severity, kind: DoubtKind, quote: Quote, label: Str) -> Finding {
  quoted = quote.text
  message = match kind {
    :exclusion | :range_word | :trailing_of | :unread_number | :part_of =>
      "District {label} uses \"{quoted}\", which isn't understood: name each unit in full"
    :backward_range => "District {label} has a backward range: {quoted}"
    :empty_remainder =>
      "District {label} names the remainder of {quoted}, but nothing is left of it"
    :reference => "District {quoted} is read as a passing reference, within District {label}"
    :unread_heading(_) => "\"{quoted}\" isn't read as a heading, so District {label} continues"
  }

  at_line(severity, quote.line, message)
}
