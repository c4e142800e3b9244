// Reads a bill's prose into a description for each heading.
import idmap { Id }
import ./catalog { Catalog, Unit }
import ./headings
import ./mentions { Mention }
import ./words { Word, is_one_of }

pub data Bill {
  descriptions: List<Description> = [],
  preamble: List<Naming> = [],  // units that are named before the first heading
}

pub data Description {
  district: Text,
  line: Size,
  namings: List<Naming> = [],
  unknown_names: List<Quote> = [],    // what looks like a unit's name, but isn't in the catalog
  references: List<Quote> = [],       // the labels of other districts that it refers to in passing
  unread_headings: List<Quote> = [],  // what looks like a heading, but has no label that we know
}

pub data Naming { unit: Id<Unit>, line: Size }
pub data Quote { text: Text, line: Size }

pub spec fn Bill.has_only_known_names(self) -> Bool {
  every description in @descriptions { description.unknown_names.is_empty() }
}

pub spec fn describes(descriptions: [Description], label: Text, unit: Id<Unit>) -> Bool {
  any description in descriptions {
    description.district == label and lists(description.namings, unit)
  }
}

pub spec fn lists(namings: [Naming], unit: Id<Unit>) -> Bool {
  any naming in namings { naming.unit == unit }
}

spec fn is_outside(names: [Mention], start: Int, end: Int) -> Bool {
  every name in names { name.end <= start or end <= name.start }
}

// The label of the heading that starts at this word, if one does and has no word of a unit's name.
spec fn heading_at(text: [Word], names: [Mention], at: Size) -> Text? {
  if not is_outside(names, at, at + 1) { return none }
  district = try headings.district_at(text, at)
  if district.is_heading and is_outside(names, at, district.end) { district.label } else { none }
}

// The labels of all the headings that start before this word.
spec fn labels_before(text: [Word], names: [Mention], at: Size) -> [Text] {
  if at == 0 { return [] }
  earlier = labels_before(text, names, at - 1)
  if heading_at(text, names, at - 1) is some(label) { earlier + [label] } else { earlier }
}

// Whether the unit is named where this is the latest label, or before any heading if it's none.
spec fn is_named_under(
  text: [Word],
  names: [Mention],
  some_names: [Mention],
  label: Text?,
  unit: Id<Unit>,
) -> Bool {
  any name in some_names {
    name.unit == unit and labels_before(text, names, name.start).last() == label
  }
}

spec fn Bill.labels(self) -> [Text] { @descriptions.map(description => description.district) }

spec fn Bill.has_under(self, label: Text?, unit: Id<Unit>) -> Bool {
  if label is some(district) {
    describes(@descriptions, district, unit)
  } else {
    lists(@preamble, unit)
  }
}

// Whether the bill has a description for each heading, and each name is under the heading before
// it.
spec fn Bill.is_reading_of(self, text: [Word], names: [Mention]) -> Bool {
  @labels() == labels_before(text, names, text.size) and every label: Text? {
    every unit: Id<Unit> {
      @has_under(label, unit) == is_named_under(text, names, names, label, unit)
    }
  }
}

pub fn read_bill(catalog: Catalog, prose: Str) -> Bill {
  claim if words.split(prose) returns text {
    if mentions.find(catalog, text) returns names { succeeds and result.is_reading_of(text, names) }
  }

  text = words.split(prose)
  read_around(text, mentions.find(catalog, text))
}

fn read_around(text: [Word], names: [Mention]) -> Bill {
  proved require mentions.are_in_order(names, text.size)
  claim result.is_reading_of(text, names)

  var bill = Bill {}, at: Size = 0
  for index, name in names {
    invariant at == if index == 0 { 0 } else { names[index - 1].end }
    invariant bill.labels() == labels_before(text, names, at)
    invariant every label: Text? {
      every unit: Id<Unit> {
        bill.has_under(label, unit) == is_named_under(text, names, names[..index], label, unit)
      }
    }

    bill.read_between_names(text, proof_only(names), at, name.start)
    bill.add_naming(Naming { unit: name.unit, line: text[name.start].line })
    proof no_heading_in_name(text, names, name, name.end)
    at = name.end
  }

  bill.read_between_names(text, proof_only(names), at, text.size)
  bill
}

proof fn no_heading_in_name(text: [Word], names: [Mention], name: Mention, at: Size) {
  require names.has(name), name.start <= at <= name.end
  claim labels_before(text, names, at) == labels_before(text, names, name.start)

  if at > name.start { no_heading_in_name(text, names, name, at - 1) }
}

fn Bill.add_naming(edit self, naming: Naming) {
  claim @labels() == (old self).labels()
  claim every label: Text? {
    every unit: Id<Unit> {
      @has_under(label, unit)
        == ((old self).has_under(label, unit)
          or (label == @labels().last() and unit == naming.unit))
    }
  }

  edit namings = if edit @descriptions.last() is some(open) { open.namings } else { @preamble }
  namings.push(naming)
}

// Reads words that are part of no unit's name, so a unit called Voting District 3 is no heading.
fn Bill.read_between_names(
  edit self,
  text: [Word],
  names: ProofOnly<[Mention]>,
  start: Size,
  end: Size,
) {
  proved require start <= end <= text.size and is_outside(names, start, end)
  proved require end == text.size or any name in names { name.start == end }
  proved require @labels() == labels_before(text, names, start)
  claim @labels() == labels_before(text, names, end)
  claim every label: Text? {
    every unit: Id<Unit> { @has_under(label, unit) == (old self).has_under(label, unit) }
  }

  for at in start..end {
    invariant @labels() == labels_before(text, names, at)
    invariant every label: Text? {
      every unit: Id<Unit> { @has_under(label, unit) == (old self).has_under(label, unit) }
    }

    @read_word(text, at, end)
  }
}

// Reads whatever starts at this word and stops by `end`.
fn Bill.read_word(edit self, text: [Word], at: Size, end: Size) {
  claim @labels()
    == if headings.district_at(text, at) is some(name) and name.is_heading and name.end <= end {
      (old self).labels() + [name.label]
    } else {
      (old self).labels()
    }

  claim every label: Text? {
    every unit: Id<Unit> { @has_under(label, unit) == (old self).has_under(label, unit) }
  }

  line = text[at].line
  if headings.district_at(text, at) is some(name) and name.end <= end {
    if name.is_heading {
      @descriptions.push(Description { district: name.label, line })
    } else if edit @descriptions.last() is some(open) and open.district != name.label {
      open.references.push(Quote { text: name.label, line })
    }
  } else if edit @descriptions.last() is some(open) {
    if unit_like_size(text[at..end]) is some(size) {
      open.unknown_names.push(quote(text[at..at + size]))
    } else if headings.heading_like_at(text, at) is some(heading) {
      open.unread_headings.push(quote(heading))
    }
  }
}

fn quote(text: [Word]) -> Quote {
  Quote { text: text.map(word => word.text).join(" "), line: text[0].line }
}

const unit_kinds: List<Text> = ["tract", "tracts", "block", "blocks"]
const group_words: List<Text> = ["group", "groups"]

// If the text starts with something like "Tract 99" or "Block Group 2", returns its size in words.
fn unit_like_size(text: [Word]) -> Size? {
  if not is_one_of(text, 0, unit_kinds) { return none }
  number_at = if is_one_of(text, 1, group_words) { 2 } else { 1 }
  number = try text.get(number_at)
  if number.text[0].is_digit() { number_at + 1 } else { none }
}
