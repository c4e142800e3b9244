// Reads a bill's prose into a description for each heading.
import idmap { Id }
import ./catalog { Catalog, Unit }
import ./headings
import ./mentions
import ./words { Word, is_one_of }

pub data Bill {
  descriptions: List<Description> = [],
  preamble: List<Naming> = [],  // units that are named before the first heading
}

pub data Description {
  district: Text,
  line: Size,
  namings: List<Naming> = [],
  unknown_names: List<Quote> = [],    // what looks like a unit's name, but isn't in the catalog
  references: List<Quote> = [],       // the labels of other districts that it refers to in passing
  unread_headings: List<Quote> = [],  // what looks like a heading, but has no label that we know
}

pub data Naming { unit: Id<Unit>, line: Size }
pub data Quote { text: Text, line: Size }

pub spec fn Bill.has_only_known_names(self) -> Bool {
  every description in @descriptions { description.unknown_names.is_empty() }
}

pub fn read_bill(catalog: Catalog, prose: Str) -> Bill {
  text = words.split(prose)
  var bill = Bill {}, at: Size = 0
  for mention in mentions.find(catalog, text) {
    bill.read_between_names(text, at, mention.start)
    edit namings = if edit bill.descriptions.last() is some(open) {
      open.namings
    } else {
      bill.preamble
    }

    namings.push(Naming { unit: mention.unit, line: text[mention.start].line })
    at = mention.end
  }

  bill.read_between_names(text, at, text.size)
  bill
}

// Reads words that are part of no unit's name, so a unit called Voting District 3 is no heading.
fn Bill.read_between_names(edit self, text: [Word], start: Size, end: Size) {
  var at = start
  while at < end {
    line = text[at].line
    if headings.district_at(text, at) is some(name) and name.end <= end {
      if name.is_heading {
        @descriptions.push(Description { district: name.label, line })
      } else if edit @descriptions.last() is some(open) and open.district != name.label {
        open.references.push(Quote { text: name.label, line })
      }

      at = name.end
    } else if unit_like_size(text[at..end]) is some(size) {
      if edit @descriptions.last() is some(open) {
        open.unknown_names.push(quote(text[at..at + size]))
      }

      at += size
    } else {
      if headings.heading_like_at(text, at) is some(heading)
          and edit @descriptions.last() is some(open) {
        open.unread_headings.push(quote(heading))
      }

      at += 1
    }
  }
}

fn quote(text: [Word]) -> Quote {
  Quote { text: text.map(word => word.text).join(" "), line: text[0].line }
}

const unit_kinds: List<Text> = ["tract", "tracts", "block", "blocks"]
const group_words: List<Text> = ["group", "groups"]

// If the text starts with something like "Tract 99" or "Block Group 2", returns its size in words.
fn unit_like_size(text: [Word]) -> Size? {
  if not is_one_of(text, 0, unit_kinds) { return none }
  number_at = if is_one_of(text, 1, group_words) { 2 } else { 1 }
  number = try text.get(number_at)
  if number.text[0].is_digit() { number_at + 1 } else { none }
}
