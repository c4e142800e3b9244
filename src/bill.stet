// Reads a bill's prose into a description for each heading.
part reading_rules

import idmap { Id }
import ./catalog { Catalog, Unit }
import ./headings
import ./mention { Mention, are_in_order }
import ./mention_reader
import ./name_search { Name }
import ./naming { Naming, lists }
import ./preamble { EarlyName, Preamble }
import ./quotes { Quote, quote }
import ./shorthand
import ./unit_names { unit_name_end }
import ./words { Word, district_words, is_one_of }

pub data Bill { descriptions: List<Description> = [], preamble: List<EarlyName> = [] }

pub data Description {
  district: Text,
  line: Size,
  says_also: Bool = false,  // as in "District 1 shall also include"
  namings: List<Naming> = [],
  mention_count: Size = 0,          // even those that name no unit
  unknown_names: List<Quote> = [],  // what looks like a unit's name, but isn't in the catalog
  doubts: List<Doubt> = [],         // in the order of the text
}

// Words that may have been misread. Some are only errors if their description goes on to name
// something, which the two counts show. A title needs a unit after it, or no unit is in the wrong
// district. An exclusion only needs a mention, even one that names no unit.
pub data Doubt { kind: DoubtKind, quote: Quote, namings_before: Size, mentions_before: Size }

pub type DoubtKind =
  | exclusion        // a word such as "except"
  | range_word       // a word such as "through", straight after a mention
  | trailing_of      // "of", straight after a block list
  | unread_number    // the first one after a mention
  | part_of          // a word such as "part", before a mention that's read as a whole
  | backward_range   // a range of blocks whose first number is the greater
  | empty_remainder  // the name of a tract that has no blocks left for its remainder
  | reference        // the label of another district that's referred to in passing
  // Words that may start another district. If they're no error, they get a note that quotes the
  // title, or nothing if they don't look like one.
  | unread_heading(title: Quote?)

pub spec fn Bill.has_only_known_names(self) -> Bool {
  every description in @descriptions { description.unknown_names.is_empty() }
}

pub spec fn Bill.may_be_misread(self) -> Bool {
  @preamble.size > 0 or any at in 0..@descriptions.size { @may_be_misread_at(at) }
}

pub spec fn Bill.may_be_misread_at(self, at: Int) -> Bool {
  description = @descriptions.get(at) else return false
  description.has_shorthand()
    or description.may_hide_a_heading(@descriptions)
    or description.repeats_a_heading(@descriptions[..at])
}

spec fn Description.has_shorthand(self) -> Bool {
  any doubt in @doubts {
    doubt.kind is :range_word | :trailing_of | :unread_number | :part_of
      or doubt.kind is :backward_range | :empty_remainder
      or (doubt.kind == :exclusion and doubt.mentions_before < @mention_count)
  }
}

spec fn Description.may_hide_a_heading(self, all: [Description]) -> Bool {
  any doubt in @doubts {
    @names_a_unit_after(doubt)
      and (doubt.kind is :unread_heading(_)
        or (doubt.kind == :reference and every other in all { other.district != doubt.quote.text }))
  }
}

// Whether it gives more units to a district that has some, without saying "also".
spec fn Description.repeats_a_heading(self, earlier: [Description]) -> Bool {
  @namings.size > 0 and not @says_also and has_units(earlier, @district)
}

pub spec fn has_units(descriptions: [Description], label: Text) -> Bool {
  any description in descriptions {
    description.district == label and description.namings.size > 0
  }
}

spec fn Description.names_a_unit_after(self, doubt: Doubt) -> Bool {
  doubt.namings_before < @namings.size
}

pub spec fn describes(descriptions: [Description], label: Text, unit: Id<Unit>) -> Bool {
  any description in descriptions {
    description.district == label and lists(description.namings, unit)
  }
}

// A bill's words and their mentions. The descriptions start at `start`, with the first heading.
pub data Body { text: [Word], start: Size, mentions: [Mention] }

pub fn read_bill(catalog: Catalog, prose: Str) -> Bill {
  claim if words.split(prose) returns text {
    if name_search.find(catalog, text) returns names {
      if preamble.read(catalog, text, names) returns opening {
        if mention_reader.find(catalog, text, names, opening.heading_end) returns mentions {
          succeeds
            and result.preamble == opening.names
            and result.is_reading_of(Body { text, start: opening.end, mentions })
        }
      }
    }
  }

  text = words.split(prose)
  names = name_search.find(catalog, text)
  opening = preamble.read(catalog, text, names)
  mentions = mention_reader.find(catalog, text, names, opening.heading_end)
  descriptions = read_body(Body { text, start: opening.end, mentions }).descriptions
  Bill { descriptions, preamble: opening.names }
}

fn read_body(body: Body) -> Bill {
  proved require are_in_order(body.mentions, body.text.size) and body.starts_with_heading()
  claim result.is_reading_of(body)

  var bill = Bill {}, at = body.start
  for index, mention in body.mentions {
    // Reading resumes just after the previous mention.
    invariant at == if index == 0 { body.start } else { body.mentions[index - 1].end }
    invariant bill.has_read_up_to(body, at) and bill.has_placed(body, index)
    invariant bill.has_caught_numbers(body, max(index - 1, 0))

    bill.read_between_mentions(body, at, mention.start)
    if not mention.lists_blocks
        and shorthand.part_opening(body.text[..mention.start], at) is some(start) {
      bill.doubt_word(:part_of, body.text, start)
    }

    bill.add_mention(mention)
    proof no_heading_in_mention(body, mention, mention.end)
    at = mention.end
  }

  bill.read_between_mentions(body, at, body.text.size)
  bill
}

// The description that's being read.
fn Bill.open(edit self) -> edit Description { @descriptions[@descriptions.size - 1] }

fn Bill.add_mention(edit self, mention: Mention) {
  proved require @descriptions.size > 0
  claim @labels() == (old self).labels()
  claim if (old self).doubts_a_number() { @doubts_a_number() }
  claim @has_only_known_names()
    == ((old self).has_only_known_names() and mention.unknown_names.is_empty())
  claim every label: Text {
    every unit: Id<Unit> {
      describes(@descriptions, label, unit)
        == (describes(old @descriptions, label, unit)
          or (label == @labels().last() and lists(mention.namings, unit)))
    }
  }

  edit open = @open()
  open.namings.extend(mention.namings)
  open.mention_count += 1
  open.unknown_names.extend(mention.unknown_names)
  for range in mention.backward_ranges { open.add_doubt(:backward_range, range) }
  if mention.trailing_of is some(word) { open.add_doubt(:trailing_of, word) }
  if mention.remainder is some(remainder) and mention.namings.is_empty() {
    open.add_doubt(:empty_remainder, remainder.name)
  }
}

// Reads words that are part of no mention, so a unit called Water District 3 is no heading.
fn Bill.read_between_mentions(edit self, body: Body, start: Size, end: Size) {
  proved require start <= end <= body.text.size and body.is_outside(start, end)
  proved require end == body.text.size or any mention in body.mentions { mention.start == end }
  proved require @has_read_up_to(body, start)
  claim @has_read_up_to(body, end) and @has_same_units_as(old self)
  claim if (old self).doubts_a_number() { @doubts_a_number() }
  claim if (old @descriptions).size > 0 and body.has_unread_number(start) { @doubts_a_number() }

  unread_number = first_unread_number(body, start, end)
  for at in start..end {
    invariant @has_read_up_to(body, at) and @has_same_units_as(old self)
    invariant @descriptions.size >= (old @descriptions).size
    invariant if (old self).doubts_a_number() { @doubts_a_number() }
    invariant if (old @descriptions).size > 0 and unread_number is some(number) and number < at {
      @doubts_a_number()
    }

    if unread_number == at { @doubt_word(:unread_number, body.text, at) }
    @read_word(body.text, start, at, end)
  }
}

// Returns the first number between two mentions that nothing reads, unless a full stop or a heading
// comes before it.
fn first_unread_number(body: Body, start: Size, end: Size) -> Size? {
  proved require start <= end <= body.text.size and body.is_outside(start, end)
  proved require end == body.text.size or any mention in body.mentions { mention.start == end }
  claim (result is not none) == body.has_unread_number(start)
  claim if result is some(at) { start <= at < end }

  var read_to = start  // the end of the latest district's name or unknown name
  for at in start..end {
    invariant every word in at..end {
      (word < read_to) == any first in start..at { body.other_name_covers(first, word) }
    }

    invariant every earlier in start..at {
      not body.is_stop(start, earlier) and not body.is_unread_number(start, earlier)
    }

    if headings.district_at(body.text, at) is some(name) and name.end <= end {
      if name.is_heading { return none }
      read_to = max(read_to, name.end)
    }

    if unit_name_end(body.text, at) is some(name_end) and name_end <= end {
      read_to = max(read_to, name_end)
    }

    if at < read_to { continue }
    if is_one_of(body.text, at, ["."]) { return none }
    if shorthand.is_bare_number(body.text, at) { return at }
  }

  none
}

fn Bill.doubt_word(edit self, kind: DoubtKind, text: [Word], at: Size) {
  claim @labels() == (old self).labels() and @has_same_units_as(old self)
  claim @has_only_known_names() == (old self).has_only_known_names()
  claim if (old self).doubts_a_number() or (kind == :unread_number and @descriptions.size > 0) {
    @doubts_a_number()
  }

  @open().add_doubt(kind, quote(text[at..at + 1]))
}

// Reads whatever starts at this word and stops by `end`. The previous mention ends at `start`.
fn Bill.read_word(edit self, text: [Word], start: Size, at: Size, end: Size) {
  claim @labels()
    == if headings.district_at(text, at) is some(name) and name.is_heading and name.end <= end {
      (old self).labels() + [name.label]
    } else {
      (old self).labels()
    }

  spec is_unknown_name =
    (old @descriptions).size > 0 and unit_name_end(text, at) is some(name_end) and name_end <= end
  claim @has_only_known_names() == ((old self).has_only_known_names() and not is_unknown_name)
  claim @has_same_units_as(old self)
  claim if (old self).doubts_a_number() { @doubts_a_number() }

  line = text[at].line
  if headings.district_at(text, at) is some(name) and name.end <= end {
    if name.is_heading {
      says_also = headings.says_also(text[name.end..end])
      @descriptions.push(Description { district: name.label, line, says_also })
    } else if edit @descriptions.last() is some(open) {
      if open.district != name.label {
        open.add_doubt(:reference, Quote { text: name.label, line })
      } else if headings.is_qualified(text, at)
          and headings.heading_like_at(text, at) is some(title) {
        open.add_doubt(:unread_heading(quote(title)), quote(title))
      }
    }
  } else if edit @descriptions.last() is some(open) {
    if unit_name_end(text, at) is some(name_end) and name_end <= end {
      open.unknown_names.push(quote(text[at..name_end]))
    } else if headings.heading_like_at(text, at) is some(title) {
      // An error quotes just the word if it's broken, though a note quotes the whole title.
      quoted = if text[at].is_broken { text[at..at + 1] } else { title }
      open.add_doubt(:unread_heading(quote(title)), quote(quoted))
    } else if is_one_of(text, at, district_words) and not is_in_unknown_name(text, start, at, end) {
      open.add_doubt(:unread_heading(none), quote(text[at..at + 1]))
    } else if shorthand.is_exclusion(text, at) {
      open.add_doubt(:exclusion, quote(text[at..at + 1]))
    } else if shorthand.starts_range(text, start, at) {
      open.add_doubt(:range_word, quote(text[at..at + 1]))
    }
  }
}

fn Description.add_doubt(edit self, kind: DoubtKind, take quoted: Quote) {
  @doubts.push(Doubt {
    kind,
    quote: quoted,
    namings_before: @namings.size,
    mentions_before: @mention_count,
  })
}

// Whether this is the second word of an unknown name, which lies between `start` and `end`.
fn is_in_unknown_name(text: [Word], start: Size, at: Size, end: Size) -> Bool {
  at > start and unit_name_end(text, at - 1) is some(name_end) and name_end <= end
}
