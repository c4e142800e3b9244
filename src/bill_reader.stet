// Reads a bill's prose into a description for each heading.
part reading_rules

import idmap { Id }
import ./bill { Bill, Description, DoubtKind, describes, has_no_unknown_name }
import ./catalog { Catalog, Unit }
import ./headings
import ./mention { Mention, are_in_order }
import ./mention_reader
import ./name_search { Name }
import ./naming { lists }
import ./preamble { Preamble }
import ./quotes { Quote, quote }
import ./shorthand
import ./unit_names { unit_name_end }
import ./words { Word, district_words, is_one_of }

// A bill's words and their mentions. The descriptions start at `start`, with the first heading.
pub data Body { text: [Word], start: Size, mentions: [Mention] }

pub fn read_bill(catalog: Catalog, prose: Str) -> Bill {
  claim if words.split(prose) returns text {
    if name_search.find(catalog, text) returns names {
      if preamble.read(catalog, text, names) returns opening {
        if mention_reader.find(catalog, text, names, opening.heading_end) returns mentions {
          succeeds
            and result.preamble == opening.names
            and is_reading_of(result.descriptions, Body { text, start: opening.end, mentions })
        }
      }
    }
  }

  text = words.split(prose)
  names = name_search.find(catalog, text)
  opening = preamble.read(catalog, text, names)
  mentions = mention_reader.find(catalog, text, names, opening.heading_end)
  descriptions = read_body(Body { text, start: opening.end, mentions })
  Bill { descriptions, preamble: opening.names }
}

fn read_body(body: Body) -> List<Description> {
  proved require are_in_order(body.mentions, body.text.size) and body.starts_with_heading()
  claim is_reading_of(result, body)

  var found = List<Description>(), at = body.start
  for index, mention in body.mentions {
    // Reading resumes just after the previous mention.
    invariant at == if index == 0 { body.start } else { body.mentions[index - 1].end }
    invariant has_read_up_to(found, body, at) and has_placed(found, body, index)
    invariant has_caught_numbers(found, body, max(index - 1, 0))

    read_between_mentions(edit found, body, at, mention.start)
    if not mention.lists_blocks
        and shorthand.part_opening(body.text[..mention.start], at) is some(start) {
      doubt_word(edit found, :part_of, body.text, start)
    }

    add_mention(edit found, mention)
    proof no_heading_in_mention(body, mention, mention.end)
    at = mention.end
  }

  read_between_mentions(edit found, body, at, body.text.size)
  found
}

fn add_mention(edit found: List<Description>, mention: Mention) {
  proved require found.size > 0
  claim labels(found) == labels(old found)
  claim if doubts_a_number(old found) { doubts_a_number(found) }
  claim has_no_unknown_name(found)
    == (has_no_unknown_name(old found) and mention.unknown_names.is_empty())
  claim every label: Text {
    every unit: Id<Unit> {
      describes(found, label, unit)
        == (describes(old found, label, unit)
          or (label == labels(found).last() and lists(mention.namings, unit)))
    }
  }

  edit open = found[found.size - 1]
  open.namings.extend(mention.namings)
  open.mention_count += 1
  open.unknown_names.extend(mention.unknown_names)
  for range in mention.backward_ranges { open.add_doubt(:backward_range, range) }
  if mention.trailing_of is some(word) { open.add_doubt(:trailing_of, word) }
  if mention.remainder is some(remainder) and mention.namings.is_empty() {
    open.add_doubt(:empty_remainder, remainder.name)
  }
}

// Reads words that are part of no mention, so a unit called Water District 3 is no heading.
fn read_between_mentions(edit found: List<Description>, body: Body, start: Size, end: Size) {
  proved require start <= end <= body.text.size and body.is_outside(start, end)
  proved require end == body.text.size or any mention in body.mentions { mention.start == end }
  proved require has_read_up_to(found, body, start)
  claim has_read_up_to(found, body, end) and have_same_units(found, old found)
  claim if doubts_a_number(old found) { doubts_a_number(found) }
  claim if (old found).size > 0 and body.has_unread_number(start) { doubts_a_number(found) }

  unread_number = first_unread_number(body, start, end)
  for at in start..end {
    invariant has_read_up_to(found, body, at) and have_same_units(found, old found)
    invariant found.size >= (old found).size
    invariant if doubts_a_number(old found) { doubts_a_number(found) }
    invariant if (old found).size > 0 and unread_number is some(number) and number < at {
      doubts_a_number(found)
    }

    if unread_number == at { doubt_word(edit found, :unread_number, body.text, at) }
    read_word(edit found, body.text, start, at, end)
  }
}

// Returns the first number between two mentions that nothing reads, unless a full stop or a heading
// comes before it.
fn first_unread_number(body: Body, start: Size, end: Size) -> Size? {
  proved require start <= end <= body.text.size and body.is_outside(start, end)
  proved require end == body.text.size or any mention in body.mentions { mention.start == end }
  claim (result is not none) == body.has_unread_number(start)
  claim if result is some(at) { start <= at < end }

  var read_to = start  // the end of the latest district's name or unknown name
  for at in start..end {
    invariant every word in at..end {
      (word < read_to) == any first in start..at { body.other_name_covers(first, word) }
    }

    invariant every earlier in start..at {
      not body.is_stop(start, earlier) and not body.is_unread_number(start, earlier)
    }

    if headings.district_at(body.text, at) is some(name) and name.end <= end {
      if name.is_heading { return none }
      read_to = max(read_to, name.end)
    }

    if unit_name_end(body.text, at) is some(name_end) and name_end <= end {
      read_to = max(read_to, name_end)
    }

    if at < read_to { continue }
    if is_one_of(body.text, at, ["."]) { return none }
    if shorthand.is_bare_number(body.text, at) { return at }
  }

  none
}

fn doubt_word(edit found: List<Description>, kind: DoubtKind, text: [Word], at: Size) {
  claim labels(found) == labels(old found) and have_same_units(found, old found)
  claim has_no_unknown_name(found) == has_no_unknown_name(old found)
  claim if doubts_a_number(old found) or (kind == :unread_number and found.size > 0) {
    doubts_a_number(found)
  }

  found[found.size - 1].add_doubt(kind, quote(text[at..at + 1]))
}

// Reads whatever starts at this word and stops by `end`. The previous mention ends at `start`.
fn read_word(edit found: List<Description>, text: [Word], start: Size, at: Size, end: Size) {
  claim labels(found)
    == if headings.district_at(text, at) is some(name) and name.is_heading and name.end <= end {
      labels(old found) + [name.label]
    } else {
      labels(old found)
    }

  spec is_unknown_name =
    (old found).size > 0 and unit_name_end(text, at) is some(name_end) and name_end <= end
  claim has_no_unknown_name(found) == (has_no_unknown_name(old found) and not is_unknown_name)
  claim have_same_units(found, old found)
  claim if doubts_a_number(old found) { doubts_a_number(found) }

  line = text[at].line
  if headings.district_at(text, at) is some(name) and name.end <= end {
    if name.is_heading {
      says_also = headings.says_also(text[name.end..end])
      found.push(Description { district: name.label, line, says_also })
    } else if edit found.last() is some(open) {
      if open.district != name.label {
        open.add_doubt(:reference, Quote { text: name.label, line })
      } else if headings.is_qualified(text, at)
          and headings.heading_like_at(text, at) is some(title) {
        open.add_doubt(:unread_heading(quote(title)), quote(title))
      }
    }
  } else if edit found.last() is some(open) {
    if unit_name_end(text, at) is some(name_end) and name_end <= end {
      open.unknown_names.push(quote(text[at..name_end]))
    } else if headings.heading_like_at(text, at) is some(title) {
      // An error quotes just the word if it's broken, though a note quotes the whole title.
      quoted = if text[at].is_broken { text[at..at + 1] } else { title }
      open.add_doubt(:unread_heading(quote(title)), quote(quoted))
    } else if is_one_of(text, at, district_words) and not is_in_unknown_name(text, start, at, end) {
      open.add_doubt(:unread_heading(none), quote(text[at..at + 1]))
    } else if shorthand.is_exclusion(text, at) {
      open.add_doubt(:exclusion, quote(text[at..at + 1]))
    } else if shorthand.starts_range(text, start, at) {
      open.add_doubt(:range_word, quote(text[at..at + 1]))
    }
  }
}

// Whether this is the second word of an unknown name, which lies between `start` and `end`.
fn is_in_unknown_name(text: [Word], start: Size, at: Size, end: Size) -> Bool {
  at > start and unit_name_end(text, at - 1) is some(name_end) and name_end <= end
}
