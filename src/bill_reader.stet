// Reads a bill's prose into a description for each heading.
part reading_rules

import idmap { Id }
import ./bill { Bill, Description, DoubtKind, describes, has_no_unknown_name }
import ./catalog { Catalog, Unit }
import ./gap_words { Phrase }
import ./headings
import ./mention { Mention, are_in_order }
import ./mention_reader
import ./name_search { Name }
import ./naming { lists }
import ./preamble { Preamble }
import ./quotes { Quote, quote }
import ./shorthand
import ./unit_names { unit_name_end }
import ./words { Word, district_words, is_one_of }

// A bill's words and their mentions. The descriptions start at `start`, with the first heading.
pub data Body { text: [Word], start: Size, mentions: [Mention] }

pub fn read_bill(catalog: Catalog, prose: Str) -> Bill {
  claim if words.split(prose) returns text {
    if name_search.find(catalog, text) returns names {
      if preamble.read(catalog, text, names) returns opening {
        if mention_reader.find(catalog, text, names, opening.heading_end) returns mentions {
          succeeds
            and result.preamble == opening.names
            and is_reading_of(result.descriptions, Body { text, start: opening.end, mentions })
        }
      }
    }
  }

  text = words.split(prose)
  names = name_search.find(catalog, text)
  opening = preamble.read(catalog, text, names)
  mentions = mention_reader.find(catalog, text, names, opening.heading_end)
  descriptions = read_body(Body { text, start: opening.end, mentions })
  Bill { descriptions, preamble: opening.names }
}

fn read_body(body: Body) -> List<Description> {
  proved require are_in_order(body.mentions, body.text.size) and body.starts_with_heading()
  claim is_reading_of(result, body)

  var found = List<Description>(), at = body.start
  for index, mention in body.mentions {
    // Reading resumes just after the previous mention.
    invariant at == if index == 0 { body.start } else { body.mentions[index - 1].end }
    invariant has_read_up_to(found, body, at) and has_placed(found, body, index)
    invariant has_caught_numbers(found, body, max(index - 1, 0))

    // Each mention so far came after a heading.
    invariant every done in body.mentions[..index] { body.labels_before(done.start).size > 0 }

    read_gap(edit found, body, at, mention.start)
    if not mention.lists_blocks
        and shorthand.part_opening(body.text[..mention.start], at) is some(start) {
      doubt_word(edit found, :part_of, body.text[start])
    }

    add_mention(edit found, mention)
    proof no_heading_in_mention(body, mention, mention.end)
    proof unknown_names_in_mention(body, mention)  // The proof is much slower without this.
    at = mention.end
  }

  read_gap(edit found, body, at, body.text.size)

  // These are the parts of `is_reading_of` that the last gap could change.
  prove has_placed(found, body, body.mentions.size)
  prove has_caught_numbers(found, body, body.mentions.size)
  prove is_reading_of(found, body) by { unfold is_reading_of(found, body) }
  found
}

fn add_mention(edit found: List<Description>, mention: Mention) {
  proved require found.size > 0
  claim labels(found) == labels(old found)
  claim doubts_a_number(found) == doubts_a_number(old found)
  claim has_no_unknown_name(found)
    == (has_no_unknown_name(old found) and mention.unknown_names.is_empty())
  claim every label: Text {
    every unit: Id<Unit> {
      describes(found, label, unit)
        == (describes(old found, label, unit)
          or (label == labels(found).last() and lists(mention.namings, unit)))
    }
  }

  edit open = found[found.size - 1]
  open.namings.extend(mention.namings)
  open.mention_count += 1
  open.unknown_names.extend(mention.unknown_names)
  for range in mention.backward_ranges { open.add_doubt(:backward_range, range) }
  if mention.trailing_of is some(word) { open.add_doubt(:trailing_of, word) }
  if mention.remainder is some(remainder) and mention.namings.is_empty() {
    open.add_doubt(:empty_remainder, remainder.name)
  }
}

// Reads the words between two mentions, so a unit called Water District 3 is no heading.
fn read_gap(edit found: List<Description>, body: Body, start: Size, end: Size) {
  proved require body.start <= start <= end <= body.text.size and body.is_outside(start, end)
  proved require end == body.text.size or any mention in body.mentions { mention.start == end }
  proved require has_read_up_to(found, body, start)
  proved require found.size > 0 or start == end or body.heading_at(start) is not none
  claim has_read_up_to(found, body, end) and have_same_units(found, old found)
  claim if (old found).size > 0 or start < end { found.size > 0 }
  claim doubts_a_number(found) == (doubts_a_number(old found) or body.has_unread_number(start))

  text = body.text
  var phrase_end = start
  var is_after_mention = true  // with no full stop, heading or unread number since
  for at in start..end {
    invariant has_read_up_to(found, body, at) and have_same_units(found, old found)
    invariant found.size > 0 or (at == start and (old found).size == 0)
    invariant every word in at..end {
      (word < phrase_end) == any first in start..at { body.phrase_covers(first, word) }
    }

    invariant doubts_a_number(found)
      == (doubts_a_number(old found) or (not is_after_mention and body.has_unread_number(start)))
    invariant if is_after_mention {
      every earlier in start..at {
        not body.is_stop(start, earlier) and not body.is_unread_number(start, earlier)
      }
    }

    // After a mention, the first unread number or stop settles whether there's one to doubt.
    prove if is_after_mention and (body.is_unread_number(start, at) or body.is_stop(start, at)) {
      body.has_unread_number(start) == body.is_unread_number(start, at)
    }

    proof phrase_is_right(body, at, end)  // This ties phrases to the reading rules.
    if gap_words.phrase_at(text, at, end) is some(phrase) {
      add_phrase(edit found, text, at, phrase, end)
      phrase_end = max(phrase_end, phrase.end)
      if phrase.kind is :heading(_) { is_after_mention = false }
    }

    if at < phrase_end { continue }

    kind = gap_words.kind_at(text, at)

    // The word is in no phrase, so its kind says what the rules make of it.
    prove (kind == :number) == body.is_unread_number(start, at)
      and (kind == :full_stop) == body.is_stop(start, at)
    match kind {
      :full_stop => is_after_mention = false
      :number => if is_after_mention {
        doubt_word(edit found, :unread_number, text[at])
        is_after_mention = false
      }
      :district_word => doubt_district(edit found, text, at)
      :exclusion => doubt_word(edit found, :exclusion, text[at])
      :range_word => if at == start { doubt_word(edit found, :range_word, text[at]) }
      :plain => {}
    }
  }
}

fn add_phrase(
  edit found: List<Description>,
  text: [Word],
  start: Size,
  phrase: Phrase,
  gap_end: Size,
) {
  proved require found.size > 0 or phrase.kind is :heading(_)
  claim labels(found)
    == if phrase.kind is :heading(label) { labels(old found) + [label] } else { labels(old found) }
  claim has_no_unknown_name(found)
    == (has_no_unknown_name(old found) and phrase.kind is not :unknown_name)
  claim have_same_units(found, old found)
  claim doubts_a_number(found) == doubts_a_number(old found)

  match phrase.kind {
    :heading(label) => {
      says_also = headings.says_also(text[phrase.end..gap_end])
      found.push(Description { district: label, line: text[start].line, says_also })
    }
    :reference(label) => doubt_reference(edit found[found.size - 1], text, start, label)
    :unknown_name => found[found.size - 1].unknown_names.push(quote(text[start..phrase.end]))
  }
}

// A district may refer to its own label, unless a word such as "Second" makes that a title.
fn doubt_reference(edit open: Description, text: [Word], start: Size, label: Str) {
  if label != open.district {
    open.add_doubt(:reference, Quote { text: label, line: text[start].line })
  } else if headings.is_qualified(text, start)
      and headings.heading_like_at(text, start) is some(title) {
    open.add_doubt(:unread_heading(quote(title)), quote(title))
  }
}

// Doubts a "district" that has no label, or a word such as "Dist." if it may be in a title.
fn doubt_district(edit found: List<Description>, text: [Word], at: Size) {
  proved require found.size > 0
  claim differ_only_in_doubts(found, old found)
  claim doubts_a_number(found) == doubts_a_number(old found)

  edit open = found[found.size - 1]
  word = text[at..at + 1]
  if headings.heading_like_at(text, at) is some(title) {
    // An error quotes just the word if it's broken, though a note quotes the whole title.
    quoted = if text[at].is_broken { word } else { title }
    open.add_doubt(:unread_heading(quote(title)), quote(quoted))
  } else if is_one_of(text, at, district_words) {
    open.add_doubt(:unread_heading(none), quote(word))
  }
}

fn doubt_word(edit found: List<Description>, kind: DoubtKind, word: Word) {
  proved require found.size > 0
  claim differ_only_in_doubts(found, old found)
  claim doubts_a_number(found) == (doubts_a_number(old found) or kind == :unread_number)

  found[found.size - 1].add_doubt(kind, quote([word]))
}
