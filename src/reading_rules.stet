// What it means to read a bill's descriptions correctly, given its words and their mentions.
part of bill_reader

// Whether there's a description for each heading, each mention is under the heading before it, and
// no unknown name or unread number was passed over.
spec fn is_reading_of(found: [Description], body: Body) -> Bool {
  opaque  // read_bill only passes this on, and its proof gets lost if it looks inside.
  has_read_up_to(found, body, body.text.size)
    and has_placed(found, body, body.mentions.size)
    and has_caught_numbers(found, body, body.mentions.size)
    and every mention in body.mentions { body.labels_before(mention.start).size > 0 }
}

spec fn has_read_up_to(found: [Description], body: Body, end: Size) -> Bool {
  labels(found) == body.labels_before(end)
    and has_no_unknown_name(found)
      == every at in body.start..end { not body.is_unknown_name_at(at) }
}

// Whether the descriptions have just the first `count` mentions, each under the latest label before
// it.
spec fn has_placed(found: [Description], body: Body, count: Size) -> Bool {
  every label: Text {
    every unit: Id<Unit> {
      describes(found, label, unit) == any mention in body.mentions.first_items(count) {
        lists(mention.namings, unit) and body.labels_before(mention.start).last() == label
      }
    }
  }
}

// Whether a number is doubted if one of the first `count` mentions has an unread number after it.
spec fn has_caught_numbers(found: [Description], body: Body, count: Size) -> Bool {
  doubts_a_number(found)
    or every mention in body.mentions.first_items(count) { not body.has_unread_number(mention.end) }
}

spec fn doubts_a_number(found: [Description]) -> Bool {
  any description in found {
    any doubt in description.doubts { doubt.kind == :unread_number }
  }
}

spec fn have_same_units(found: [Description], other: [Description]) -> Bool {
  every label: Text {
    every unit: Id<Unit> {
      describes(found, label, unit) == describes(other, label, unit)
    }
  }
}

spec fn differ_only_in_doubts(found: [Description], other: [Description]) -> Bool {
  labels(found) == labels(other)
    and have_same_units(found, other)
    and has_no_unknown_name(found) == has_no_unknown_name(other)
}

spec fn labels(found: [Description]) -> [Text] { found.map(description => description.district) }

// Whether the body starts with a heading, unless it's empty, and no mention comes before that.
spec fn Body.starts_with_heading(self) -> Bool {
  @is_outside(0, @start) and (@start == @text.size or @heading_at(@start) is not none)
}

spec fn Body.is_outside(self, start: Int, end: Int) -> Bool {
  every mention in @mentions { mention.end <= start or end <= mention.start }
}

// The label of the heading that starts at this word, if one does and has no word of a mention.
spec fn Body.heading_at(self, at: Size) -> Text? {
  if not @is_outside(at, at + 1) { return none }
  district = try headings.district_at(@text, at)
  if district.is_heading and @is_outside(at, district.end) { district.label } else { none }
}

// The labels of all the headings that start before this word.
spec fn Body.labels_before(self, at: Size) -> [Text] {
  if at <= @start { return [] }
  earlier = @labels_before(at - 1)
  if @heading_at(at - 1) is some(label) { earlier + [label] } else { earlier }
}

// Whether a description has something like "Tract 99" at this word, with no word of a mention,
// or a list that starts here and has an unknown item.
spec fn Body.is_unknown_name_at(self, at: Size) -> Bool {
  if @is_outside(at, at + 1) {
    unit_name_end(@text, at) is some(end) and @is_outside(at, end)
  } else {
    any mention in @mentions { mention.start == at and mention.unknown_names.size > 0 }
  }
}

// Whether there's an unread number from `start` on, before the next mention, full stop or heading.
spec fn Body.has_unread_number(self, start: Size) -> Bool {
  any at in start..@text.size {
    @is_outside(start, at + 1)
      and @is_unread_number(start, at)
      and every earlier in start..at { not @is_stop(start, earlier) }
  }
}

spec fn Body.is_unread_number(self, start: Size, at: Size) -> Bool {
  @text.get(at) is some(word)
    and word.key().get(0) is some('0'..='9')
    and not @is_in_phrase(start, at)
    and not is_one_of(@text, at - 1, ["section"])
    and not (is_one_of(@text, at - 1, ["("]) and is_one_of(@text, at + 1, [")"]))
}

spec fn Body.is_stop(self, start: Size, at: Size) -> Bool {
  @heading_at(at) is not none or (is_one_of(@text, at, ["."]) and not @is_in_phrase(start, at))
}

// Whether this word is in a district's name or an unknown one, which starts at `start` or later.
spec fn Body.is_in_phrase(self, start: Size, at: Size) -> Bool {
  any first in start..at + 1 { @phrase_covers(first, at) }
}

spec fn Body.phrase_covers(self, first: Size, at: Size) -> Bool {
  (headings.district_at(@text, first) is some(district)
      and at < district.end
      and @is_outside(first, district.end))
    or (unit_name_end(@text, first) is some(end) and at < end and @is_outside(first, end))
}

// A bill with an unread number in a description doesn't pass.
pub proof fn unread_number_fails(bill: Bill, body: Body, mention: Mention) {
  require is_reading_of(bill.descriptions, body), body.mentions.has(mention)
  claim if body.has_unread_number(mention.end) { bill.may_be_misread() }

  // This is the part of a correct reading that the claim rests on.
  prove has_caught_numbers(bill.descriptions, body, body.mentions.size) by {
    unfold is_reading_of(bill.descriptions, body)
  }
}

// Nor does a bill that names a unit or a tract before its first heading.
pub proof fn early_name_fails(
  bill: Bill,
  opening: Preamble,
  text: [Word],
  names: [Name],
  name: Name,
) {
  require opening.is_reading_of(text, names), bill.preamble == opening.names, names.has(name)
  require name.end <= text.size
  claim if name.start < opening.heading_end { bill.may_be_misread() }
}

proof fn phrase_is_right(body: Body, at: Size, end: Size) {
  require at < end <= body.text.size, body.is_outside(at, end)
  require end == body.text.size or any mention in body.mentions { mention.start == end }

  spec phrase = gap_words.phrase_at(body.text, at, end)
  claim every word in at..end {
    body.phrase_covers(at, word) == (word < (phrase?.end else at))
  }

  claim body.heading_at(at) == if phrase?.kind is some(:heading(label)) { label } else { none }
  claim body.is_unknown_name_at(at) == (phrase?.kind == :unknown_name)
}

proof fn no_heading_in_mention(body: Body, mention: Mention, at: Size) {
  require body.mentions.has(mention), mention.start <= at <= mention.end
  claim body.labels_before(at) == body.labels_before(mention.start)

  if at > mention.start { no_heading_in_mention(body, mention, at - 1) }
}

proof fn unknown_names_in_mention(body: Body, mention: Mention) {
  require are_in_order(body.mentions, body.text.size),
    body.mentions.has(mention),
    body.start <= mention.start
  claim (every at in body.start..mention.end { not body.is_unknown_name_at(at) })
    == (mention.unknown_names.is_empty()
      and every at in body.start..mention.start { not body.is_unknown_name_at(at) })

  // No other mention starts among its words.
  prove every at in mention.start..mention.end {
    body.is_unknown_name_at(at) == (at == mention.start and mention.unknown_names.size > 0)
  }
}
