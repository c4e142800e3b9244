// What it means to read a bill correctly, given its words and the mentions among them.
part of bill

// Whether the bill has a description for each heading, each mention is under the heading before it,
// and no unknown name, unread number or name before the first heading was passed over.
spec fn Bill.is_reading_of(self, text: [Word], mentions: [Mention]) -> Bool {
  @has_read_up_to(text, mentions, text.size)
    and @has_placed(text, mentions, mentions.size)
    and @has_caught_numbers(text, mentions, mentions.size)
    and @has_caught_early_names(text, mentions, mentions.size)
}

spec fn Bill.has_read_up_to(self, text: [Word], mentions: [Mention], end: Size) -> Bool {
  @labels() == labels_before(text, mentions, end)
    and @has_only_known_names() == every at in 0..end { not is_unknown_name_at(text, mentions, at) }
}

// Whether the bill has just the first `count` mentions, each under the latest label before it. The
// preamble's label is none.
spec fn Bill.has_placed(self, text: [Word], mentions: [Mention], count: Size) -> Bool {
  every label: Text? {
    every unit: Id<Unit> {
      @has_under(label, unit) == any mention in mentions.first_items(count) {
        lists(mention.namings, unit)
          and labels_before(text, mentions, mention.start).last() == label
      }
    }
  }
}

// Whether the bill doubts a number if one of the first `count` mentions is in a description, and
// has an unread number after it.
spec fn Bill.has_caught_numbers(self, text: [Word], mentions: [Mention], count: Size) -> Bool {
  @doubts_a_number() or every mention in mentions.first_items(count) {
    labels_before(text, mentions, mention.end).size == 0
      or not has_unread_number(text, mentions, mention.end)
  }
}

// Whether the preamble has a name just if one of the first `count` mentions is an early one.
spec fn Bill.has_caught_early_names(self, text: [Word], mentions: [Mention], count: Size) -> Bool {
  (@preamble.size > 0)
    == any mention in mentions.first_items(count) { is_early(text, mentions, mention) }
}

// Whether the mention names a unit or a tract, and has no heading before it.
spec fn is_early(text: [Word], mentions: [Mention], mention: Mention) -> Bool {
  labels_before(text, mentions, mention.start).size == 0
    and (mention.namings.size > 0 or mention.early_tracts.size > 0)
}

spec fn Bill.doubts_a_number(self) -> Bool {
  any description in @descriptions {
    any doubt in description.doubts { doubt.kind == :unread_number }
  }
}

spec fn Bill.has_same_units_as(self, other: Bill) -> Bool {
  @preamble == other.preamble and every label: Text? {
    every unit: Id<Unit> { @has_under(label, unit) == other.has_under(label, unit) }
  }
}

spec fn Bill.labels(self) -> [Text] { @descriptions.map(description => description.district) }

spec fn Bill.has_under(self, label: Text?, unit: Id<Unit>) -> Bool {
  if label is some(district) {
    describes(@descriptions, district, unit)
  } else {
    any name in @preamble { name is :unit(naming) and naming.unit == unit }
  }
}

spec fn is_outside(mentions: [Mention], start: Int, end: Int) -> Bool {
  every mention in mentions { mention.end <= start or end <= mention.start }
}

// The label of the heading that starts at this word, if one does and has no word of a mention.
spec fn heading_at(text: [Word], mentions: [Mention], at: Size) -> Text? {
  if not is_outside(mentions, at, at + 1) { return none }
  district = try headings.district_at(text, at)
  if district.is_heading and is_outside(mentions, at, district.end) { district.label } else { none }
}

// The labels of all the headings that start before this word.
spec fn labels_before(text: [Word], mentions: [Mention], at: Size) -> [Text] {
  if at == 0 { return [] }
  earlier = labels_before(text, mentions, at - 1)
  if heading_at(text, mentions, at - 1) is some(label) { earlier + [label] } else { earlier }
}

// Whether a description has something like "Tract 99" at this word, with no word of a mention,
// or a list that starts here and has an unknown item.
spec fn is_unknown_name_at(text: [Word], mentions: [Mention], at: Size) -> Bool {
  labels_before(text, mentions, at).size > 0
    and if is_outside(mentions, at, at + 1) {
      unit_name_end(text, at) is some(end) and is_outside(mentions, at, end)
    } else {
      any mention in mentions { mention.start == at and mention.unknown_names.size > 0 }
    }
}

// Whether there's an unread number from `start` on, before the next mention, full stop or heading.
spec fn has_unread_number(text: [Word], mentions: [Mention], start: Size) -> Bool {
  any at in start..text.size {
    is_outside(mentions, start, at + 1)
      and is_unread_number(text, mentions, start, at)
      and every earlier in start..at { not is_stop(text, mentions, start, earlier) }
  }
}

spec fn is_unread_number(text: [Word], mentions: [Mention], start: Size, at: Size) -> Bool {
  text.get(at) is some(word)
    and word.key().get(0) is some('0'..='9')
    and not is_in_other_name(text, mentions, start, at)
    and not is_one_of(text, at - 1, ["section"])
    and not (is_one_of(text, at - 1, ["("]) and is_one_of(text, at + 1, [")"]))
}

spec fn is_stop(text: [Word], mentions: [Mention], start: Size, at: Size) -> Bool {
  heading_at(text, mentions, at) is not none
    or (is_one_of(text, at, ["."]) and not is_in_other_name(text, mentions, start, at))
}

// Whether this word is in a district's name or an unknown one, which starts at `start` or later.
spec fn is_in_other_name(text: [Word], mentions: [Mention], start: Size, at: Size) -> Bool {
  any first in start..at + 1 { other_name_covers(text, mentions, first, at) }
}

spec fn other_name_covers(text: [Word], mentions: [Mention], first: Size, at: Size) -> Bool {
  (headings.district_at(text, first) is some(district)
      and at < district.end
      and is_outside(mentions, first, district.end))
    or (unit_name_end(text, first) is some(end) and at < end and is_outside(mentions, first, end))
}

// A bill with an unread number in a description doesn't pass.
pub proof fn unread_number_fails(bill: Bill, text: [Word], mentions: [Mention], mention: Mention) {
  require bill.is_reading_of(text, mentions), mentions.has(mention)
  claim if labels_before(text, mentions, mention.end).size > 0
      and has_unread_number(text, mentions, mention.end) {
    bill.may_be_misread()
  }
}

// Nor does a bill that names a unit or a tract before its first heading.
pub proof fn early_name_fails(bill: Bill, text: [Word], mentions: [Mention], mention: Mention) {
  require bill.is_reading_of(text, mentions), mentions.has(mention)
  claim if is_early(text, mentions, mention) { bill.may_be_misread() }
}

proof fn no_heading_in_mention(text: [Word], mentions: [Mention], mention: Mention, at: Size) {
  require mentions.has(mention), mention.start <= at <= mention.end
  claim labels_before(text, mentions, at) == labels_before(text, mentions, mention.start)

  if at > mention.start { no_heading_in_mention(text, mentions, mention, at - 1) }
}
