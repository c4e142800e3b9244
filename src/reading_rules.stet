// What it means to read a bill correctly, given its words and the passages among them that name
// units, which are called `names` here.
part of bill

// Whether the bill has a description for each heading, each name is under the heading before it,
// and no unknown name, unread number or name before the first heading was passed over.
spec fn Bill.is_reading_of(self, text: [Word], names: [Passage]) -> Bool {
  @has_read_up_to(text, names, text.size)
    and @has_placed(text, names, names.size)
    and @has_caught_numbers(text, names, names.size)
    and @has_caught_early_names(text, names, names.size)
}

spec fn Bill.has_read_up_to(self, text: [Word], names: [Passage], end: Size) -> Bool {
  @labels() == labels_before(text, names, end)
    and @has_only_known_names() == every at in 0..end { not is_unknown_name_at(text, names, at) }
}

// Whether the bill has just the first `count` names, each under the latest label before it. The
// preamble's label is none.
spec fn Bill.has_placed(self, text: [Word], names: [Passage], count: Size) -> Bool {
  every label: Text? {
    every unit: Id<Unit> {
      @has_under(label, unit) == any name in names.first_items(count) {
        lists(name.namings, unit) and labels_before(text, names, name.start).last() == label
      }
    }
  }
}

// Whether the bill has shorthand if one of the first `count` names is in a description, and has an
// unread number after it.
spec fn Bill.has_caught_numbers(self, text: [Word], names: [Passage], count: Size) -> Bool {
  @has_range_or_list() or every name in names.first_items(count) {
    labels_before(text, names, name.end).size == 0 or not has_unread_number(text, names, name.end)
  }
}

// Whether the preamble has a name just if one of the first `count` names is an early one.
spec fn Bill.has_caught_early_names(self, text: [Word], names: [Passage], count: Size) -> Bool {
  (@preamble.size > 0) == any name in names.first_items(count) { is_early(text, names, name) }
}

// Whether the passage names a unit or a tract, and has no heading before it.
spec fn is_early(text: [Word], names: [Passage], name: Passage) -> Bool {
  labels_before(text, names, name.start).size == 0
    and (name.namings.size > 0 or name.early_tracts.size > 0)
}

spec fn Bill.has_range_or_list(self) -> Bool {
  any description in @descriptions {
    any doubt in description.doubts { doubt.kind == :range_or_list }
  }
}

spec fn Bill.has_same_names_as(self, other: Bill) -> Bool {
  @preamble == other.preamble and every label: Text? {
    every unit: Id<Unit> { @has_under(label, unit) == other.has_under(label, unit) }
  }
}

spec fn Bill.labels(self) -> [Text] { @descriptions.map(description => description.district) }

spec fn Bill.has_under(self, label: Text?, unit: Id<Unit>) -> Bool {
  if label is some(district) {
    describes(@descriptions, district, unit)
  } else {
    any name in @preamble { name is :unit(naming) and naming.unit == unit }
  }
}

spec fn is_outside(names: [Passage], start: Int, end: Int) -> Bool {
  every name in names { name.end <= start or end <= name.start }
}

// The label of the heading that starts at this word, if one does and has no word of a unit's name.
spec fn heading_at(text: [Word], names: [Passage], at: Size) -> Text? {
  if not is_outside(names, at, at + 1) { return none }
  district = try headings.district_at(text, at)
  if district.is_heading and is_outside(names, at, district.end) { district.label } else { none }
}

// The labels of all the headings that start before this word.
spec fn labels_before(text: [Word], names: [Passage], at: Size) -> [Text] {
  if at == 0 { return [] }
  earlier = labels_before(text, names, at - 1)
  if heading_at(text, names, at - 1) is some(label) { earlier + [label] } else { earlier }
}

// Whether a description has something like "Tract 99" at this word, with no word of a unit's name,
// or a list that starts here and has an unknown item.
spec fn is_unknown_name_at(text: [Word], names: [Passage], at: Size) -> Bool {
  labels_before(text, names, at).size > 0
    and if is_outside(names, at, at + 1) {
      unit_like_end(text, at) is some(end) and is_outside(names, at, end)
    } else {
      any name in names { name.start == at and name.unknown_names.size > 0 }
    }
}

// Whether there's an unread number from `start` on, before the next name, full stop or heading.
spec fn has_unread_number(text: [Word], names: [Passage], start: Size) -> Bool {
  any at in start..text.size {
    is_outside(names, start, at + 1)
      and is_unread_number(text, names, start, at)
      and every earlier in start..at { not is_stop(text, names, start, earlier) }
  }
}

spec fn is_unread_number(text: [Word], names: [Passage], start: Size, at: Size) -> Bool {
  text.get(at) is some(word)
    and word.key().get(0) is some('0'..='9')
    and not is_in_other_name(text, names, start, at)
    and not is_one_of(text, at - 1, ["section"])
    and not (is_one_of(text, at - 1, ["("]) and is_one_of(text, at + 1, [")"]))
}

spec fn is_stop(text: [Word], names: [Passage], start: Size, at: Size) -> Bool {
  heading_at(text, names, at) is not none
    or (is_one_of(text, at, ["."]) and not is_in_other_name(text, names, start, at))
}

// Whether this word is in a district's name or an unknown one, which starts at `start` or later.
spec fn is_in_other_name(text: [Word], names: [Passage], start: Size, at: Size) -> Bool {
  any first in start..at + 1 { other_name_covers(text, names, first, at) }
}

spec fn other_name_covers(text: [Word], names: [Passage], first: Size, at: Size) -> Bool {
  (headings.district_at(text, first) is some(district)
      and at < district.end
      and is_outside(names, first, district.end))
    or (unit_like_end(text, first) is some(end) and at < end and is_outside(names, first, end))
}

// A bill with an unread number in a description doesn't pass.
pub proof fn unread_number_fails(bill: Bill, text: [Word], names: [Passage], name: Passage) {
  require bill.is_reading_of(text, names), names.has(name)
  claim if labels_before(text, names, name.end).size > 0
      and has_unread_number(text, names, name.end) {
    bill.may_be_misread()
  }
}

// Nor does a bill that names a unit or a tract before its first heading.
pub proof fn early_name_fails(bill: Bill, text: [Word], names: [Passage], name: Passage) {
  require bill.is_reading_of(text, names), names.has(name)
  claim if is_early(text, names, name) { bill.may_be_misread() }
}

proof fn no_heading_in_name(text: [Word], names: [Passage], name: Passage, at: Size) {
  require names.has(name), name.start <= at <= name.end
  claim labels_before(text, names, at) == labels_before(text, names, name.start)

  if at > name.start { no_heading_in_name(text, names, name, at - 1) }
}
