// When a bill's wording fails it. findings.stet works this out separately, and is proved to agree.
part of bill

pub spec fn Bill.has_only_known_names(self) -> Bool { has_no_unknown_name(@descriptions) }

pub spec fn has_no_unknown_name(descriptions: [Description]) -> Bool {
  every description in descriptions { description.unknown_names.is_empty() }
}

pub spec fn Bill.may_be_misread(self) -> Bool {
  @preamble.size > 0 or any at in 0..@descriptions.size { @may_be_misread_at(at) }
}

pub spec fn Bill.may_be_misread_at(self, at: Int) -> Bool {
  description = @descriptions.get(at) else return false
  description.has_shorthand()
    or description.may_hide_a_heading(@descriptions)
    or description.repeats_a_heading(@descriptions[..at])
}

spec fn Description.has_shorthand(self) -> Bool {
  any doubt in @doubts {
    doubt.kind is :range_word | :trailing_of | :unread_number | :part_of
      or doubt.kind is :backward_range | :empty_remainder
      or (doubt.kind == :exclusion and doubt.mentions_before < @mention_count)
  }
}

spec fn Description.may_hide_a_heading(self, all: [Description]) -> Bool {
  any doubt in @doubts {
    @names_a_unit_after(doubt)
      and (doubt.kind is :unread_heading(_)
        or (doubt.kind == :reference and every other in all { other.district != doubt.quote.text }))
  }
}

// Whether it gives more units to a district that has some, without saying "also".
spec fn Description.repeats_a_heading(self, earlier: [Description]) -> Bool {
  @namings.size > 0 and not @says_also and has_units(earlier, @district)
}

pub spec fn has_units(descriptions: [Description], label: Text) -> Bool {
  any description in descriptions {
    description.district == label and description.namings.size > 0
  }
}

spec fn Description.names_a_unit_after(self, doubt: Doubt) -> Bool {
  doubt.namings_before < @namings.size
}
