// Finds a bill's mentions, and works out which units each stands for.
import idmap { Id }
import ./catalog { Catalog, Tract, Unit }
import ./list_reader { TractList, block_words, tract_marks }
import ./mention { Mention, Remainder, are_in_order }
import ./name_search { Name }
import ./naming { Naming }
import ./quotes { Quote, quote }
import ./remainders
import ./selection
import ./shorthand { remainder_words }
import ./words { Word, is_one_of }

// Whether the mention is this unit's name, and names that unit alone.
spec fn is_just(mention: Mention, name: Name) -> Bool {
  mention.start == name.start
    and mention.end == name.end
    and mention.unknown_names.is_empty()
    and mention.remainder is none
    and mention.namings.size == 1
    and name.place == :unit(mention.namings[0].unit)
}

// Whether the name is a tract's or one of its blocks'.
spec fn is_of_a_tract(catalog: Catalog, name: Name) -> Bool {
  :unit(unit) = name.place else return true
  any tract in catalog.tracts.by_id.values { tract.has_unit(unit) }
}

// Whether the name is read as its own unit, or else as a tract or a part of a tract's list.
spec fn accounts_for(mention: Mention, catalog: Catalog, name: Name) -> Bool {
  is_just(mention, name)
    or (is_of_a_tract(catalog, name)
      and mention.start <= name.start < mention.end
      and (name.place is :tract(_) or mention.start < name.start or name.end < mention.end))
}

spec fn has_a_source(mention: Mention, catalog: Catalog, text: [Word], names: [Name]) -> Bool {
  if mention.remainder is some(remainder) {
    return is_one_of(text, mention.start, remainder_words) and any name in names {
      name.place == :tract(remainder.tract) and name.end == mention.end
    }
  }

  is_one_of(text, mention.start, ["tracts"]) or any name in names {
    name.start == mention.start and accounts_for(mention, catalog, name)
  }
}

// Returns the mentions from the word `start` on, which is the first after the first heading.
pub fn find(catalog: Catalog, text: [Word], names: [Name], start: Size) -> List<Mention> {
  proved require name_search.are_in_order(names, text.size) and start <= text.size
  claim are_in_order(result, text.size) and every mention in result { start <= mention.start }

  // No name is lost, and nothing else is read but a tract list and a remainder's opening words.
  claim every name in names {
    name.start < start or any mention in result { accounts_for(mention, catalog, name) }
  }

  claim every mention in result { has_a_source(mention, catalog, text, names) }
  claim remainders.are_filled(catalog, result)

  var found = List<Mention>(), at = start
  for index, name in names {
    invariant are_in_order(found, at) and start <= at <= text.size
    invariant every mention in found { start <= mention.start }
    invariant every done in names[..index] {
      done.start < start or any mention in found { accounts_for(mention, catalog, done) }
    }

    invariant every mention in found { has_a_source(mention, catalog, text, names) }
    invariant every next in names[index..] {
      next.start < start
        or next.start >= at
        or (found.last() is some(last) and accounts_for(last, catalog, next))
    }

    if name.start < at { continue }  // It's in the preamble, or is an item of the last list.

    found.append(read_tract_lists(catalog, text[..name.start], at))
    mention = read_name(catalog, text, found.last()?.end else start, name, names[index + 1..])
    at = mention.end
    found.push(mention)
  }

  found.append(read_tract_lists(catalog, text, at))
  remainders.fill(catalog, edit found)
  found
}

// Reads every tract list from this word on, where there's no name from the catalog.
fn read_tract_lists(catalog: Catalog, text: [Word], start: Size) -> List<Mention> {
  claim are_in_order(result, text.size)
  claim every mention in result {
    start <= mention.start
      and is_one_of(text, mention.start, ["tracts"])
      and mention.remainder is none
  }

  list_reader.tract_lists(text, start).map(list => read_tract_list(catalog, list))
}

fn read_tract_list(catalog: Catalog, list: TractList) -> Mention {
  claim result.start == list.start and result.end == list.end and result.remainder is none

  var mention = Mention { start: list.start, end: list.end }
  for item in list.items {
    line = item.line
    match catalog.find_place(item.name) {
      some(:unit(unit)) => mention.namings.push(Naming { unit, line })
      some(:tract(tract)) =>
        mention.namings.append(selection.namings(catalog.tracts.at(tract), line, none, []))
      none => mention.unknown_names.push(Quote { text: item.name, line })
    }
  }

  mention
}

// The previous mention ends at `free_from`, and `later` has the names that come after this one. A
// remainder names nothing yet, since that depends on the whole bill.
fn read_name(
  catalog: Catalog,
  text: [Word],
  free_from: Size,
  name: Name,
  later: [Name],
) -> Mention {
  proved require name.end <= text.size and name_search.are_in_order(later, text.size)
  proved require every next in later { name.end <= next.start }
  claim result.end <= text.size and accounts_for(result, catalog, name)
  claim if result.remainder is some(remainder) {
    free_from <= result.start
      and is_one_of(text, result.start, remainder_words)
      and name.place == :tract(remainder.tract)
      and result.end == name.end
  } else {
    result.start == name.start
  }

  claim every next in later {
    next.start >= result.end or accounts_for(result, catalog, next)
  }

  if with_block_lists(catalog, text, name, later) is some(mention) { return mention }

  match name.place {
    :unit(unit) => Mention {
      start: name.start,
      end: name.end,
      namings: [Naming { unit, line: text[name.start].line }],
    }
    :tract(tract) => whole_or_remainder(catalog, text, free_from, name, tract)
  }
}

// Reads a tract's name that has no block list and no exception.
fn whole_or_remainder(
  catalog: Catalog,
  text: [Word],
  free_from: Size,
  name: Name,
  id: Id<Tract>,
) -> Mention {
  (tract, line) = (catalog.tracts.at(id), text[name.start].line)
  if shorthand.remainder_opening(text[..name.start], free_from) is some(start) {
    remainder = Remainder { tract: id, name: Quote { text: tract.name, line } }
    return Mention { start, end: name.end, remainder }
  }

  Mention { start: name.start, end: name.end, namings: selection.namings(tract, line, none, []) }
}

// Reads a tract with a block list, an exception or both. Returns none unless they go on past the
// name, so a block's own name with no more after it is read as any unit's is.
fn with_block_lists(catalog: Catalog, text: [Word], name: Name, later: [Name]) -> Mention? {
  (id, tract_end) = try tract_at(catalog, text, name)
  tract = catalog.tracts.at(id)
  stop = later.first_where(other => not is_block_of(tract, other, text[other.start..other.end]))
  room = text[..stop?.start else text.size]
  list = list_reader.blocks_after(room, tract_end)
  list_end = list?.end else tract_end
  exception = list_reader.exception_after(room, list_end)
  end = exception?.end else list_end
  if end <= name.end { return none }

  left_out = exception?.items else []
  items = (list?.items else []) + left_out
  Mention {
    start: name.start,
    end,
    namings: selection.namings(tract, text[name.start].line, list?.items, left_out),
    lists_blocks: true,
    unknown_names: selection.unknown_names(tract, items),
    backward_ranges: selection.backward_ranges(tract, items),
    trailing_of: if is_one_of(room, end, ["of"]) { quote(text[end..end + 1]) } else { none },
  }
}

// If this is a tract's name, or a block's that reads as its tract's name and a list of just that
// block, returns the tract and where the tract's name ends.
fn tract_at(catalog: Catalog, text: [Word], name: Name) -> (Id<Tract>, Size)? {
  claim if result is some((_, end)) { end <= name.end and is_of_a_tract(catalog, name) }

  if name.place is :tract(tract) { return (tract, name.end) }

  list_start = name.end - 2
  if list_start <= name.start or not is_one_of(text, list_start, block_words) { return none }
  end = if is_one_of(text, list_start - 1, tract_marks) { list_start - 1 } else { list_start }
  tract = try catalog.tracts.find(words.key_of(text[name.start..end]))
  if is_block_of(catalog.tracts.at(tract), name, text[list_start..name.end]) {
    (tract, end)
  } else {
    none
  }
}

// Whether these words, as an item of the tract's list, would name the same unit as `name` does.
fn is_block_of(tract: Tract, name: Name, item: [Word]) -> Bool {
  claim if result { name.place is :unit(unit) and tract.has_unit(unit) }

  name.place is :unit(unit)
    and list_reader.lone_number(item) is some(number)
    and tract.blocks.get(number) == unit
}
