// Works out which units each name in a bill stands for, with any list that follows it.
import ./catalog { Catalog }
import ./headings
import ./list_reader
import ./mentions { Mention }
import ./selection { Naming, Quote }
import ./words { Word }

// The words from `start` up to but not including `end`, and the units that they name.
pub data Passage {
  start: Size,
  end: Size,
  namings: List<Naming> = [],
  unknown_names: List<Quote> = [],
  backward_ranges: List<Quote> = [],
} where start < end

// Whether each passage ends before the next one starts, so no word is part of two.
pub spec fn are_in_order(found: [Passage], word_count: Int) -> Bool {
  every j, later in found {
    later.end <= word_count and every i in 0..j { found[i].end <= later.start }
  }
}

pub fn find(catalog: Catalog, text: [Word], names: [Mention]) -> List<Passage> {
  proved require mentions.are_in_order(names, text.size)
  claim are_in_order(result, text.size)

  body_start = preamble_size(text, names)
  var found = List<Passage>()
  for index, name in names {
    later = names[index + 1..]
    found.push(
      if name.start < body_start { in_full(text, name) } else { read(catalog, text, name, later) }
    )
  }

  found
}

// `later` has the names that come after this one.
fn read(catalog: Catalog, text: [Word], name: Mention, later: [Mention]) -> Passage {
  :tract(id) = name.place else return in_full(text, name)
  tract = catalog.tracts.at(id)
  room = text[..later.first()?.start else text.size]
  list = list_reader.blocks_after(room, name.end)
  items = list?.items else []
  Passage {
    start: name.start,
    end: list?.end else name.end,
    namings: selection.namings(tract, text[name.start].line, list?.items),
    unknown_names: selection.unknown_names(tract, items),
    backward_ranges: selection.backward_ranges(tract, items),
  }
}

// Only a unit's own name names anything here.
fn in_full(text: [Word], name: Mention) -> Passage {
  namings: List<Naming> = match name.place {
    :unit(unit) => [Naming { unit, line: text[name.start].line }]
    :tract(_) => []
  }

  Passage { start: name.start, end: name.end, namings }
}

// Returns how many words come before the first heading.
fn preamble_size(text: [Word], names: [Mention]) -> Size {
  var start: Size = 0
  for name in names {
    if first_heading(text, start, name.start) is some(at) { return at }
    start = name.end
  }

  first_heading(text, start, text.size) else text.size
}

fn first_heading(text: [Word], start: Size, end: Size) -> Size? {
  for at in start..end {
    if headings.district_at(text, at) is some(name) and name.is_heading and name.end <= end {
      return at
    }
  }

  none
}
