// Reads the text before a bill's first heading. A name there counts for no district and is an
// error, since it may belong to a district whose title wasn't read.
import ./catalog { Catalog, Place }
import ./headings
import ./list_reader
import ./name_search { Name }
import ./words { Word, is_one_of }

// A name from the catalog, or an item of a tract list that the catalog has.
pub data EarlyName { place: Place, line: Size }

// The first heading is from `end` up to `heading_end`. With none, both are the end of the text.
pub data Preamble { names: List<EarlyName>, end: Size, heading_end: Size }

// Whether a heading starts at this word, and has no word of a name.
spec fn is_heading(text: [Word], names: [Name], at: Size) -> Bool {
  headings.district_at(text, at) is some(district)
    and district.is_heading
    and every name in names { name.end <= at or district.end <= name.start }
}

spec fn is_heading_within(text: [Word], at: Size, end: Size) -> Bool {
  headings.district_at(text, at) is some(district) and district.is_heading and district.end <= end
}

spec fn is_first_heading(text: [Word], names: [Name], start: Size, end: Size) -> Bool {
  (every at in 0..start { not is_heading(text, names, at) })
    and if start < text.size {
      is_heading(text, names, start) and headings.district_at(text, start)?.end == end
    } else {
      start == text.size and end == text.size
    }
}

// Whether every name that starts in this text was found, and nothing else unless it has "Tracts".
spec fn has_just_the_names(found: [EarlyName], text: [Word], names: [Name]) -> Bool {
  (every name in names {
    name.start >= text.size or any early in found { early.place == name.place }
  })
    and every early in found {
      (any name in names { name.start < text.size and name.place == early.place })
        or any at in 0..text.size { is_one_of(text, at, ["tracts"]) }
    }
}

pub spec fn Preamble.is_reading_of(self, text: [Word], names: [Name]) -> Bool {
  is_first_heading(text, names, @end, @heading_end)
    and has_just_the_names(@names, text[..@end], names)
}

pub fn read(catalog: Catalog, text: [Word], names: [Name]) -> Preamble {
  proved require name_search.are_in_order(names, text.size)
  claim result.is_reading_of(text, names)

  (end, heading_end) = first_heading(text, names)

  // The text is cut there, so that a list can't take "District" for a suffix.
  Preamble { names: early_names(catalog, text[..end], names), end, heading_end }
}

fn first_heading(text: [Word], names: [Name]) -> (Size, Size) {
  proved require name_search.are_in_order(names, text.size)
  claim is_first_heading(text, names, result.0, result.1)

  var start: Size = 0
  for index, name in names {
    invariant start == if index == 0 { 0 } else { names[index - 1].end }
    invariant every at in 0..start { not is_heading(text, names, at) }

    if heading_between(text, start, name.start) is some(heading) { return heading }
    start = name.end
  }

  heading_between(text, start, text.size) else (text.size, text.size)
}

fn heading_between(text: [Word], start: Size, end: Size) -> (Size, Size)? {
  claim every at in start..(result?.0 else end) { not is_heading_within(text, at, end) }
  claim if result is some((at, heading_end)) {
    start <= at < end
      and is_heading_within(text, at, end)
      and headings.district_at(text, at)?.end == heading_end
  }

  for at in start..end {
    if headings.district_at(text, at) is some(district)
        and district.is_heading
        and district.end <= end {
      return (at, district.end)
    }
  }

  none
}

fn early_names(catalog: Catalog, text: [Word], names: [Name]) -> List<EarlyName> {
  claim has_just_the_names(result, text, names)

  var found = List<EarlyName>(), at: Size = 0
  for index, name in names {
    invariant has_just_the_names(found, text, names[..index])

    if name.start >= text.size { continue }
    found.append(listed_names(catalog, text[..name.start], at))
    found.push(EarlyName { place: name.place, line: text[name.start].line })
    at = name.end
  }

  found + listed_names(catalog, text, at)
}

fn listed_names(catalog: Catalog, text: [Word], start: Size) -> List<EarlyName> {
  claim result.is_empty() or any at in 0..text.size { is_one_of(text, at, ["tracts"]) }

  list_reader.tract_lists(text, start).flat_map(list => list.items.filter_map(item => {
    EarlyName { place: try catalog.find_place(item.name), line: item.line }
  }))
}
