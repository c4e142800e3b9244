// Reads the words of a list, such as "Blocks 1000, 1002 through 1005", without the catalog. A
// caller stops a list early by cutting the text short.
import ./block_numbers { BlockNumber }
import ./shorthand { exception_words, range_words }
import ./words { Word, is_one_of }

pub data Number { value: BlockNumber, written: Text, line: Size }

// A range has a `last`.
pub data Item { first: Number, last: Number? = none }

pub fn Item.last_value(self) -> BlockNumber { @last?.value else @first.value }

// `end` is the first word after the list.
pub data BlockList { items: List<Item>, end: Size }
pub data TractList { items: List<TractItem>, start: Size, end: Size }

// `name` is "Tract" and the item as it's written.
pub data TractItem { name: Text, line: Size }

pub const block_words: List<Text> = ["block", "blocks"]
pub const tract_marks: List<Text> = [":", ","]

// Returns the list that follows a tract's name, which ends at `name_end`.
pub fn blocks_after(text: [Word], name_end: Size) -> BlockList? {
  claim if result is some(list) { name_end < list.end <= text.size }

  block_list_at(text, after_any(text, name_end, tract_marks))
}

// Returns the list of an exception that follows a tract's name or its list, which ends at `end`.
pub fn exception_after(text: [Word], end: Size) -> BlockList? {
  claim if result is some(list) { end < list.end <= text.size }

  at = after_any(text, end, [","])
  if not is_one_of(text, at, exception_words) { return none }
  block_list_at(
    text,
    if is_one_of(text, at, ["except"]) { after_any(text, at + 1, ["for"]) } else { at + 1 },
  )
}

// Returns the number if the text is only that, or "Block" and that.
pub fn lone_number(text: [Word]) -> BlockNumber? {
  at = after_any(text, 0, block_words)
  if at + 1 == text.size { block_numbers.parse(text[at].spelling()) } else { none }
}

// Returns every list such as "Tracts 11, 12.01 and 13", from this word on.
pub fn tract_lists(text: [Word], start: Size) -> List<TractList> {
  claim every j, list in result {
    start <= list.start < list.end <= text.size
      and is_one_of(text, list.start, ["tracts"])
      and every i in 0..j { result[i].end <= list.start }
  }

  var found = List<TractList>(), at = start
  while at < text.size {
    if tract_list_at(text, at) is some(list) {
      at = list.end
      found.push(list)
    } else {
      at += 1
    }
  }

  found
}

fn tract_list_at(text: [Word], start: Size) -> TractList? {
  claim if result is some(list) {
    list.start == start and start < list.end <= text.size and is_one_of(text, start, ["tracts"])
  }

  if not is_one_of(text, start, ["tracts"]) { return none }

  var list = TractList { items: [], start, end: start }, next: Size? = start + 1
  while next is some(at) and words.census_number_at(text, at) is some((written, end)) {
    list.items.push(TractItem { name: "Tract {written}", line: text[at].line })
    list.end = end
    next = after_separator(text, end)
  }

  if list.items.is_empty() { none } else { list }
}

fn block_list_at(text: [Word], start: Size) -> BlockList? {
  claim if result is some(list) { start < list.end <= text.size }

  if not is_one_of(text, start, block_words) { return none }

  (first, first_end) = try item_at(text, start)
  var list = BlockList { items: [first], end: first_end }
  while after_separator(text, list.end) is some(at) and item_at(text, at) is some((item, end)) {
    list.items.push(item)
    list.end = end
  }

  list
}

// Returns the item that starts at this word, and where it ends.
fn item_at(text: [Word], start: Size) -> (Item, Size)? {
  claim if result is some((_, end)) { start < end <= text.size }

  at = after_any(text, start, block_words)
  (written, end) = try words.census_number_at(text, at)
  (head, tail) = written.cut('-')
  first = try number_of(head, text[at].line)
  if tail is some(suffix) {
    if not block_words.has(suffix.lower_ascii()) {
      return (Item { first, last: try number_of(suffix, text[end - 1].last_line()) }, end)
    }

    // As in "Block 1002-Block 1005".
    (last, range_end) = try number_at(text, end)
    return (Item { first, last }, range_end)
  }

  if is_one_of(text, end, range_words)
      and number_at(text, after_any(text, end + 1, block_words)) is some((last, range_end)) {
    return (Item { first, last }, range_end)
  }

  (Item { first }, end)
}

fn number_at(text: [Word], at: Size) -> (Number, Size)? {
  (written, end) = try words.census_number_at(text, at)
  (try number_of(written, text[at].line), end)
}

fn number_of(written: Str, line: Size) -> Number? {
  Number { value: try block_numbers.parse(written), written, line }
}

// Steps over a comma, "and", or both in either order. Returns none if there's neither.
fn after_separator(text: [Word], at: Size) -> Size? {
  if is_one_of(text, at, [","]) { return after_any(text, at + 1, ["and"]) }
  if is_one_of(text, at, ["and"]) { after_any(text, at + 1, [","]) } else { none }
}

// Steps over a word with one of these keys, if there's one here.
fn after_any(text: [Word], at: Size, keys: [Text]) -> Size {
  if is_one_of(text, at, keys) { at + 1 } else { at }
}
