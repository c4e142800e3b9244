// Recognizes words that add or take away units without listing them, so that a description means
// something other than the names in it.
import ./words { Word, is_one_of }

const exclusions: List<Text> = ["except", "excepting", "excluding", "not"]
pub const range_words: List<Text> = ["through", "thru", "to"]
const part_words: List<Text> = ["part", "parts", "portion", "portions"]

pub fn is_exclusion(text: [Word], at: Size) -> Bool { is_one_of(text, at, exclusions) }

// Whether this word makes a range of the name that ends at `name_end`, as in "Tract 1 through".
pub fn starts_range(text: [Word], name_end: Size, at: Size) -> Bool {
  at == name_end and is_one_of(text, at, range_words)
}

// Whether this word is a number that may stand for a unit. Those in "(2)" and "Section 2" don't.
pub fn is_bare_number(text: [Word], at: Size) -> Bool {
  text[at].key()[0].is_digit()
    and not is_one_of(text, at - 1, ["section"])
    and not (is_one_of(text, at - 1, ["("]) and is_one_of(text, at + 1, [")"]))
}

// If the text ends with words such as "part of" or "portions of the", returns where they start. The
// words before `free_from` are already part of something else.
pub fn part_opening(text: [Word], free_from: Size) -> Size? {
  var end: Int = text.size
  if is_one_of(text, end - 1, ["census"]) { end -= 1 }
  if is_one_of(text, end - 1, ["the"]) { end -= 1 }

  start = end - 2
  if start < free_from or not is_one_of(text, start, part_words) { return none }
  if is_one_of(text, start + 1, ["of"]) { start } else { none }
}
