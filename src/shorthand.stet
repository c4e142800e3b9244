// Recognizes words that add or take away units without listing them, so that a description means
// something other than the names in it.
import ./words { Word, is_one_of }

// A block list after one of these is an exception. "Not" takes units away too, but starts none.
pub const exception_words: List<Text> = ["except", "excepting", "excluding"]
pub const exclusions: List<Text> = exception_words + ["not"]

pub const range_words: List<Text> = ["through", "thru", "to"]
const part_words: List<Text> = ["part", "parts", "portion", "portions"]
pub const remainder_words: List<Text> = ["remainder", "balance", "rest"]

// If the text ends with words such as "part of" or "portions of the", returns where they start.
pub fn part_opening(text: [Word], free_from: Size) -> Size? {
  opening(text, free_from, part_words, fillers: ["the", "census"])
}

// Likewise for "rest of" or "remainder of Census". This allows no "the" after "of".
pub fn remainder_opening(text: [Word], free_from: Size) -> Size? {
  opening(text, free_from, remainder_words, fillers: ["census"])
}

// If the text ends with one of the nouns, "of" and any of the fillers in their order, returns where
// the noun is. The words before `free_from` are already part of something else.
fn opening(text: [Word], free_from: Size, nouns: [Text], fillers: [Text]) -> Size? {
  claim if result is some(start) {
    free_from <= start < text.size and is_one_of(text, start, nouns)
  }

  var end: Int = text.size
  for filler in reverse fillers {
    if text.get(end - 1) is some(word) and word.key() == filler { end -= 1 }
  }

  start = end - 2
  if start < free_from or not is_one_of(text, start, nouns) { return none }
  if is_one_of(text, start + 1, ["of"]) { start } else { none }
}
