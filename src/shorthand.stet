// Recognizes words that add or take away units without listing them, so that a description means
// something other than the names in it.
import ./words { Word, is_one_of }

const exclusions: List<Text> = ["except", "excepting", "excluding", "not"]
pub const range_words: List<Text> = ["through", "thru", "to"]
const list_links: List<Text> = [",", "and", ", and", "and ,"]

pub fn is_exclusion(text: [Word], at: Size) -> Bool { is_one_of(text, at, exclusions) }

// Whether this word makes a range or a list of the name that ends at `name_end`, as in
// "Tract 1 through" or "Tract 1, 2".
pub fn extends_name(text: [Word], name_end: Size, at: Size) -> Bool {
  between = text[name_end..at]
  if between.is_empty() { return is_one_of(text, at, range_words) }

  between.size <= 2
    and text[at].key()[0].is_digit()
    and list_links.has(between.map(word => word.key()).join(" "))
}
