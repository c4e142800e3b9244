// Recognizes a district's name in a bill, and tells a heading ("District 4 consists of") from a
// passing reference ("Tract 9, which borders District 4").
import unicode
import ./labels { label_of }
import ./unit_names { unit_name_end }
import ./words { Word, after_number_sign, is_one_of }

// `label` is the same for every spelling of one district, and `end` is the first word after it.
pub data DistrictName { label: Text, end: Size, is_heading: Bool }

const titles: List<Text> = [
  "the", "state", "senate", "senatorial", "house", "representative", "assembly", "legislative",
  "congressional", "council",
]

// "Dis" is what's left of a broken word that can't be mended, as when a page's footer is inside it.
pub const district_spellings: List<Text> = [
  "district", "districts", "subdistrict", "subdistricts", "dist", "dis",
]

const sentence_breaks: List<Text> = [".", ";", ":", ")"]
const introducing_marks: List<Text> = [":", "-", "\u{2014}"]
const number_signs: List<Text> = ["no", "number", "#"]
const auxiliaries: List<Text> = ["shall", "is", "be", "also", "hereby"]
const modals: List<Text> = ["will", "must", "may", "should"]

const describing_verbs: List<Text> = [
  "consist", "consists", "comprise", "comprises", "comprised", "composed", "made", "include",
  "includes", "contain", "contains",
]

const cardinals: List<Text> = [
  "one", "two", "three", "four", "five", "six", "seven", "eight", "nine", "ten", "eleven", "twelve",
  "thirteen", "fourteen", "fifteen", "sixteen", "seventeen", "eighteen", "nineteen", "twenty",
  "thirty", "forty", "fifty", "sixty", "seventy", "eighty", "ninety", "hundred",
]

const ordinals: List<Text> = [
  "first", "second", "third", "fourth", "fifth", "sixth", "seventh", "eighth", "ninth", "tenth",
  "eleventh", "twelfth", "hundredth",
]

// Returns the district's name that starts at this word, if one does.
pub fn district_at(text: [Word], start: Size) -> DistrictName? {
  claim if result is some(name) { start < name.end <= text.size }

  if not is_one_of(text, start, ["district"]) or is_in_voting_district(text, start) { return none }

  at = after_number_sign(text, start + 1, number_signs)
  label = try label_of(try text.get(at))
  end = at + 1
  first = first_title(text, start)
  is_heading =
    opens_sentence(text, first) or fills_line(text, start, end) or introduces_list(text, end)

  DistrictName { label, end, is_heading }
}

// Whether this "District" is the second word of a name such as "Voting District 7". That's a census
// unit, and not one of the bill's districts.
fn is_in_voting_district(text: [Word], at: Size) -> Bool {
  at > 0 and unit_name_end(text, at - 1) is not none
}

// Whether "also" stands before the verb in the words after a heading's label, as in "shall also
// include" or ", as amended, also takes in". Any other word before "also" may be the verb itself.
pub fn says_also(rest: [Word]) -> Bool {
  var at = aside_size(rest)
  while is_one_of(rest, at, auxiliaries) or is_one_of(rest, at, modals) {
    if is_one_of(rest, at, ["also"]) {
      return rest.get(at + 1) is some(verb) and verb.key()[0].is_letter()
    }

    at += 1
  }

  false
}

// If the text starts with words between two commas, returns how many there are, with the commas.
fn aside_size(text: [Word]) -> Size {
  if not is_one_of(text, 0, [","]) { return 0 }
  if text[1..].find_where(word => word.key() == ",") is some(size) { size + 2 } else { 0 }
}

// Returns the words around this one if they may be a heading that `district_at` can't read. A
// heading that's missed merges two districts, so any "District" with a capital may be one.
pub fn heading_like_at(text: [Word], at: Size) -> [Word]? {
  if not is_one_of(text, at, district_spellings) or is_in_voting_district(text, at) { return none }
  if wordy_heading_at(text, at) is some(heading) { return heading }
  if not is_capitalized(text[at]) { return none }

  start = if is_qualified(text, at) { first_title(text, at) - 1 } else { at }
  has_label = lines_before(text, at + 1) == 0
    and (is_capitalized(text[at + 1]) or text[at + 1].text[0].is_digit())
  text[start..at + if has_label { 2 } else { 1 }]
}

// Whether a word such as "North" or "2nd" says which district this is. A number after it may then
// be no label, but the first item of a list.
pub fn is_qualified(text: [Word], at: Size) -> Bool {
  first = first_title(text, at)
  word = text.get(first - 1) else return false
  is_ordinal(word) or (is_capitalized(word) and lines_before(text, first) == 0)
}

fn is_capitalized(word: Word) -> Bool { word.text.chars.first() is some(c) and unicode.is_upper(c) }

// These look like headings even in lower case. They spell a number, as in "third district", or
// introduce a list, as in "north district:".
fn wordy_heading_at(text: [Word], at: Size) -> [Word]? {
  if not is_one_of(text, at, ["district"]) { return none }

  first = first_title(text, at)
  if text.get(first - 1) is some(word) and is_ordinal(word) {
    start = if is_number_hyphen(text, first - 2) { first - 3 } else { first - 1 }
    return text[start..at + 1]
  }

  number_at = after_number_sign(text, at + 1, number_signs)
  var end = number_at
  while is_one_of(text, end, cardinals) or is_number_hyphen(text, end) { end += 1 }
  if end > number_at { return text[at..end] }

  if introduces_list(text, at + 1) { return text[max(at - 1, 0)..at + 1] }
  if introduces_list(text, at + 2) { text[at..at + 2] } else { none }
}

// Whether this word is the hyphen in a number such as Twenty-Two or Twenty-Second.
fn is_number_hyphen(text: [Word], at: Int) -> Bool {
  is_one_of(text, at, ["-"])
    and is_one_of(text, at - 1, cardinals)
    and (is_one_of(text, at + 1, cardinals) or is_one_of(text, at + 1, ordinals))
}

// Such as 2nd or Second.
fn is_ordinal(word: Word) -> Bool {
  key = word.key()
  ordinals.has(key)
    or ["teenth", "tieth"].any(ending => key.ends_with(ending))
    or (key[0].is_digit() and ["st", "nd", "rd", "th"].any(ending => key.ends_with(ending)))
}

// Steps back over any titles, such as "The Senate", that come just before this word in its
// paragraph.
fn first_title(text: [Word], at: Size) -> Size {
  var first = at
  while lines_before(text, first) <= 1 and is_one_of(text, first - 1, titles) { first -= 1 }
  first
}

fn opens_sentence(text: [Word], first: Size) -> Bool {
  first == 0 or is_one_of(text, first - 1, sentence_breaks) or lines_before(text, first) > 1
}

// Whether the name has a line to itself, apart from titles such as "Senate".
fn fills_line(text: [Word], start: Size, end: Size) -> Bool {
  var first = start
  while lines_before(text, first) == 0 and is_one_of(text, first - 1, titles) { first -= 1 }
  lines_before(text, first) > 0 and lines_before(text, end) > 0
}

fn introduces_list(text: [Word], end: Size) -> Bool {
  var at = end
  while is_one_of(text, at, auxiliaries) { at += 1 }
  is_one_of(text, end, introducing_marks) or is_one_of(text, at, describing_verbs)
}

// Returns how many line breaks come just before a word. Each end of the text counts as one.
fn lines_before(text: [Word], at: Size) -> Int {
  if 0 < at < text.size { text[at].line - text[at - 1].last_line() } else { 1 }
}
