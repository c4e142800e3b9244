// The names and words that the model's bills are written in.

// These names overlap. One of them looks like a heading, and one like shorthand. Those that have a
// number are the blocks of Tract 7.
pub table Place | spelling: Str                       | number: Int? {
  tract         | "Tract 12"                          | none
  split         | "Tract 12.01"                       | none
  hyphenated    | "Tract 12-14"                       | none
  short         | "Tract 1"                           | none
  block         | "Tract 12, Block 3"                 | none
  reversed      | "Block 3 of Tract 1"                | none
  precinct      | "Voting District 1"                 | none
  ward          | "5th Ward Not Platted"              | none
  last_block    | "Tract 7 Block 1003"                | 1003
  first_block   | "Tract 7, Block 999"                | 999
  long_block    | "Block 1000, Tract 7, Adams County" | 1000
  other_block   | "Elm Park"                          | 1002
}

// In the order of their numbers.
pub const blocks: List<Place> = [:first_block, :long_block, :other_block, :last_block]

pub fn Place.starts_a_list(self) -> Bool { self is :first_block | :last_block }

pub table Label | spelling: Str | shown: Str {
  number        | "1"           | "1"
  padded        | "01"          | "1"
  roman         | "IV"          | "IV"
  lettered      | "12a"         | "12A"
}

// What a typesetter puts in a word that it breaks.
pub table Break | text: Str {
  hyphen        | "-\n"
  soft          | "\u{ad}\n"
  typeset       | "\u{2010} \r\n  "
  page_break    | "\u{ad}\n\n\u{c}"
}

// Where a word is broken, if it is.
pub type Wrap = (Break, u8)?

pub fn wrapped(word: Str, wrap: Wrap) -> Text {
  (mark, position) = wrap else return word
  at = 1 + position % (word.size - 1)
  "{word[..at]}{mark.text}{word[at..]}"
}

// Prose that has no label, and isn't known as a title.
pub table Title | before: Str                | word: Str {
  ordinal       | "the second supervisorial" | "district"
  plural        | "the second and third"     | "districts"
  plain         | "each"                     | "district"
}

// Each way to write a heading. None relies on how the text before it ends. `adds` is whether it
// announces an addition to a district.
pub table Form | before: Str         | word: Str      | after: Str                  | adds: Bool {
  sentence     | ". Sec. 2. "        | "District"     | " takes in "                | false
  item         | "; (b) The Senate " | "District No." | " takes in "                | false
  paragraph    | "\n\nHouse "        | "district"     | " takes in "                | false
  own_line     | "\nSENATE "         | "DISTRICT"     | "\n"                        | false
  colon        | " and then "        | "District #"   | ": "                        | false
  dash         | " and then "        | "District"     | "\u{2014}"                  | false
  verb         | " and the land of " | "District"     | " shall be\ncomposed of "   | false
  also         | " and "             | "District"     | " shall also include "      | true
  also_takes   | ". "                | "District No." | " ALSO\ntakes in "          | true
  also_early   | " and also "        | "District"     | " includes "                | false
  also_late    | ". "                | "District"     | " takes in, and also has, " | false
}

pub table Stranger | spelling: Str {
  suffixed         | "Tract 12.02"
  lettered         | "Tract 12-A"
  longer           | "Tract 123"
  plural           | "Blocks 3"
  group            | "Block Group 4"
  signed           | "Tract No. 12-North"
  precinct         | "Voting District 1-East"
}

// What stands between a name and a word that follows it.
pub table Link | text: Str | makes_list: Bool {
  nothing      | ""        | false
  comma        | ","       | true
  conjunction  | "and"     | true
  both         | ", AND"   | true
  swapped      | "and,"    | true
  two_commas   | ", ,"     | false
  alternative  | "or"      | false
  more_words   | ", and a" | false
}

pub table Follower | spelling: Str | makes_range: Bool | is_number: Bool {
  through          | "through"     | true              | false
  thru             | "Thru"        | true              | false
  to               | "TO"          | true              | false
  number           | "2"           | false             | true
  suffixed         | "14.01a"      | false             | true
  other            | "toward"      | false             | false
}

// The words around a number that belongs to no name and no list.
pub table Stray | before: Str  | after: Str | counts: Bool {
  semicolon     | ";"          | ""         | true
  ampersand     | "&"          | ""         | true
  dash          | "-"          | ""         | true
  misspelled    | "Block(s)"   | ""         | true
  aside         | "("          | "acres )"  | true
  sections      | "Section of" | ""         | true
  paragraph     | "("          | ")"        | false
  section       | "SECTION"    | ""         | false
}

// Words before a mention that may ask for only some of it.
pub table Share | word: Str  | link: Str    | is_partial: Bool {
  part          | "part"     | "of"         | true
  parts         | "Parts"    | "OF the"     | true
  portion       | "PORTION"  | "of Census"  | true
  portions      | "portions" | "of"         | true
  whole         | "all"      | "of the"     | false
  unlinked      | "part"     | "water, and" | false
  longer        | "rampart"  | "of"         | false
}

pub table Exclusion | spelling: Str {
  plain             | "except"
  participle        | "Excepting"
  shouted           | "EXCLUDING"
  negation          | "not"
}

pub table Voting | spelling: Str {
  plain          | "Voting"
  lower          | "voting"
  shouted        | "VOTING"
}

pub table Separator | text: Str {
  comma             | ","
  conjunction       | "and"
  both              | ", AND"
}

pub table Numeral | spelling: Str | value: Int {
  first           | "999"         | 999
  second          | "1000"        | 1000
  padded          | "01000"       | 1000
  gap             | "1001"        | 1001
  third           | "1002"        | 1002
  last            | "1003"        | 1003
}

pub fn Numeral.is_known(self) -> Bool { blocks.any(block => block.number == @value) }

pub table BlockWord | text: Str {
  singular          | "Block"
  plural            | "BLOCKS"
}

pub table Joint | text: Str {
  through       | "through"
  thru          | "Thru"
  to            | "to"
  hyphen        | "-"
}

pub table Mark | text: Str {
  nothing      | ""
  colon        | ":"
  comma        | ","
}

pub table Excepting | text: Str {
  plain             | "except"
  with_for          | ", Except for"
  participle        | ", excepting"
  shouted           | "EXCLUDING"
}

// What follows a tract or a list, so that the next item isn't read as more of it.
pub table Closing | word: Str {
  plain           | "only"
  of              | "of"
  range           | "through"
}

// What comes before a tract's name.
pub table Lead | text: Str           | asks_for_rest: Bool {
  nothing      | ""                  | false
  remainder    | "the remainder of"  | true
  balance      | "BALANCE OF Census" | true
  rest         | "Rest of"           | true
  census       | "all of Census"     | false
  said         | "the rest of said"  | false
}

pub table ListedTract | spelling: Str {
  unit                | "12"
  split               | "12.01"
  hyphenated          | "12-14"
  divided             | "7"
  unknown             | "99"
  suffixed            | "12-North"
}

pub fn ListedTract.places(self) -> List<Place> {
  if self == :divided { return blocks }
  Place.all.filter(place => place.spelling == "Tract {@spelling}")
}

pub table Gap | text: Str {
  space       | " "
  wide        | "\u{a0}\t"
  line        | "\n"
  indented    | "\r\n  "
}

pub table Hyphen | text: Str {
  plain          | "-"
  wrapped        | "-\n"
  double_spaced  | "-\r\n\r\n  "
  page_break     | "-\n\n\n\u{c}"
}

// How the text just before a heading ends. Most of these end with what could be a heading's title.
pub table Ending | text: Str {
  plain          | "no other land"
  state          | "no other land in this State"
  chamber        | "no other land for the Senate"
  wrapped        | "no other land for the\nHouse"
}
