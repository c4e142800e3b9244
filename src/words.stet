// Splits prose into words. The bill and the catalog's names are both read this way, so a name is
// found however it's wrapped or capitalized, and never as just a part of a word.
import unicode

// A run of letters and digits, or a single punctuation mark. `text` is spelled as in the source.
pub data Word {
  text: Str,
  line: Size,
  opens_suffix: Bool = false,  // whether it's a hyphen that would join the next word to a number
  is_broken: Bool = false,     // by a hyphen at a line's end, which isn't part of its spelling
}

// The words that lead up to a census number: a kind of unit, and perhaps a sign, as in "Tract No."
// `end` is where the number would be.
pub data UnitLead { kind: UnitKind, end: Size }

pub type UnitKind =
  | tract_or_block  // or a block group, or a plural
  | voting_district
  | loose  // "Group" alone or "Voting Districts", whose number takes a suffix but makes no name

const tract_or_block_words: List<Text> = ["tract", "tracts", "block", "blocks"]
const group_words: List<Text> = ["group", "groups"]
const unit_number_signs: List<Text> = ["no", "nos", "number", "numbers", "numbered", "#"]
const max_lead_words = 4  // as in "Voting District No."

pub const district_words: List<Text> = ["district", "districts"]

const soft_hyphen = '\u{ad}'

// A word that's wrapped after a hyphen ends on a later line than the one that it starts on.
pub fn Word.last_line(self) -> Size { @line + line_breaks_in(@text) }

pub fn split(prose: Str) -> List<Word> {
  var words = List<Word>(), rest = prose, line: Size = 1
  loop {
    (gap, next) = unicode.split_prefix_where(rest, is_gap)
    if next.is_empty() { return words }

    broken_size = broken_district_size(next)
    word = Word {
      text: next[..broken_size else word_size(next, words)],
      line: line + line_breaks_in(gap),
      opens_suffix: suffix_at(next) is not none and not has_space(gap),
      is_broken: broken_size is not none,
    }

    (rest, line) = (next[word.text.size..], word.last_line())
    words.push(word)
  }
}

// Returns the word without invisible characters, wrapping, or a word processor's choice of hyphen
// or apostrophe. Use this or `key` to judge a word, and not `text`.
pub fn Word.spelling(self) -> Text {
  var plain = ""
  for c in @text.chars {
    if not is_gap(c) { plain.push_char(plain_form(c)) }
  }

  if @is_broken { plain.replace("-", "") } else { plain }
}

// Returns the form in which words are compared, which ignores case as well.
pub fn Word.key(self) -> Text {
  if @text.bytes.all(byte => byte is '!'..='~') { return @text.lower_ascii() }
  unicode.name_key(@spelling())
}

// Returns the keys of a name's words, with a space between each two.
pub fn name_key(name: Str) -> Text { key_of(split(name)) }

pub fn key_of(name: [Word]) -> Text { name.map(word => word.key()).join(" ") }

// Whether there's a word at this position, and it has one of these keys.
pub fn is_one_of(text: [Word], at: Int, keys: [Text]) -> Bool {
  text.get(at) is some(word) and keys.has(word.key())
}

// Steps over one of these signs, such as "No." or "#", if there's one here.
pub fn after_number_sign(text: [Word], at: Size, signs: [Text]) -> Size {
  if not is_one_of(text, at, signs) { return at }
  at + if is_one_of(text, at + 1, ["."]) { 2 } else { 1 }
}

// Returns the lead that starts at this word, whether or not a number follows it.
pub fn unit_lead_at(text: [Word], start: Size) -> UnitLead? {
  (kind, size) = try unit_kind_at(text, start)
  UnitLead { kind, end: after_number_sign(text, start + size, unit_number_signs) }
}

// Returns the kind of unit that starts at this word, and how many words it has.
fn unit_kind_at(text: [Word], start: Size) -> (UnitKind, Size)? {
  key = try text.get(start)?.key()
  if tract_or_block_words.has(key) {
    return (:tract_or_block, if is_one_of(text, start + 1, group_words) { 2 } else { 1 })
  }

  if key == "voting" and is_one_of(text, start + 1, district_words) {
    return (if is_one_of(text, start + 1, ["district"]) { :voting_district } else { :loose }, 2)
  }

  if group_words.has(key) { (:loose, 1) } else { none }
}

// If this word starts with a digit, returns it with all its suffixes, and where they end. A list's
// later items need this: `split` joins "12-North" after "Tracts", but not after "Tracts 11 and".
pub fn census_number_at(text: [Word], start: Size) -> (Text, Size)? {
  claim if result is some((_, end)) { start < end <= text.size }

  first = try text.get(start)
  var spelling = first.spelling(), end = start + 1
  if not spelling[0].is_digit() { return none }

  while text.get(end + 1) is some(next) and text[end].opens_suffix {
    spelling.add("-{next.spelling()}")
    end += 2
  }

  (spelling, end)
}

// If the text starts with "district" or "districts", broken at a line's end by a hyphen, returns
// how many bytes that has. No other word is mended, since its hyphen may be a real one.
fn broken_district_size(text: Str) -> Size? {
  if text[0].lower_ascii() != 'd' { return none }

  head = text[..part_size(text)]
  var rest = text[head.size..]
  if rest.decode_char(0) is some((mark, width)) and plain_form(mark) == '-' {
    rest = rest[width..]
  } else if head.chars.filter(c => c == soft_hyphen or not is_gap(c)).last() != soft_hyphen {
    return none
  }

  (gap, tail) = unicode.split_prefix_where(rest, is_gap)
  if line_breaks_in(gap) == 0 or not is_in_word(try tail.chars.first()) { return none }

  size = text.size - tail.size + part_size(tail)
  whole = Word { text: text[..size], line: 0, is_broken: true }
  if district_words.has(whole.key()) { size } else { none }
}

// Returns how many bytes the word at the start of `text` has. Only a number takes suffixes, and any
// other hyphen is a word of its own. Miami-Dade is then three words in both the bill and the
// catalog, and still matches.
fn word_size(text: Str, earlier: [Word]) -> Size {
  var size = part_size(text)
  if not text[0].is_digit() { return size }

  // A census number takes any suffix, so that "Tract 12-North" can't pass for Tract 12.
  while suffix_at(text[size..]) is some(suffix)
      and (suffix.fits_any_number() or expects_census_number(earlier)) {
    size += suffix.size
  }

  size
}

// Like `word_size`, but stops at a hyphen.
fn part_size(text: Str) -> Size {
  var size: Size = 0, previous = ' '
  while text.decode_char(size) is some((c, width)) {
    if size == 0 and not is_in_word(c) { return width }

    size += width
    if unicode.is_default_ignorable(c) { continue }
    if not is_in_word(c) and not is_inside_number(previous, c, text[size..]) { return size - width }

    previous = c
  }

  size
}

// A hyphen and the word after it, which is `tail`. `size` counts both, and any gap between them.
type Suffix { tail: Str, size: Size, line_breaks: Size }

// Returns the suffix that the text starts with. It may be wrapped after its hyphen, but not spaced.
// It's inlined because `split` asks this of every word.
inline fn suffix_at(text: Str) -> Suffix? {
  (mark, width) = try text.decode_char(0)
  if plain_form(mark) != '-' { return none }

  (gap, next) = unicode.split_prefix_where(text[width..], is_gap)
  line_breaks = line_breaks_in(gap)
  if not is_in_word(try next.chars.first()) or (line_breaks == 0 and has_space(gap)) { return none }

  tail = next[..part_size(next)]
  Suffix { tail, size: width + gap.size + tail.size, line_breaks }
}

// Whether it's a number or one letter, as in 12-14 or 12-A, with no blank line before it. Otherwise
// the hyphen may be a dash, as in "District 1-Adams County" or "District 1-" above a list.
fn Suffix.fits_any_number(self) -> Bool {
  @line_breaks <= 1 and (@tail[0].is_digit() or Word { text: @tail, line: 0 }.spelling().size == 1)
}

// Whether these words end with a unit's lead.
fn expects_census_number(earlier: [Word]) -> Bool {
  for start in reverse max(earlier.size - max_lead_words, 0)..earlier.size {
    if unit_lead_at(earlier, start)?.end == earlier.size { return true }
  }

  false
}

// Whether a mark holds one number together, as in 12.01. If it didn't, Tract 12 would be found in a
// "Tract 12.99" that the catalog doesn't have.
fn is_inside_number(before: Char, mark: Char, rest: Str) -> Bool {
  after = rest.chars.first_where(c => not unicode.is_default_ignorable(c)) else return false
  mark is '.' | ',' and before.is_digit() and after.is_digit()
}

fn is_in_word(c: Char) -> Bool {
  unicode.is_letter(plain_form(c))
    or unicode.category(c) is :decimal_number | :other_number | :nonspacing_mark | :spacing_mark
}

// Where there's a line feed, any other kind of break goes with it, as in CR LF.
fn line_breaks_in(text: Str) -> Size {
  if text.has('\n') { return text.count("\n") }
  text.chars.filter(c => c is '\r' | '\u{b}' | '\u{85}' | '\u{2028}' | '\u{2029}').size
}

fn has_space(gap: Str) -> Bool { gap.chars.any(c => c.is_space()) }

fn is_gap(c: Char) -> Bool { c.is_space() or unicode.is_default_ignorable(c) }

// Text from a PDF often has a minus sign, U+2212, for a hyphen. Unicode counts the last two
// apostrophes as letters.
table plain_form(c: Char) -> Char {
  '\u{2010}'..='\u{2013}' or '\u{2212}' or '\u{fe63}' or '\u{ff0d}' => '-'
  '\u{2018}' or '\u{2019}' or '\u{2bb}' or '\u{2bc}' => '\''
  else => c
}
