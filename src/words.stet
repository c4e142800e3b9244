// Splits prose into words. The bill and the catalog's names are both read this way, so a name is
// found however it's wrapped or capitalized, and never as just a part of a word.
import unicode

// A run of letters and digits, or a single punctuation mark. `text` is spelled as in the source.
pub data Word { text: Str, line: Size }

// A word that's wrapped after a hyphen ends on the line after the one that it starts on.
pub fn Word.last_line(self) -> Size {
  if @text.has('\n') { @line + 1 } else { @line }
}

pub fn Word.unwrapped(self) -> Text { unicode.words(@text).join("") }

// `compounds` has the keys of hyphenated words, such as "miami-dade", that may be wrapped.
pub fn split(prose: Str, compounds: Set<Text> = Set()) -> List<Word> {
  var words = List<Word>(), rest = prose, line: Size = 1
  loop {
    (gap, next) = unicode.split_prefix_where(rest, is_gap)
    if next.is_empty() { return words }

    size = first_word_size(next)
    word = Word {
      text: next[..wrapped_size(next, size, compounds) else size],
      line: line + gap.count("\n"),
    }

    (rest, line) = (next[word.text.size..], word.last_line())
    words.push(word)
  }
}

// Returns the form in which words are compared, which ignores case, invisible characters, wrapping
// and a word processor's choice of hyphen or apostrophe.
pub fn Word.key(self) -> Text {
  if @text.is_ascii() and not @text.has('\n') { return @text.lower_ascii() }

  var plain = ""
  for c in @text.chars {
    if not is_gap(c) { plain.push_char(plain_form(c)) }
  }

  unicode.name_key(plain)
}

// Returns the keys of a name's words, with a space between each two.
pub fn name_key(name: Str) -> Text { split(name).map(word => word.key()).join(" ") }

// Whether there's a word at this position, and it has one of these keys.
pub fn is_one_of(text: [Word], at: Int, keys: [Text]) -> Bool {
  text.get(at) is some(word) and keys.has(word.key())
}

// Returns how many bytes the word at the start of `text` has.
fn first_word_size(text: Str) -> Size {
  var size: Size = 0, previous = ' '
  while text.decode_char(size) is some((c, width)) {
    if size == 0 and not is_in_word(c) { return width }

    size += width
    if unicode.is_default_ignorable(c) { continue }
    if not is_in_word(c) and not joins(previous, plain_form(c), text[size..]) {
      return size - width
    }

    previous = c
  }

  size
}

// If the first `head_size` bytes are a word that goes on after a hyphen and a line break, returns
// the size of it all. A hyphen there may be a dash, as in "District 1-" above a list. So it only
// joins a known compound, or a number with a suffix, as in 12-14 or 12-A.
fn wrapped_size(text: Str, head_size: Size, compounds: Set<Text>) -> Size? {
  (mark, width) = try text.decode_char(head_size)
  if plain_form(mark) != '-' { return none }

  (gap, next) = unicode.split_prefix_where(text[head_size + width..], is_gap)
  if gap.count("\n") != 1 or next.is_empty() { return none }

  tail = next[..first_word_size(next)]
  size = head_size + width + gap.size + tail.size
  is_suffix = tail[0].is_digit() or (tail.size == 1 and tail[0].is_letter())
  is_joined =
    (text[0].is_digit() and is_suffix) or compounds.has(Word { text: text[..size], line: 0 }.key())
  if is_joined { size } else { none }
}

// Whether a mark holds one word together, as in 12.01 or 12-A. If it didn't, Tract 12 would be
// found in a "Tract 12.99" that the catalog doesn't have.
fn joins(before: Char, mark: Char, rest: Str) -> Bool {
  after = rest.chars.first_where(c => not unicode.is_default_ignorable(c)) else return false
  match mark {
    '.' | ',' => before.is_digit() and after.is_digit()
    '-' => is_in_word(after)
    else => false
  }
}

fn is_in_word(c: Char) -> Bool {
  unicode.is_letter(c)
    or unicode.category(c) is :decimal_number | :other_number | :nonspacing_mark | :spacing_mark
}

fn is_gap(c: Char) -> Bool { c.is_space() or unicode.is_default_ignorable(c) }

table plain_form(c: Char) -> Char {
  '\u{2010}'..='\u{2013}'  => '-'
  '\u{2018}' or '\u{2019}' => '\''
  else                     => c
}
