// Says what the words are in a gap between two mentions. Each is part of a phrase or stands alone.
import ./headings { district_spellings }
import ./shorthand { exclusions, range_words }
import ./unit_names { unit_name_end }
import ./words { Word, is_one_of }

// A name that isn't the catalog's, up to the word `end`. A district's has its label.
pub data Phrase { kind: PhraseKind, end: Size }
pub type PhraseKind = heading(Text) | reference(Text) | unknown_name

// Returns the phrase that starts at this word, unless it runs past the gap and into a mention.
pub fn phrase_at(text: [Word], start: Size, gap_end: Size) -> Phrase? {
  phrase = if headings.district_at(text, start) is some(name) {
    Phrase {
      kind: if name.is_heading { :heading(name.label) } else { :reference(name.label) },
      end: name.end,
    }
  } else {
    Phrase { kind: :unknown_name, end: try unit_name_end(text, start) }
  }

  if phrase.end <= gap_end { phrase } else { none }
}

// What a word is if it's in no phrase.
pub type WordKind = full_stop | number | district_word | exclusion | range_word | plain

// No word is of two kinds, so the order of these tests doesn't matter.
pub fn kind_at(text: [Word], at: Size) -> WordKind {
  key = text[at].key()
  if key == "." { return :full_stop }
  if key[0].is_digit() and not numbers_a_provision(text, at) { return :number }
  if district_spellings.has(key) { return :district_word }
  if exclusions.has(key) { return :exclusion }
  if range_words.has(key) { return :range_word }
  :plain
}

// As in "Section 2" or "(2)", which can't stand for a unit.
fn numbers_a_provision(text: [Word], at: Size) -> Bool {
  is_one_of(text, at - 1, ["section"])
    or (is_one_of(text, at - 1, ["("]) and is_one_of(text, at + 1, [")"]))
}
