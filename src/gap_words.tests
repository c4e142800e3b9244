import ./words

test "no word is of two kinds" {
  (keys, kind) = each(
    (district_spellings, WordKind.district_word),
    (exclusions, WordKind.exclusion),
    (range_words, WordKind.range_word),
  )
  expect keys.all(key => kind_at(words.split(key), 0) == kind)
}

test "a phrase has to end within its gap" {
  (prose, kind) = each(("District No. 2", PhraseKind.heading("2")), ("Tract No. 2", :unknown_name))
  text = words.split(prose)
  expect phrase_at(text, 0, gap_end: 4) == Phrase { kind, end: 4 }
  expect phrase_at(text, 0, gap_end: 3) is none
}
