fn spellings(prose: Str) -> Text { split(prose).map(word => word.text).join("|") }

test "punctuation is a word of its own, unless it holds a number or a word together" {
  expect spellings("Tract 12.01, Tract 12.") == "Tract|12.01|,|Tract|12|."
  expect spellings("(a) No.3: 12-A - 1,001;") == "(|a|)|No|.|3|:|12-A|-|1,001|;"
  expect spellings("Blocks 1\u{2013}5\u{2014}all") == "Blocks|1\u{2013}5|\u{2014}|all"
  expect spellings(" \n\t") == ""
}

test "a number with a suffix is one word, even if it's wrapped after the hyphen" {
  hyphen = each("-", "-\n", "-\r\n  ", "\u{2010} \n")
  expect name_key("12{hyphen}14 12{hyphen}A{hyphen}3 end") == "12-14 12-a-3 end"
  expect split("12-\n14 12-\nA-\n3 end").map(word => word.line) == [1, 2, 4]
}

test "any word is a suffix to a census number" {
  kind = each("tract", "blocks", "block group")
  expect name_key("{kind} 12{each("-", "-\n")}North") == "{kind} 12-north"
  expect name_key("Section 12-North") == "section 12 - north"
  expect name_key("{each("District", "District No.", "No.", "Tract.")} 12-North")
    .ends_with(" - north")
}

test "the number of a group or of voting districts takes any suffix" {
  lead = "{each("group", "groups", "voting district", "voting districts")}{each("", " no .", " #")}"
  expect name_key("{lead} 12-North") == "{lead} 12-north"
}

test "a hyphenated name has the same words when it's wrapped" {
  expect name_key("Miami{each("-\n", "-\r\n  ", "\u{2010} \n")}Dade") == name_key("Miami-Dade")
}

test "a hyphen at the end of a line is a word of its own if it joins no suffix" {
  prose =
    each("1-\nTract", "IV-\nLake", "following-\n1", "12-\n\n14", "12 -\n14", "12-\n(", "12-\n")
  expect split(prose)[1].text == "-"
}

test "district is one word when a hyphen breaks it at the end of a line" {
  (word, at) = (each("district", "DISTRICTS"), each(1..8))
  mark = each("-", "\u{2010}", "\u{ad}", "\u{ad}\u{200b}", "\u{ad}-")
  text = split("{word[..at]}{mark}{each("\n", " \r\n  ")}{word[at..]} 2")
  expect text.map(found => (found.spelling(), Int(found.line))) == [(copy word, 1), ("2", 2)]
}

test "a word is only mended if it's district, and a hyphen breaks it at a line's end" {
  prose = each(
    "dis-trict",
    "dis- trict",
    "dis\ntrict",
    "d\u{ad}is\ntrict",
    "dis -\ntrict",
    "dis-\ntricting",
    "district-\n-",
    "district\u{ad}\n2",
    "dis-\n",
  )
  expect split(prose).all(word => not word.is_broken)
}

test "a later number of a list has the same suffix as the first would" {
  number = "12{each("", " ")}{each("-", "\u{2013}", "/")}{each("", " ", "\n", " \n\n")}{each("14", "North-2", "(")}"
  expect census_number_at(split("Tracts 11, {number}"), 3)?.0
    == split("Tracts {number}")[1].spelling()
}

test "each word knows its line" {
  expect split("a b\r\n\r\nc\n").map(word => word.line) == [1, 1, 3]
}

test "a name's key ignores case, spacing and typography" {
  expect name_key("  TRACT\n 12.01,Block 3") == "tract 12.01 , block 3"
  expect name_key("\u{feff}Tr\u{ad}act\u{a0}12\u{2011}A\u{200b}") == "tract 12-a"
  expect name_key("Tract 12\u{200b}.\u{200b}01") == "tract 12.01"
  expect name_key("DON\u{303}A O\u{2019}Brien") == name_key("Doña O'Brien")
  expect name_key("Doña") != name_key("Dona")
}

test "splitting loses nothing visible" (prose: Text) {
  joined = split(prose).map(word => word.text).join("")
  expect joined.chars.filter(c => not is_gap(c)) == prose.chars.filter(c => not is_gap(c))
}

// The search for names relies on this, since it puts a space between words.
test "a word's key isn't empty and has no space" (prose: Text) {
  expect split(prose).all(word => not word.key().is_empty() and not word.key().contains(" "))
}

test "no character gives a key that's empty or has a space" {
  for code in 0..=0x10ffff {
    c = Char.of(u32(code)) else continue
    expect split("{c}").all(word => not word.key().is_empty() and not word.key().contains(" "))
  }
}
