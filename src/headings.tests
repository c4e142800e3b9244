import ./words

// Lists the districts that the prose names, with a passing reference in parentheses.
fn labels_in(prose: Str) -> Text {
  text = words.split(prose)
  var found = List<Text>()
  for at in 0..text.size {
    name = district_at(text, at) else continue
    found.push(if name.is_heading { name.label } else { "({name.label})" })
  }

  found.join(" ")
}

test "a name that opens a sentence, an item or a paragraph is a heading" {
  before = each("", "Sec. 2. ", "Tract 1; ", "as follows: ", "(b) The Senate ", "Tract 1\n\nHouse ")
  expect labels_in("{before}District 4 takes in Tract 2") == "4"
}

test "the last words of one paragraph aren't titles in the next" {
  expect labels_in("PLAN FOR THE SENATE\n\nDistrict 4 takes in Tract 2") == "4"
}

test "a name with a line to itself is a heading" {
  expect labels_in("Tract 1\n{each("", "SENATE ")}DISTRICT 4\nTract 2") == "4"
  expect labels_in("Plan of the House\nDistrict 4\nTract 2") == "4"
}

test "a name that introduces a list is a heading" {
  after = each(":", " \u{2014}", " consists of", " shall be\ncomposed of", " also includes")
  expect labels_in("and the territory of District 4{after} Tract 2") == "4"
}

test "every title and every verb is known" {
  titled =
    "The State Senate Senatorial House Representative Assembly Legislative Congressional Council"
  expect labels_in("Tract 1. {titled} District 4 takes in Tract 2") == "4"

  verb = each(
    "shall consist of",
    "consists of",
    "shall comprise",
    "comprises",
    "is comprised of",
    "is hereby composed of",
    "shall be made up of",
    "shall also include",
    "includes",
    "shall contain",
    "contains",
  )
  expect labels_in("and District 4 {verb} Tract 2") == "4"
}

test "a name within a sentence is a passing reference, even at the start of a line" {
  expect labels_in("Tract 1, which borders{each(" ", "\n")}District 4, and Tract 2") == "(4)"
  expect labels_in("the part not in District 4 is Tract 2") == "(4)"
}

test "a label is a number, a capital letter or a Roman numeral" {
  expect labels_in("District No. 07. District #7. DISTRICT NUMBER 7.") == "7 7 7"
  expect labels_in("District 12a. District B. District XIV. District 00.") == "12A B XIV 0"
  expect labels_in("Each district a voter lives in. District lines. District No.") == ""
}

test "each end of the text counts as a line break" {
  expect labels_in("Tract 1\nDistrict 4") == "4"
  expect labels_in("Tract 1 District 4") == "(4)"
}
