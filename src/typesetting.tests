// A bill reads the same however its dashes, line breaks and invisible characters are typed.
import ./bill_reader { read_bill, sample_catalog, units_by_district }
import ./catalog_files
import ./quotes { Quote }

table Wording | text: Str {
  section     | "Section 2"
  county      | "Adams County"
  numbered    | "District 2"
  lettered    | "District 12-A"
  roman       | "District IV"
  tract       | "Tract 1, in part"
  unknown     | "Tract 9, in part"
  precinct    | "Voting District 3, in part"
  park        | "Elm Park"
  compound    | "Miami-Dade"
}

table Dash | text: Str {
  hyphen   | "-"
  en       | "\u{2013}"
  em       | "\u{2014}"
}

table Invisible | text: Str {
  zero_width    | "\u{200b}"
  soft_hyphen   | "\u{ad}"
  left_to_right | "\u{200e}"
  byte_order    | "\u{feff}"
}

const typeset_bill = """
  District IV: Tract 1.01, Precinct 1-A and Precinct 1-
  B. District B-O'Brien County. North District
  takes in Tract 1-9, near District 07.
  """

fn expect_same_reading(retyped: Str) {
  catalog = catalog_files.read_catalog(
    "name,population\nTract 1,1\nTract 1.01,1\nPrecinct 1,1\nPrecinct 1-A,1\nO'Brien County,1"
  )
  expect read_bill(catalog, retyped) == read_bill(catalog, typeset_bill)
}

test "a name is found when it's wrapped after a hyphen, and a shorter one isn't found in it" {
  catalog = catalog_files.read_catalog("name,population\nTract 1,1\nTract 1-A,1\nMiami-Dade,1")
  prose = "District 1-\nTract 1-\nA, Tract 1-\n4 and Miami-\nDade\nDistrict 2, as it was"
  [description] = read_bill(catalog, prose).descriptions else panic("District 2 opens no paragraph")
  expect description.district == "1"
  expect description.namings.map(named => (catalog.units.at(named.unit).name, named.line))
    == [("Tract 1-A", 2), ("Miami-Dade", 4)]
  expect description.unknown_names == [Quote { text: "Tract 1-4", line: 3 }]
}

test "a tract's number may be wrapped over a blank line" {
  catalog = catalog_files.read_catalog("name,population\nTract 12,1\nTract 12-14,1")
  expect units_by_district("District 1: Tract 12-\n\n14", catalog) == "1: Tract 12-14"
}

test "a dash with no spaces around it hides no name and no heading" {
  second = each(
    "District 2: in Adams County\u{2013}Tract 2",
    "Section 2\u{2013}District 2 consists of Tract 2",
    "District 2\u{2013}Adams County: Tract 2",
    "District 2-Tract 2",
  )
  expect units_by_district("District 1: Tract 1. {second}") == "1: Tract 1; 2: Tract 2"
}

test "a dash between phrases reads the same with spaces as without" (
  phrases: List<Wording>,
  dash: Dash,
) {
  catalog = catalog_files.read_catalog(
    "name,population\nTract 1,1\nVoting District 3,1\nElm Park,1\nMiami-Dade,1"
  )
  texts = phrases.map(phrase => phrase.text)
  expect read_bill(catalog, "District 1: {texts.join(dash.text)}")
    == read_bill(catalog, "District 1: {texts.join(" {dash.text} ")}")
}

test "a minus sign is a hyphen, and an invisible mark doesn't spoil a label" {
  catalog = catalog_files.read_catalog("name,population\nTract 12,1\nTract 12-14,1")
  expect units_by_district("District 1: Tract 12\u{2212}14", catalog) == "1: Tract 12-14"
  expect units_by_district("District I: Tract 1. District II\u{200b}: Tract 2")
    == "I: Tract 1; II: Tract 2"
}

test "the style of a hyphen or an apostrophe changes nothing" {
  hyphen = each("\u{2010}", "\u{2011}", "\u{2012}", "\u{2013}", "\u{2212}", "\u{fe63}", "\u{ff0d}")
  apostrophe = each("\u{2018}", "\u{2019}", "\u{2bb}", "\u{2bc}")
  expect_same_reading(typeset_bill.replace("-", hyphen).replace("'", apostrophe))
}

test "an invisible character changes nothing, wherever it is" {
  at = each(0..typeset_bill.size + 1)
  expect_same_reading("{typeset_bill[..at]}{each(Invisible.all).text}{typeset_bill[at..]}")
}

test "a line may end with a carriage return alone" {
  expect units_by_district("District 1\rTract 1\rDistrict 2\rTract 2") == "1: Tract 1; 2: Tract 2"
}

test "the style of a line break changes nothing" {
  catalog = sample_catalog()
  prose = "District 1\nTract\n1 by\nDistrict 3, Tract 1-\n\nA\n\nDistrict 2 takes in Tract 2-\n4\nDistrict 4\n"
  ending = each("\r", "\r\n", "\r\r\n", "\n\u{c}", "\u{b}", "\u{85}", "\u{2028}", "\u{2029}")
  expect read_bill(catalog, prose.replace("\n", ending)) == read_bill(catalog, prose)
}
