import ./bill { Doubt }
import ./catalog_files
import ./naming { Naming }
import ./preamble { EarlyName }
import ./review

pub fn sample_catalog() -> Catalog {
  catalog_files.read_catalog("name,population\nTract 1,1\nTract 2,1\nVoting District 3,1")
}

fn naming(name: Str, line: Size) -> Naming {
  Naming { unit: sample_catalog().find(name) else panic("it's in the sample"), line }
}

// Lists each description's label and units, as in "1: Tract 1, Tract 2; 2: Tract 3".
pub fn units_by_district(prose: Str, catalog: Catalog = sample_catalog()) -> Text {
  read_bill(catalog, prose).descriptions
    .map(description => {
      names = description.namings.map(named => catalog.units.at(named.unit).name)
      "{description.district}: {names.join(", ")}"
    })
    .join("; ")
}

fn Description.quotes(self, kind: DoubtKind) -> List<Text> {
  @doubts.filter(doubt => doubt.kind == kind).map(doubt => doubt.quote.text)
}

// Shows each unread heading as its error would quote it, and then its note if that differs.
fn Description.unread_headings(self) -> List<Text> {
  @doubts.filter_map(doubt => {
    :unread_heading(title) = doubt.kind else return none
    if title == doubt.quote { return doubt.quote.text }
    "{doubt.quote.text} ({if title is some(noted) { "noted as {noted.text}" } else { "no note" }})"
  })
}

// Headings

test "each unit goes with the heading before it" {
  prose = """
    AN ACT that moves Tract 2 and Tract 9 out of District 1.
    District 1 consists of Tract
    1. District 2 consists of nothing. District 1 also includes
    Tract 2.
    """

  expect read_bill(sample_catalog(), prose) == Bill {
    preamble: [EarlyName { place: :unit(naming("Tract 2", 1).unit), line: 1 }],
    descriptions: [
      Description { district: "1", line: 2, namings: [naming("Tract 1", 2)], mention_count: 1 },
      Description { district: "2", line: 3 },
      Description {
        district: "1",
        line: 3,
        says_also: true,
        namings: [naming("Tract 2", 4)],
        mention_count: 1,
      },
    ],
  }
}

test "a unit's name isn't a heading" {
  expect read_bill(sample_catalog(), "District 1: Voting District 3: Tract 1").descriptions == [
    Description {
      district: "1",
      line: 1,
      namings: [naming("Voting District 3", 1), naming("Tract 1", 1)],
      mention_count: 2,
    },
  ]
}

test "a unit such as Water District 3 isn't a heading" {
  catalog = catalog_files.read_catalog("name,population\nWater District 3,1\nTract 1,1")
  expect units_by_district("District 1: Water District 3: Tract 1", catalog)
    == "1: Water District 3, Tract 1"
}

test "a unit's name can't supply a heading's label or an unknown name's number" {
  catalog = catalog_files.read_catalog("name,population\n2 Rivers,1")
  bill = read_bill(catalog, "District 1: Block 2 Rivers. District 2 Rivers")
  expect bill.descriptions.map(found => (found.namings.size, found.unknown_names.size)) == [(2, 0)]
}

test "a passing reference is kept, and doesn't end the description" {
  bill = read_bill(sample_catalog(), "District 1: where District 1 meets District 2, Tract 1.")
  expect bill.descriptions == [
    Description {
      district: "1",
      line: 1,
      namings: [naming("Tract 1", 1)],
      mention_count: 1,
      doubts: [
        Doubt {
          kind: :reference,
          quote: Quote { text: "2", line: 1 },
          namings_before: 0,
          mentions_before: 0,
        },
      ],
    },
  ]
}

fn says_also(after_label: Str) -> Bool {
  catalog = catalog_files.read_catalog("name,population\nTract 1,1\nAlso Lake,1")
  read_bill(catalog, "District 1{after_label} Tract 1").descriptions[0].says_also
}

test "a heading may say also before any verb" {
  lead = each("", " shall", " WILL", " is hereby", " shall be", ", as amended by Sec. 2,")
  expect says_also("{lead} {each("also", "Also")} {each("include", "takes in", "be")}")
}

test "also counts only between the label and a verb" {
  expect not says_also(
    each(
      " consists also of",
      " takes in the lake and also includes",
      ": also includes",
      " also:",
      " also",
      " Also Lake includes",
      ", also known as South, consists of",
    )
  )
}

test "any text can be read" (prose: Text) {
  expect read_bill(sample_catalog(), "District 1: {prose}").descriptions[0].district == "1"
}

// Unknown names

test "names that the catalog doesn't have are kept" {
  prose = "District 1: each tract below: Tract 1.05, Tracts 9 and 2, Tract 2 Block Group 4, block 7"
  expect read_bill(sample_catalog(), prose).descriptions[0].unknown_names.map(name => name.text)
    == ["Tract 1.05", "Tract 9", "Block Group 4", "block 7"]
}

test "every kind of unit can be unknown, however its number is introduced" {
  kind =
    each("Tract", "Tracts", "Block", "Blocks", "Block Group", "Block Groups", "Voting District")
  sign = each(" ", " No. ", " no ", " Nos. ", " Number ", " numbers ", " numbered ", " #")
  name = "{kind}{sign}9"
  quoted = if name == "Tracts 9" { "Tract 9" } else { name }  // That's a tract list.
  expect read_bill(sample_catalog(), "District 1: {name}").descriptions[0].unknown_names
    == [Quote { text: quoted, line: 1 }]
}

test "a number sign doesn't hide an unknown name" {
  bill = read_bill(sample_catalog(), "District 1: Tract 1. District 2: Tract 2 and Tract No. 1")
  expect bill.descriptions[1].unknown_names == [Quote { text: "Tract No. 1", line: 1 }]
}

test "no kind of unit is taken for another whose number lacks its suffix" {
  kind = each("Tract", "Census Tract", "Block", "Block Group", "Voting District")
  sign = each(" ", " No. ", " no ", " Nos. ", " Number ", " numbered ", " #")
  (short, suffix) = ("{kind}{sign}12", each("North", "A", "14"))
  prose = "District 1: {short}{each("-", "\u{2013}", "-\n", "-\n\n")}{suffix}"

  lacking = catalog_files.read_catalog("name,population\n{short},1")
  description = read_bill(lacking, prose).descriptions[0]
  expect description.namings.is_empty()
  expect description.unknown_names.map(name => name.text)
    == ["{short.trim_prefix("Census ")}-{suffix}"]

  having = catalog_files.read_catalog("name,population\n{short},1\n{short}-{suffix},1")
  expect units_by_district(prose, having) == "1: {short}-{suffix}"
}

test "a voting district with any label is an unknown name, and nothing else" {
  name = "Voting District {each("1", "Nos. 7", "B", "XIV")}"
  expect read_bill(sample_catalog(), "District 1: {name}{each(":", " near")}").descriptions
    == [Description { district: "1", line: 1, unknown_names: [Quote { text: name, line: 1 }] }]
}

test "a group alone makes no unknown name, and nor do voting districts" {
  bill = read_bill(sample_catalog(), "District 1: {each("Group", "Voting Districts")} 7")
  expect bill.descriptions[0].unknown_names.is_empty()
}

// Range words and unread numbers

fn ranges_and_numbers_in(prose: Str) -> List<Text> {
  catalog = catalog_files.read_catalog("name,population\nTract 1,1\nTo Lake,1\n5th Ward,1")
  read_bill(catalog, prose).descriptions
    .flat_map(description => description.doubts)
    .filter(doubt => doubt.kind is :range_word | :trailing_of | :unread_number)
    .map(doubt => doubt.quote.text)
}

test "a range word or an unread number is quoted as it's written, but on one line" {
  expect ranges_and_numbers_in("District 1: Tract 1,\n\n2-\nA and Tract 1 Th\u{ad}ru 4")
    == ["2-A", "Thru", "4"]
}

test "a range word or a number isn't doubted in a name, or with no mention before it" {
  prose = each(
    "District 1: Tract 1 To Lake, 5th Ward",
    "District 1: Tract 9 through Tract 8, 7",
    "Tract 1 to Tract 1, 2. District 1: to 2",
    "District 1: Tract 1\nDistrict 2\nto 2",
    "District 1:\n1. Tract 1.\n2. To Lake",
  )
  expect ranges_and_numbers_in(prose).is_empty()
}

test "a number isn't unread in an unknown name or a label, and their dots aren't full stops" {
  other =
    each("Tract No. 9", "Block Group 2", "Voting District No. 7", "District No. 2", "District 1")
  expect ranges_and_numbers_in("District 1: Tract 1 by {other} or 3, 4") == ["3"]
}

test "a number is unread if the word before it belongs to a unit's name" {
  kind = each("Big Tract", "Water District", "Adams Co.")
  catalog = catalog_files.read_catalog("name,population\n{kind},1")
  expect read_bill(catalog, "District 1: {kind} 3").descriptions[0].quotes(:unread_number) == ["3"]
}

test "the number of a section or a paragraph is passed over, and hides no other" {
  expect ranges_and_numbers_in("District 1: Tract 1 (2) section 3 (4 and 5)") == ["4"]
  expect ranges_and_numbers_in("District 1:\n1. Tract 1\n2. To Lake") == ["2"]
}

// Unread headings

fn unread_headings_in(prose: Str) -> List<Text> {
  bill = read_bill(sample_catalog(), "District 1: Tract 1.\n\n{prose}")
  bill.descriptions[0].unread_headings()
}

fn unread_headings_after_name(prose: Str) -> List<Text> {
  read_bill(sample_catalog(), "District 1: Tract 1 {prose}").descriptions[0].unread_headings()
}

test "a heading that can't be read is kept, since it merges two districts" {
  prose = "District 1: this district has Tract 1. The 2nd District consists of it. District Three:"
  expect read_bill(sample_catalog(), prose).descriptions[0].unread_headings()
    == ["district (no note)", "2nd District", "District Three"]
}

test "a title that isn't read as a heading is kept" {
  expect unread_headings_in("NORTH DISTRICT\nTract 2") == ["NORTH DISTRICT"]
  expect unread_headings_in("SECOND DISTRICT\n1. Tract 2") == ["SECOND DISTRICT"]
  expect unread_headings_in("Subdistrict 2A consists of Tract 2") == ["Subdistrict 2A"]
}

test "a district whose number is spelled out is kept, whatever follows it" {
  name = each(
    "SECOND DISTRICT",
    "DISTRICT TWO",
    "District Twenty Two",
    "District Twenty-Two",
    "District Number Two",
    "Twenty-First Senate District",
    "Fourteenth District",
    "22nd District",
  )
  expect unread_headings_in("{name}{each("\n\n", " takes in ", " consists of ")}Tract 2") == [name]
}

test "the words around a district make a title if they introduce a list" {
  expect unread_headings_in("North District: Tract 2") == ["North District"]
  expect unread_headings_in("District North consists of Tract 2") == ["District North"]
  expect unread_headings_in("The north district line is the edge of the district")
    == ["district (no note)", "district (no note)"]
}

test "a voting district with no label that we know may still be a heading" {
  expect unread_headings_in("Voting District Seven: Tract 2") == ["District Seven"]
  expect unread_headings_in("Voting Districts 7 and 8") == ["Voting Districts 7"]
}

test "a plain or broken district is an unread heading that's quoted by itself" {
  expect unread_headings_after_name("and voting districts 7 and 8, by the district line")
    == ["districts (no note)", "district (no note)"]
  expect unread_headings_after_name("and the North Dis-\ntrict")
    == ["District (noted as North District)"]
}

test "a district in a name or a reference is no unread heading, and a title is only one" {
  word = each("district", "dis-\ntrict")
  prose = each("near {word} 1", "near {word} 2", "voting {word} 3", "voting {word} 9")
  expect unread_headings_after_name(prose).is_empty()
  expect unread_headings_after_name("2nd district") == ["2nd district"]
}

test "a unit's name that ends with Voting doesn't hide the district after it" {
  catalog = catalog_files.read_catalog("name,population\nEarly Voting,1")
  [description] = read_bill(catalog, "District 1: Early Voting District 2").descriptions
    else panic("a voting district is no heading")
  expect description.unread_headings() == ["District (no note)"]
}

test "no title merges two districts without a note" {
  noun = each("District", "DISTRICTS", "Subdistrict", "Dist.", "Dis-\ntrict")
  title = each(
    "North {noun}",
    "2nd {noun}",
    "Second Supervisorial {noun}",
    "Adams County Council {noun}",
    "{noun} 2",
    "{noun} XC",
    "{noun} at Large",
  )
  list = each("\nTract 2", "\n1. Tract 2", "\n\nA) Tract 2", " takes in Tract 2")
  prose = "District 1: Tract 1{each("\n", ". ", " and ")}{title}{list}"
  first = read_bill(sample_catalog(), prose).descriptions[0]
  expect first.namings.size == 1
    or first.doubts.any(doubt => doubt.kind is :reference | :unread_heading(some(_)))
}

table TitleWord | text: Str {
  article       | "The"
  ordinal       | "second"
  legal_ordinal | "2d"
  chamber       | "senate"
  kind          | "supervisorial"
  voting        | "voting"
  label         | "2"
  sign          | "No."
  verb          | "takes in"
  colon         | ":"
  line_break    | "\n"
}

test "a bill that may have merged two districts doesn't pass, whatever the title" (
  before: List<TitleWord>,
  after: List<TitleWord>,
  is_plural: Bool,
  is_capital: Bool,
  cut: u8,
  is_soft: Bool,
) {
  noun = "{if is_capital { "D" } else { "d" }}istrict{if is_plural { "s" } else { "" }}"
  at = cut % noun.size
  mark = if at == 0 { "" } else if is_soft { "\u{ad}\n" } else { "-\n" }
  (lead, tail) = (before.map(word => word.text).join(" "), after.map(word => word.text).join(" "))
  var catalog = catalog_files.read_catalog("name,population\nTract 1,1\nTract 2,1")
  catalog_files.read_touches(edit catalog, "unit,neighbor\nTract 1,Tract 2")
  bill =
    read_bill(catalog, "District 1: Tract 1. {lead} {noun[..at]}{mark}{noun[at..]} {tail} Tract 2")
  expect bill.descriptions.size == 2 or review.review(catalog, bill).has_errors
}
