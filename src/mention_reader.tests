import ./bill { Bill }
import ./bill_reader
import ./catalog_files

// The rows are out of order, and the blocks' own names have several forms.
pub const sample_catalog = """
  name,population,tract_name,block_number
  Tract 12 Block 1004,1,Tract 12,1004
  Tract 12 Block 999,1,Tract 12,999
  "Tract 12, Block 1000",1,Tract 12,1000
  "Block 1001, Tract 12, Adams County",1,Tract 12,1001
  Block 1003,1,Tract 12,1003
  Tract 12.01 Block 7,1,Tract 12.01,7
  Tract 13,1,,
  Tract 12 Annex,1,,
  5th Ward,1,,
  Of Lake,1,,
  Pilgrims Rest,1,,
  Balance of Tract 12.01,1,,
  Tract 12 Block 5,1,,
  """

// All of Tract 12's blocks, as `shown` gives them.
pub const whole = "999, 1000, 1001, 1003, 1004"

pub fn bill_of(prose: Str) -> Bill {
  bill_reader.read_bill(catalog_files.read_catalog(sample_catalog), prose)
}

// Shows a block of Tract 12 by its number, and any other unit by its name.
fn shown(naming: Naming) -> Text {
  catalog = catalog_files.read_catalog(sample_catalog)
  block = catalog.tracts.by_id.values[0].blocks.pairs().first_where(((_, id)) => id == naming.unit)
  if block is some((number, _)) { number.1 } else { catalog.units.at(naming.unit).name }
}

// Lists the units that a description names, then its unknown names, and then its doubtful words.
fn reading(words: Str) -> Text {
  [description] = bill_of("District 1: {words}").descriptions else panic("it has one heading")
  parts = description.namings.map(naming => shown(naming))
    + description.unknown_names.map(name => "unknown {name.text}")
    + description.doubts.map(doubt => "doubt {doubt.quote.text}")
  parts.join(", ")
}

fn lines(words: Str) -> List<Int> {
  bill_of("District 1: {words}").descriptions[0].namings.map(naming => Int(naming.line))
}

// Lists the units that each description names.
pub fn shares(prose: Str) -> List<Text> {
  bill_of(prose).descriptions.map(found => found.namings.map(naming => shown(naming)).join(", "))
}

// Whole tracts

test "a tract's name alone names all its blocks, on the line where it starts" {
  expect reading(each("Tract 12", "TRACT\n12.", "Tract 12 of Adams County")) == whole
  expect lines("\nTract\n12") == [2, 2, 2, 2, 2]
}

test "the longest name wins, whether it's a tract's or a unit's" {
  expect reading("Tract 12.01, Tract 12 Annex, Block 1001, Tract 12, Adams County")
    == "Tract 12.01 Block 7, Tract 12 Annex, 1001"
}

test "shorthand after a tract's name is as doubtful as after a unit's" {
  expect reading("Tract 12 through 14") == "{whole}, doubt through, doubt 14"
  expect reading("Tract 12 and 13") == "{whole}, doubt 13"
}

// Block lists

test "a list names just its blocks, however it's introduced and separated" {
  (mark, link) = (each(" ", ": ", ", "), each(", ", " and ", ", AND ", " and, "))
  (first, second) = (each("Blocks", "BLOCK"), each("", "Block ", "blocks "))
  expect reading("Tract 12{mark}{first} {each("1000", "01000")}{link}{second}1003") == "1000, 1003"
}

test "a range has both its ends, and spans gaps" {
  link = each(" through ", " THRU ", " to ", "-", "\u{2013}", "-\n", "-\n\n")
  range = "1000{link}{each("", "Block ")}1004"
  expect reading("Tract 12: Blocks {range}, 999") == "1000, 1001, 1003, 1004, 999"
  expect reading("Tract 12: Blocks 999, {range}") == whole
  expect reading("Tract 12: Blocks 999-999") == "999"
}

test "a block's line is that of its number, or of the start of its range" {
  expect lines("Tract 12:\nBlocks\n999, 1000-\n1001, Blocks\n1003 to\n1004") == [3, 3, 3, 5, 5]
}

test "a list stops at what isn't an item, which may be shorthand" {
  expect reading("Tract 12: Blocks 999, 1000A, 1001") == "999, doubt 1000A"
  expect reading("Tract 12: Blocks 999, 1000-1001-1003") == "999, doubt 1000-1001-1003"
  expect reading("Tract 12: Blocks 999 through 1000A") == "999, doubt through, doubt 1000A"
  expect reading("Tract 12: Blocks 999-1000 to 1003") == "999, 1000, doubt to, doubt 1003"
  expect reading("Tract 12: Blocks 999{each(" - ", " -", "- ", "; ", " ", " or ")}1001")
    == "999, doubt 1001"
  expect reading("Tract 12: Blocks 1000,1001") == "{whole}, unknown Blocks 1000,1001"
}

test "a list has to follow a tract's name" {
  expect reading("Tract 12; Blocks 999, 1000") == "{whole}, unknown Blocks 999, doubt 1000"
  expect reading("Tract 13: Blocks 999, 1000") == "Tract 13, unknown Blocks 999, doubt 1000"
}

test "a list stops before any other name" {
  expect reading("Tract 12: Blocks 999, 5th Ward") == "999, 5th Ward"
  expect reading("Tract 12: Blocks 999 to Block 1001, Tract 12, Adams County")
    == "999, 1001, doubt to"
  expect reading("Tract 12.01, Block 1003") == "Tract 12.01 Block 7, 1003"
}

test "a block's own name may start a list, or be an item of its tract's" {
  expect reading("Tract 12 Block 999 through 1001") == "999, 1000, 1001"
  expect reading("Tract 12: Block 1003, 999 to Block 1003; Block 1003")
    == "1003, 999, 1000, 1001, 1003, 1003"
  expect lines("Tract 12\nBlock 999,\n1000") == [2, 3]
}

test "a block's own name with no more after it is read as any unit's is" {
  expect lines("Tract 12\nBlock 999, Tract 12,\nBlock 1000") == [1, 2]
  expect reading("Tract 12 Block 999 to Tract 12 Block 1004") == "999, 1004, doubt to"
}

test "a unit that's only named like a block starts no list" {
  expect reading("Tract 12 Block 5, 999") == "Tract 12 Block 5, doubt 999"
}

test "an unknown item or end names nothing, and the rest is still read" {
  huge = "9".repeat(30)
  expect reading("TRACT 12: Blocks 01002, 999-{huge}, 1005 to 1003, 1001")
    == "1001, unknown Tract 12 Block 01002, unknown Tract 12 Block {huge}, unknown Tract 12 Block 1005"
  expect bill_of("District 1: Tract 12: Blocks 1-\n2, 3 to\n4").descriptions[0].unknown_names
      .map(name => Int(name.line))
    == [1, 2, 2, 3]
}

test "a backward range names nothing, and the rest is still read" {
  expect reading("Tract 12: Blocks 1000-999, 1004") == "1004, doubt 1000 to 999"
}

// Exceptions

test "an exception leaves blocks out of a tract or a list" {
  word = "{each(" ", ", ")}{each("except", "EXCEPT For", "excepting", "Excluding")}"
  expect reading("Tract 12{word} Blocks 1000-1003") == "999, 1004"
  expect reading("Tract 12: Blocks 999-1001{word} Block 1003 and 1000") == "999, 1001"
  expect reading("Tract 12 Block 999{word} Block 999") == ""
}

test "an exception's bad items are errors, and leave nothing out" {
  expect reading("Tract 12 except Blocks 1003-1000, 999-1002, 1004")
    == "999, 1000, 1001, 1003, unknown Tract 12 Block 1002, doubt 1003 to 1000"
}

test "an exception takes nothing from another mention" {
  expect reading("Block 1003; Tract 12 except Blocks 1000-1004; Tract 12: Blocks 1000")
    == "1003, 999, 1000"
}

test "an exception is only read if it's a block list, straight after a tract or its list" {
  expect reading("Tract 12 except Tract 12 Block 999") == "{whole}, 999, doubt except"
  expect reading("Tract 12{each(": except", " excluding for")} Block 999")
    .starts_with("{whole}, unknown Block 999, doubt exc")
  expect reading("Tract 12 except Blocks 1000-1004, except Block 999")
    == "999, unknown Block 999, doubt except"
}

// "Of" after a list

test "\"of\" is shorthand straight after a block list" {
  expect reading("Tract 12 Block 999, 1000 OF Tract 13") == "999, 1000, Tract 13, doubt OF"
  expect reading("Tract 12: Block 999 of Adams County") == "999, doubt of"
  expect reading("Tract 12 except Blocks 1000-1004 of Tract 13") == "999, Tract 13, doubt of"
}

test "\"of\" isn't shorthand after a block's own name or a comma, or in another name" {
  expect reading("Tract 12 Block 999 of Adams County") == "999"
  expect reading("Tract 12: Blocks 999 Of Lake") == "999, Of Lake"
  expect reading("Tract 12: Blocks 999, of Adams County") == "999"
}

// Tract lists

test "a tract list names units and whole tracts, each on its own line" {
  list = "{each("Tracts", "TRACTS")} 13{each(",", " and", ", And", " and,")}\n12"
  expect reading("{list} of Adams County") == "Tract 13, {whole}"
  expect lines(list) == [1, 2, 2, 2, 2, 2]
  expect reading("Tracts 13 and Tracts 12.01, 5th Ward")
    == "Tract 13, Tract 12.01 Block 7, 5th Ward"
}

test "a tract list's unknown item is an error, and the rest is still read" {
  expect reading("tracts 99a, 12-North, 12-13 and 13")
    == "Tract 13, unknown Tract 99a, unknown Tract 12-North, unknown Tract 12-13"
}

test "a tract list takes no range, block list or exception" {
  expect reading("Tracts 13 through 14") == "Tract 13, doubt through, doubt 14"
  expect reading("Tracts 12: Blocks 999") == "{whole}, unknown Blocks 999"
  expect reading("Tracts 12 except Block 999") == "{whole}, unknown Block 999, doubt except"
}

// Remainders

test "a remainder names the blocks that aren't named before it or after it" {
  opening = "{each("the remainder", "BALANCE", "all the Rest")}{each(" of", "\nOF")}"
  remainder = "{opening} {each("", "Census ", "CENSUS\n")}tract 12"
  expect shares("District 1: Block 1003. District 2: {remainder}. District 3: Tract 12 Block 999")
    == ["1003", "1000, 1001, 1004", "999"]
}

test "a remainder may be the whole tract, and has the line of the tract's name" {
  expect reading("Tract 13, the rest of Tract 12, 5th Ward") == "Tract 13, {whole}, 5th Ward"
  expect lines("the rest\nof Census\nTract\n12") == [3, 3, 3, 3, 3]
}

test "a block isn't left over if the same district names it, or two others do" {
  expect reading("the rest of Tract 12 and Tract 12: Blocks 999-1001")
    == "1003, 1004, 999, 1000, 1001"
  expect shares("District 1: Block 1003. District 2: Block 1003. District 3: rest of Tract 12")
    == ["1003", "1003", "999, 1000, 1001, 1004"]
}

test "a block is left over if it's only in the preamble, an exception or a bad range" {
  expect shares("AN ACT on Block 1003 and the rest of Tract 12. District 1: rest of Tract 12")
    == [whole]
  expect shares("District 1: Tract 12 except Block 1000. District 2: rest of Tract 12")
    == ["999, 1001, 1003, 1004", "1000"]
  expect shares("District 1: Tract 12: Blocks 1000-999, 1001-1002. District 2: rest of Tract 12")
    == ["", whole]
}

test "two remainders of one tract both name all that's left" {
  prose = "District 1: rest of Tract 12. District 2: Tract 12: Blocks 999-1001; rest of Tract 12"
  expect shares(prose) == ["1003, 1004", "999, 1000, 1001, 1003, 1004"]
}

test "a list, an exception or a unit's name makes no remainder" {
  expect reading("Block 1003; rest of Tract 12: Blocks 1001-1003") == "1003, 1001, 1003"
  expect reading("Block 1003; rest of Tract 12, except Blocks 999-1001") == "1003, 1003, 1004"
  expect reading("Tract 12 Block 999; rest of Tract 12 Block 999") == "999, 999"
  expect reading("Tract 13; rest of Tract 13") == "Tract 13, Tract 13"
  expect reading("the balance of Tract 12.01") == "Balance of Tract 12.01"
}

test "words that only resemble \"rest of\", or belong to another name, make no remainder" {
  opening = each("rest", "of", "forest of", "rest of said", "rest, of", "rest Census", "rest in")
  expect reading("Block 1003; {opening} Tract 12") == "1003, {whole}"
  expect reading("Block 1003; rest of Tracts 12 and 13") == "1003, {whole}, Tract 13"
  expect reading("Block 1003; Pilgrims Rest of Tract 12") == "1003, Pilgrims Rest, {whole}"
  expect reading("Block 1003; Tracts 13, 9-rest of Tract 12")
    == "1003, Tract 13, {whole}, unknown Tract 9-rest"
}

test "the words around a remainder are read as they are around a name" {
  expect reading("rest of Tract 12 through 14") == "{whole}, doubt through, doubt 14"
  expect reading("rest of Tract 12 except Tract 12 Block 999")
    == "1000, 1001, 1003, 1004, 999, doubt except"
  expect not bill_of("District 1 also rest of Tract 12").descriptions[0].says_also
}

test "a remainder with nothing left is doubtful, in its place among the other words" {
  expect reading("Tract 12 to the rest of TRACT 12 thru")
    == "{whole}, doubt to, doubt Tract 12, doubt thru"
  expect reading("Tract 12, but not the rest of Tract 12") == "{whole}, doubt not, doubt Tract 12"
}

// "Part of"

test "part of a name, a remainder or a tract list is doubtful, and names all of it" {
  word = each("part", "Parts", "PORTION", "portions")
  opening = "{word} {each("of", "OF the", "of\nCensus", "of the Census")}"
  expect reading("{opening} {each("Tract 12", "rest of Tract 12", "Tracts 12")}")
    == "{whole}, doubt {word}"
  expect reading("{opening} Tract 12 Block 999") == "999, doubt {word}"
}

test "part of a tract isn't doubtful if its blocks are listed" {
  expect reading("that part of Tract 12{each(": Block 999", " except Blocks 1000-1004")}") == "999"
  expect reading("that part of Tract 12 Block 999, 1000") == "999, 1000"
}

test "words that only resemble \"part of\", or belong to a catalog's name, aren't doubtful" {
  opening = each("part", "part in", "part, of", "part of said", "rampart of", "in part, all of")
  expect reading("{opening} Tract 12") == whole
  expect reading("part of the rest of Tract 13") == "Tract 13"  // That's no remainder.

  catalog = catalog_files.read_catalog("name,population\nAsh,1\nNorth Part,1\nPart of Elm,1\nElm,1")
  prose = "District 1: North Part of Ash, and Part of Elm"
  expect bill_reader.read_bill(catalog, prose).descriptions[0].doubts.is_empty()
}

test "part of an empty remainder is doubtful twice, in the order of the text" {
  expect reading("Tract 12 or 2, part of the rest of Tract 12")
    == "{whole}, doubt 2, doubt part, doubt Tract 12"
}
