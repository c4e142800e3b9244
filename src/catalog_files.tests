fn catalog_refusal(rows: Str, header: Str = "name,population") -> Text {
  _ = read_catalog("{header}\n{rows}") catch e { return "{e.line}: {e.message}" }
  "accepted"
}

test "columns are found by name, and a spreadsheet's habits are accepted" {
  catalog =
    read_catalog("\u{feff}GEOID, Population,Name\r\n1, 40 ,\"Block 1,  Tract 2\"\r\n\r\n2,0,B\r\n")
  expect catalog.units.by_id.values
    == [Unit { name: "Block 1, Tract 2", population: 40 }, Unit { name: "B", population: 0 }]
  expect catalog.population == 40
}

test "columns that are ignored may have the same name" {
  expect read_catalog("name,GEOID,population,geoid\nA,1,40,1").population == 40
}

table Column | header: Str  | cell: Str {
  name       | "Name"       | "A"
  population | "population" | "40"
  code       | "GEOID"      | "1"
  unnamed    | ""           | "2"
}

test "a header is accepted exactly when it has each needed column once" (columns: List<Column>) {
  header = columns.map(column => column.header).join(",")
  text = "{header}\n{columns.map(column => column.cell).join(",")}"
  if [Column.name, Column.population].all(
    needed => columns.count(column => column == needed) == 1
  ) {
    expect read_catalog(text).units.by_id.values == [Unit { name: "A", population: 40 }]
  } else {
    expect read_catalog(text) fails BadLine { .. }
  }
}

test "a population has to be a whole number" {
  digits = each("", "-1", "1.5", "many", "9223372036854775808")
  expect catalog_refusal("A,{digits}")
    == "2: the population \"{digits}\" isn't a whole number from 0 to 9223372036854775807"
}

test "a catalog that would give wrong totals is refused" {
  expect catalog_refusal("Tract 1,5\nTRACT  1,6") == "3: \"TRACT  1\" is already in the catalog"
  expect catalog_refusal(" ,5") == "2: the name is blank"
  expect catalog_refusal("A,9223372036854775807\nB,0") == "accepted"
  expect catalog_refusal("A,9223372036854775807\nB,1")
    == "3: the total population isn't a whole number from 0 to 9223372036854775807"
  expect catalog_refusal(each("A", "A,1,200"))
    == "2: a row has a different number of cells than the header"
}

test "a file with no header is refused, so that its first row isn't lost" {
  expect read_catalog(each("", "Tract 1,5\n")) fails BadLine {
    line: 1,
    message: "expected a header row such as \"name,population\"",
  }
}

const with_tracts = "name,population,tract_name,block_number"

test "a row with a tract and a number is a block of that tract, whatever its name" {
  catalog = read_catalog("""
    Block_Number,name,population, TRACT_NAME
    1000,A,1,Tract  12
     ,B,1,\u{a0}
    0999,C,1,TRACT 12
    1000,D,1,Tract 13
    """)
  [a, _, c, d] = catalog.units.by_id.ids() else panic("there are four units")
  expect catalog.tracts.by_id.values.map(tract => (tract.name, tract.blocks.values()))
    == [("Tract 12", [c, a]), ("Tract 13", [d])]
}

test "a tract and a number go together, in the header and in a row" {
  expect catalog_refusal("A,1,1", "name,population,{each("tract_name", "block_number")}")
    == "1: expected a header row such as \"{with_tracts}\""
  expect catalog_refusal("A,1,,\nB,1,{each("T,", ",1", "\u{200b},1")}", with_tracts)
    == "3: tract_name and block_number have to be both filled or both blank"
  expect read_catalog("{with_tracts},block_number\nA,1,T,1,1") fails BadLine { line: 1, .. }
}

test "a block's number is digits alone, and is in its tract once" {
  digits = each("1000A", "-1", "1.0")
  expect catalog_refusal("A,1,T,{digits}", with_tracts)
    == "2: the block number \"{digits}\" isn't digits alone"
  expect catalog_refusal("A,1,T,7\nB,1,U,7\nC,1,t,007", with_tracts)
    == "4: \"t\" already has a block 007"
}

test "a tract can't have a unit's name, whichever comes first" {
  rows = each("A,1,T,1\nt,1,,", "T,1,,\nA,1,t,1", "A,1,,\nT,1,t,1", "A,1,T,1\nt,1,U,1")
  expect catalog_refusal("{rows}\nB,1,T,2", with_tracts)
    == "3: \"t\" is the name of both a tract and a unit"
}

test "touching goes both ways, and is only between units of the catalog" {
  var catalog = read_catalog("name,population\nA,1\nB,1\nC,1")
  read_touches(edit catalog, "unit,neighbor\na,B\nA,B\nC,C")
  [a, b, c] = catalog.units.by_id.ids() else panic("there are three units")
  expect catalog.touches.rights_of(a) == [b] and catalog.touches.rights_of(b) == [a]
  expect catalog.touches.rights_of(c) == [c]

  expect read_touches(edit catalog, "unit,neighbor\nA,B\nA,D") fails BadLine {
    line: 3,
    message: "\"D\" isn't in the catalog",
  }
}
