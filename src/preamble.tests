import ./catalog_files
import ./mention_reader { bill_of, sample_catalog, shares, whole }

fn early_names_in(prose: Str) -> List<Text> {
  catalog = catalog_files.read_catalog(sample_catalog)
  bill_of(prose).preamble.map(name => "{catalog.spelling(name.place)} on line {name.line}")
}

test "before the first heading, only a name or a tract list is read" {
  prose = "AN ACT on District 1 to move Tracts 12 and 13, Tract 12, Tract 12 Block 999, 1000 and Block 1003, and\nTRACT\n12: Blocks 999-1001. District 1: Tract 12"
  expect early_names_in(prose) == [
    "Tract 12 on line 1",
    "Tract 13 on line 1",
    "Tract 12 on line 1",
    "Tract 12 Block 999 on line 1",
    "Block 1003 on line 1",
    "Tract 12 on line 2",
  ]
}

test "a tract list in the preamble hides no heading, and takes nothing from a remainder" {
  prose = "TRACTS 99 and\n12-District 1: rest of Tract 12"
  expect early_names_in(prose) == ["Tract 12 on line 2"]
  expect shares(prose) == [whole]
}
