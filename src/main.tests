// These tests run the real main on a simulated machine.
import server/scenarios { CommandResult, run_command, write_file }
import ./end_to_end/samples { Sample, block_chain, block_mesh, chain, square }

const sound_bill = """
  Section 1. District 1 consists of Tract 12 and Tract
  12.01. District 2 consists of Tract 13 and block 1001.
  Section 2. District 3 consists of Block 1002.
  """

const command = "bill units touching"

fn write_inputs(sample: Sample, prose: Str) {
  write_file("bill", prose)
  write_file("units", sample.units)
  write_file("touching", sample.touching)
}

pub fn run_on(sample: Sample, prose: Str) -> CommandResult {
  var outcome = CommandResult {}
  scenarios.run(main, autostart: false, () => {
    write_inputs(sample, prose)
    outcome = run_command(command)
  })

  outcome
}

// These are what a run should give. A report is written without its last line break.
pub fn passed(report: Str) -> CommandResult { CommandResult { stdout: "{report}\n" } }

pub fn failed(report: Str) -> CommandResult { CommandResult { exit_code: 1, stdout: "{report}\n" } }

fn refused(message: Str) -> CommandResult {
  CommandResult { exit_code: 2, stderr: "district-check: {message}\n" }
}

test "a sound bill" with scenarios {
  report = """
    Total population: 3,601 in 5 units
    Ideal population: 1,200 1/3 for 3 districts

    District  Units  Population  Deviation  Percent  Contiguous
    1             2       1,200       -1/3   -0.03%  yes
    2             2       1,200       -1/3   -0.03%  yes
    3             1       1,201       +2/3   +0.06%  yes

    No errors.
    """

  expect run_on(chain, sound_bill) == passed(report)
}

test "each kind of error" with scenarios {
  prose = """
    District 1 consists of Tract 12, Tract 12.02, Tract 13 and Block 1001.
    District 2 consists of Block 1002.
    District 3 consists of Block 1002.
    """

  report = """
    Total population: 3,601 in 5 units
    Ideal population: 1,200 1/3 for 3 districts

    District  Units  Population   Deviation   Percent  Contiguous
    1             3       2,200    +999 2/3   +83.28%  no
    2             0           0  -1,200 1/3  -100.00%  yes
    3             0           0  -1,200 1/3  -100.00%  yes

    error: line 1: District 1 names "Tract 12.02", which isn't in the catalog
    error: Tract 12.01 (population 200) is named in no district
    error: Block 1002 (population 1,201) is named in District 2 (line 2) and District 3 (line 3), and counts for neither
    error: District 1 isn't contiguous: it's in 2 pieces
      - Tract 13 and 1 other unit
      - Tract 12
    error: District 2 has no units that count for it
    error: District 3 has no units that count for it
    6 errors.
    """

  expect run_on(chain, prose) == failed(report)
}

test "notes say how doubtful prose was read, and don't fail the check" with scenarios {
  prose = """
    AN ACT to move a tract.
    DISTRICT 1
    District 1 consists of Tract 12, which is far from District 2, and Tract 12.01.
    District 2 consists of Block 1001 and Block 1002.
    District 1 also includes Tract 13. The Third District consists of no land.
    """

  report = """
    Total population: 3,601 in 5 units
    Ideal population: 1,800 1/2 for 2 districts

    District  Units  Population  Deviation  Percent  Contiguous
    1             3       2,350   +549 1/2  +30.52%  yes
    2             2       1,251   -549 1/2  -30.52%  yes

    note: line 3: District 2 is read as a passing reference, within District 1
    note: line 5: District 1 is read as continuing from line 3
    note: line 5: "Third District" isn't read as a heading, so District 1 continues
    No errors.
    """

  expect run_on(chain, prose) == passed(report)
}

test "a range is refused, since it can hide a unit that's in two districts" with scenarios {
  prose = """
    District 1 consists of Tract 1 through Tract 3.
    District 2 consists of Tract 2 and Tract 4.
    """

  report = """
    Total population: 460 in 4 units
    Ideal population: 230 for 2 districts

    District  Units  Population  Deviation  Percent  Contiguous
    1             2         220        -10   -4.35%  yes
    2             2         240        +10   +4.35%  yes

    error: line 1: District 1 uses "through", which isn't understood: name each unit in full
    1 error.
    """

  expect run_on(square, prose) == failed(report)
}

test "so are a list of bare numbers and an exception" with scenarios {
  prose = """
    District 1 consists of Tract 1, 2 and 3.
    District 2 consists of Tract 2 and Tract 4,
    EXCEPT Tract 3.
    """

  report = """
    Total population: 460 in 4 units
    Ideal population: 230 for 2 districts

    District  Units  Population  Deviation  Percent  Contiguous
    1             1         100       -130  -56.52%  yes
    2             3         360       +130  +56.52%  yes

    error: line 1: District 1 uses "2", which isn't understood: name each unit in full
    error: line 3: District 2 uses "EXCEPT", which isn't understood: name each unit in full
    2 errors.
    """

  expect run_on(square, prose) == failed(report)
}

test "an unread heading is an error if a unit comes after it" with scenarios {
  prose = """
    District 1 consists of Tract 1 and Tract 2.
    The Second District consists of Tract 3 and Tract 4.
    The clerk shall publish a map of each District.
    """

  report = """
    Total population: 460 in 4 units
    Ideal population: 460 for 1 district

    District  Units  Population  Deviation  Percent  Contiguous
    1             4         460          0    0.00%  yes

    error: line 2: "Second District" isn't read as a heading, so District 1 continues
    note: line 3: "District" isn't read as a heading, so District 1 continues
    1 error.
    """

  expect run_on(square, prose) == failed(report)
}

test "so is a reference to a district that has no heading" with scenarios {
  prose = """
    District 1 consists of Tract 1 and Tract 2.
    "District 2 takes in Tract 3
    and not Tract 99, with Tract 3."
    """

  report = """
    Total population: 460 in 4 units
    Ideal population: 460 for 1 district

    District  Units  Population  Deviation  Percent  Contiguous
    1             3         330       -130  -28.26%  yes

    error: line 3: District 1 names "Tract 99", which isn't in the catalog
    error: Tract 4 (population 130) is named in no district
    error: line 2: District 2 is read as a passing reference, within District 1
    error: line 3: District 1 uses "not", which isn't understood: name each unit in full
    4 errors.
    """

  expect run_on(square, prose) == failed(report)
}

test "so is a repeated heading" with scenarios {
  prose = """
    District 7-North consists of Tract 1 and Tract 2.
    District 7-South consists of Tract 3 and Tract 4.
    """

  report = """
    Total population: 460 in 4 units
    Ideal population: 460 for 1 district

    District  Units  Population  Deviation  Percent  Contiguous
    7             4         460          0    0.00%  yes

    error: line 2: District 7 is read as continuing from line 1
    1 error.
    """

  expect run_on(square, prose) == failed(report)
}

test "a known district's name, an announced addition and a closing section only get notes"
    with scenarios {
  prose = """
    District 1 consists of Tract 1.
    District 2 consists of Tract 3, which borders District 1, and Tract 4.
    District 1 shall also include Tract 2.
    This act does not apply to the old District 9, except through 2030.
    """

  report = """
    Total population: 460 in 4 units
    Ideal population: 230 for 2 districts

    District  Units  Population  Deviation  Percent  Contiguous
    1             2         210        -20   -8.70%  yes
    2             2         250        +20   +8.70%  yes

    note: line 2: District 1 is read as a passing reference, within District 2
    note: line 3: District 1 is read as continuing from line 1
    note: line 4: District 9 is read as a passing reference, within District 1
    No errors.
    """

  expect run_on(square, prose) == passed(report)
}

test "a voting district that the catalog doesn't have is an unknown name, and no heading"
    with scenarios {
  prose = """
    District 1 consists of Tract 1 and, in Voting District 7: Tract 2.
    District 2 consists of Tract 3 and Tract 4.
    """

  report = """
    Total population: 460 in 4 units
    Ideal population: 230 for 2 districts

    District  Units  Population  Deviation  Percent  Contiguous
    1             2         210        -20   -8.70%  yes
    2             2         250        +20   +8.70%  yes

    error: line 1: District 1 names "Voting District 7", which isn't in the catalog
    1 error.
    """

  expect run_on(square, prose) == failed(report)
}

test "words in a catalog's name or in the preamble aren't shorthand or unknown names"
    with scenarios {
  prose = """
    AN ACT for the years 2027 through 2037, except as amended.
    District 1 consists of Area Not Platted, 5th Ward.
    District 2 is hereby made to take in Voting District 7 and Tract 4.
    """

  report = """
    Total population: 460 in 4 units
    Ideal population: 230 for 2 districts

    District  Units  Population  Deviation  Percent  Contiguous
    1             2         210        -20   -8.70%  yes
    2             2         250        +20   +8.70%  yes

    No errors.
    """

  units =
    "name,population\nArea Not Platted,100\n5th Ward,110\nVoting District 7,120\nTract 4,130\n"
  touching = "unit,neighbor\nArea Not Platted,5th Ward\n5th Ward,Voting District 7\nVoting District 7,Tract 4\n"
  expect run_on(Sample { units, touching }, prose) == passed(report)
}

test "a range, a list and a whole tract are read" with scenarios {
  prose = """
    District 1 consists of Tract 12: Blocks 999 through 1003.
    District 2 consists of Tract 12, Block 1004; Tract 12.01; and Tract 13.
    """

  report = """
    Total population: 400 in 8 units
    Ideal population: 200 for 2 districts

    District  Units  Population  Deviation  Percent  Contiguous
    1             4         100       -100  -50.00%  yes
    2             4         300       +100  +50.00%  yes

    No errors.
    """

  expect run_on(block_mesh, prose) == passed(report)
}

test "a list may start with a block's own name" with scenarios {
  prose = """
    District 1 consists of Tract 12 Block 999, 1001-1003, and Block 1004, and Tract 12.01 Block 1000.
    District 2 consists of Tract 12 Block 1000 of Adams County, TRACT 12.01 BLOCKS 01001 thru Block 1001 and Tract 13.
    """

  report = """
    Total population: 400 in 8 units
    Ideal population: 200 for 2 districts

    District  Units  Population  Deviation  Percent  Contiguous
    1             5         190        -10   -5.00%  yes
    2             3         210        +10   +5.00%  yes

    No errors.
    """

  expect run_on(block_mesh, prose) == passed(report)
}

test "exceptions are read, whatever the blocks' own names" with scenarios {
  prose = """
    District 1 consists of Tract 12, except for Blocks 1003 and 1004, and Tract 12.01 excluding Block 1001.
    District 2 consists of Tract 12: Blocks 1001 to 1004 excepting Block 1001; Tract 13; and Block 1001, Census Tract 12.01, Adams County.
    """

  report = """
    Total population: 400 in 8 units
    Ideal population: 200 for 2 districts

    District  Units  Population  Deviation  Percent  Contiguous
    1             4         120        -80  -40.00%  yes
    2             4         280        +80  +40.00%  yes

    No errors.
    """

  expect run_on(block_mesh.with_long_names(), prose) == passed(report)
}

test "a listed block that's in two districts has the line that names it" with scenarios {
  prose = """
    District 1 consists of Tract 12 Block 1003 and
    Tract 12 except Blocks 1003-1004.
    District 2 consists of Tracts 12.01 and 13, and Tract 12: Blocks 1004 and
    1001 through
    1003.
    """

  report = """
    Total population: 400 in 8 units
    Ideal population: 200 for 2 districts

    District  Units  Population  Deviation  Percent  Contiguous
    1             2          30       -170  -85.00%  yes
    2             4         300       +100  +50.00%  yes

    error: Tract 12 Block 1001 (population 30) is named in District 1 (line 2) and District 2 (line 4), and counts for neither
    error: Tract 12 Block 1003 (population 40) is named in District 1 (line 1) and District 2 (line 4), and counts for neither
    2 errors.
    """

  expect run_on(block_mesh, prose) == failed(report)
}

test "unknown items and a backward range are errors" with scenarios {
  prose = """
    District 1 consists of Tract 12: Blocks 999, 1002, 1000 through
    1999, and 1001.
    District 2 consists of Tract 12: Blocks 1004 through 1003; Tracts 13, 99 and 12.01.
    """

  report = """
    Total population: 400 in 8 units
    Ideal population: 200 for 2 districts

    District  Units  Population  Deviation  Percent  Contiguous
    1             2          40       -160  -80.00%  yes
    2             3         250        +50  +25.00%  yes

    error: line 1: District 1 names "Tract 12 Block 1002", which isn't in the catalog
    error: line 2: District 1 names "Tract 12 Block 1999", which isn't in the catalog
    error: line 3: District 2 names "Tract 99", which isn't in the catalog
    error: Tract 12 Block 1000 (population 20) is named in no district
    error: Tract 12 Block 1003 (population 40) is named in no district
    error: Tract 12 Block 1004 (population 50) is named in no district
    error: line 3: District 2 has a backward range: 1004 to 1003
    7 errors.
    """

  expect run_on(block_mesh, prose) == failed(report)
}

test "shorthand that isn't read stays an error" with scenarios {
  prose = """
    District 1 consists of Tract 12, Blocks 1000 and 1001 of Tract 12.01.
    District 2 consists of Tracts 13 through 14, and Tract 12 except Block 1000-1001, but not
    Tract 13.
    """

  report = """
    Total population: 400 in 8 units
    Ideal population: 200 for 2 districts

    District  Units  Population  Deviation  Percent  Contiguous
    1             4         180        -20  -10.00%  yes
    2             4         220        +20  +10.00%  yes

    error: line 1: District 1 uses "of", which isn't understood: name each unit in full
    error: line 2: District 2 uses "through", which isn't understood: name each unit in full
    error: line 2: District 2 uses "14", which isn't understood: name each unit in full
    error: line 2: District 2 uses "not", which isn't understood: name each unit in full
    4 errors.
    """

  expect run_on(block_mesh, prose) == failed(report)
}

test "a tract list needs no tract columns" with scenarios {
  prose = """
    District 1 consists of Tracts 1, 2, and 2.01, 5th Ward.
    District 2 consists of Tracts 4 and
    2.01.
    """

  report = """
    Total population: 600 in 5 units
    Ideal population: 300 for 2 districts

    District  Units  Population  Deviation  Percent  Contiguous
    1             3         340        +40  +13.33%  yes
    2             1         140       -160  -53.33%  yes

    error: Tract 2.01 (population 120) is named in District 1 (line 1) and District 2 (line 3), and counts for neither
    1 error.
    """

  units = "name,population\nTract 1,100\nTract 2,110\nTract 2.01,120\n5th Ward,130\nTract 4,140\n"
  touching =
    "unit,neighbor\nTract 1,Tract 2\nTract 2,5th Ward\nTract 2,Tract 2.01\nTract 2.01,Tract 4\n"
  expect run_on(Sample { units, touching }, prose) == failed(report)
}

test "one district lists its blocks, and the other has the remainder" with scenarios {
  prose = """
    District 1 consists of Tract 11 and Tract 12: Blocks 1000 and 1001.
    District 2 consists of the remainder of Tract 12, and Tract 12.01.
    """

  report = """
    Total population: 1,201 in 8 units
    Ideal population: 600 1/2 for 2 districts

    District  Units  Population  Deviation  Percent  Contiguous
    1             3         680    +79 1/2  +13.24%  yes
    2             5         521    -79 1/2  -13.24%  yes

    No errors.
    """

  expect run_on(block_chain, prose) == passed(report)
}

test "a remainder may come before the blocks that it leaves" with scenarios {
  prose = """
    District 1 consists of the BALANCE
    OF Census Tract 12.
    District 2 consists of Tract 11 and Tract 12 Block 1000.
    District 3 consists of Tract 12: Block 1004, and Tract 12.01.
    """

  report = """
    Total population: 1,201 in 8 units
    Ideal population: 400 1/3 for 3 districts

    District  Units  Population  Deviation  Percent  Contiguous
    1             3         305    -95 1/3  -23.81%  yes
    2             2         610   +209 2/3  +52.37%  yes
    3             3         286   -114 1/3  -28.56%  yes

    No errors.
    """

  expect run_on(block_chain, prose) == passed(report)
}

test "a remainder may be an exception's blocks, or a whole tract" with scenarios {
  prose = """
    District 1 consists of Tract 11 and Tract 12, except Block 1004.
    District 2 consists of the rest of Tract 12 and the rest of Tract 12.01.
    """

  report = """
    Total population: 1,201 in 8 units
    Ideal population: 600 1/2 for 2 districts

    District  Units  Population  Deviation  Percent  Contiguous
    1             5         915   +314 1/2  +52.37%  yes
    2             3         286   -314 1/2  -52.37%  yes

    No errors.
    """

  expect run_on(block_chain, prose) == passed(report)
}

test "a remainder may be in pieces" with scenarios {
  prose = """
    District 1 consists of Tract 12: Blocks 1001 through 1002.
    District 2 consists of Tract 11 and the remainder of Tract 12.
    """

  report = """
    Total population: 1,201 in 8 units
    Ideal population: 600 1/2 for 2 districts

    District  Units  Population  Deviation  Percent  Contiguous
    1             2          70   -530 1/2  -88.34%  yes
    2             4         935   +334 1/2  +55.70%  no

    error: Tract 12.01 Block 1000 (population 160) is named in no district
    error: Tract 12.01 Block 1001 (population 36) is named in no district
    error: District 2 isn't contiguous: it's in 2 pieces
      - Tract 11 and 1 other unit
      - Tract 12 Block 1003; Tract 12 Block 1004
    3 errors.
    """

  expect run_on(block_chain, prose) == failed(report)
}

test "an empty remainder is among the shorthand errors" with scenarios {
  prose = """
    District 1 consists of Tract 11 through Tract 12.
    District 2 consists of the remainder of
    TRACT 12, and
    Tract 12.01: Blocks 1000, 1001 and 1001 to 1000.
    """

  report = """
    Total population: 1,201 in 8 units
    Ideal population: 600 1/2 for 2 districts

    District  Units  Population  Deviation  Percent  Contiguous
    1             6       1,005   +404 1/2  +67.36%  yes
    2             2         196   -404 1/2  -67.36%  yes

    error: line 1: District 1 uses "through", which isn't understood: name each unit in full
    error: line 3: District 2 names the remainder of Tract 12, but nothing is left of it
    error: line 4: District 2 has a backward range: 1001 to 1000
    3 errors.
    """

  expect run_on(block_chain, prose) == failed(report)
}

test "a list, an exception or a unit's name is read as if there were no remainder" with scenarios {
  prose = """
    District 1 consists of the rest of Tract 11 and the remainder of Tract 12: Blocks 1000-1002.
    District 2 consists of Tract 12 Block 1004 and the balance of Tract 12.01, except Block 1001.
    """

  report = """
    Total population: 1,201 in 8 units
    Ideal population: 600 1/2 for 2 districts

    District  Units  Population  Deviation  Percent  Contiguous
    1             4         680    +79 1/2  +13.24%  yes
    2             2         250   -350 1/2  -58.37%  yes

    error: Tract 12 Block 1003 (population 235) is named in no district
    error: Tract 12.01 Block 1001 (population 36) is named in no district
    2 errors.
    """

  expect run_on(block_chain, prose) == failed(report)
}

test "a tract's name before the first heading is an error, and takes nothing from a remainder"
    with scenarios {
  prose = """
    AN ACT to move Tract 12.01 Block 1001 and to divide
    tract 12: Blocks 1000 through 1004.
    District 1 consists of Tracts 11 and 12.
    District 2 consists of the remainder of Tract 12.01.
    """

  report = """
    Total population: 1,201 in 8 units
    Ideal population: 600 1/2 for 2 districts

    District  Units  Population  Deviation  Percent  Contiguous
    1             6       1,005   +404 1/2  +67.36%  yes
    2             2         196   -404 1/2  -67.36%  yes

    error: line 1: Tract 12.01 Block 1001 comes before any district's heading, so it's ignored here
    error: line 2: Tract 12 comes before any district's heading, so it's ignored here
    2 errors.
    """

  expect run_on(block_chain, prose) == failed(report)
}

test "two districts that ask for the same remainder both claim its blocks" with scenarios {
  prose = """
    District 1 consists of Tract 11, Tract 12: Blocks 1000-1003, and the rest of Tract 12.
    District 2 consists of the balance of Tract 12, and Tract 12.01.
    """

  report = """
    Total population: 1,201 in 8 units
    Ideal population: 600 1/2 for 2 districts

    District  Units  Population  Deviation  Percent  Contiguous
    1             5         915   +314 1/2  +52.37%  yes
    2             2         196   -404 1/2  -67.36%  yes

    error: Tract 12 Block 1004 (population 90) is named in District 1 (line 1) and District 2 (line 2), and counts for neither
    1 error.
    """

  expect run_on(block_chain, prose) == failed(report)
}

test "a remainder makes a doubtful heading an error only if something is left" with scenarios {
  prose = """
    District 1 consists of Tracts 12 and 13. The Second District takes the rest of Tract 12.
    District 1 consists of the rest of Tract 12.
    District 1 consists of what borders District 3, the rest of Tract 12.01.
    """

  report = """
    Total population: 400 in 8 units
    Ideal population: 400 for 1 district

    District  Units  Population  Deviation  Percent  Contiguous
    1             8         400          0    0.00%  yes

    error: line 1: District 1 names the remainder of Tract 12, but nothing is left of it
    error: line 2: District 1 names the remainder of Tract 12, but nothing is left of it
    error: line 3: District 1 is read as continuing from line 1
    error: line 3: District 3 is read as a passing reference, within District 1
    note: line 1: "Second District" isn't read as a heading, so District 1 continues
    note: line 2: District 1 is read as continuing from line 1
    4 errors.
    """

  expect run_on(block_mesh, prose) == failed(report)
}

test "a list that stops early is an error, though a remainder takes its other blocks"
    with scenarios {
  prose = """
    District 1 consists of Tract 11 and Tract 12: Blocks 1000 - 1002.
    District 2 consists of the remainder of Tract 12, and Tract 12.01.
    """

  report = """
    Total population: 1,201 in 8 units
    Ideal population: 600 1/2 for 2 districts

    District  Units  Population  Deviation  Percent  Contiguous
    1             2         610     +9 1/2   +1.58%  yes
    2             6         591     -9 1/2   -1.58%  yes

    error: line 1: District 1 uses "1002", which isn't understood: name each unit in full
    1 error.
    """

  expect run_on(block_chain, prose) == failed(report)
}

test "only the first unread number after each name or list is an error" with scenarios {
  prose = """
    District 1 consists of Tracts 11 & 12, and Tract 12 Block 1000; 1001; 1002.
    District 2 consists of Tract 12: Blocks 1001 through 1003, inclusive,
    and 1004; and Tract 12.01: Block(s) 1000.
    """

  report = """
    Total population: 1,201 in 8 units
    Ideal population: 600 1/2 for 2 districts

    District  Units  Population  Deviation  Percent  Contiguous
    1             2         610     +9 1/2   +1.58%  yes
    2             5         501    -99 1/2  -16.57%  no

    error: Tract 12 Block 1004 (population 90) is named in no district
    error: District 2 isn't contiguous: it's in 2 pieces
      - Tract 12 Block 1001 and 2 other units
      - Tract 12.01 Block 1000; Tract 12.01 Block 1001
    error: line 1: District 1 uses "12", which isn't understood: name each unit in full
    error: line 1: District 1 uses "1001", which isn't understood: name each unit in full
    error: line 3: District 2 uses "1004", which isn't understood: name each unit in full
    error: line 3: District 2 uses "1000", which isn't understood: name each unit in full
    6 errors.
    """

  expect run_on(block_chain, prose) == failed(report)
}

test "a sound bill may number its sections and items, and speak of parts and districts"
    with scenarios {
  prose = """
    AN ACT on the senate districts of 2027.
    SECTION 1. District 1 consists of (1) Tract 11; and (2) that part of Tract 12: Blocks 1000 and 1001
    SECTION 2. District 2 consists of the rest of Tract 12, which borders District 1, and Tract 12.01.
    Each district dates from 2028.
    """

  report = """
    Total population: 1,201 in 8 units
    Ideal population: 600 1/2 for 2 districts

    District  Units  Population  Deviation  Percent  Contiguous
    1             3         680    +79 1/2  +13.24%  yes
    2             5         521    -79 1/2  -13.24%  yes

    note: line 3: District 1 is read as a passing reference, within District 2
    No errors.
    """

  expect run_on(block_chain, prose) == passed(report)
}

test "part of a tract is an error, since it's read as all of it" with scenarios {
  prose = """
    District 1 consists of Tract 11 and the part of Tract 12 north of Main Street.
    District 2 consists of PORTIONS of
    Census Tract 12.01.
    """

  report = """
    Total population: 1,201 in 8 units
    Ideal population: 600 1/2 for 2 districts

    District  Units  Population  Deviation  Percent  Contiguous
    1             6       1,005   +404 1/2  +67.36%  yes
    2             2         196   -404 1/2  -67.36%  yes

    error: line 1: District 1 uses "part", which isn't understood: name each unit in full
    error: line 2: District 2 uses "PORTIONS", which isn't understood: name each unit in full
    2 errors.
    """

  expect run_on(block_chain, prose) == failed(report)
}

test "a heading may be hyphenated at the end of a line" with scenarios {
  prose = """
    Senate district 1 consists of Tract 11. Senate dis-
    trict 2 consists of Tract 12. Senate Dis\u{ad}
    trict 3 consists of Tract 12.01.
    """

  report = """
    Total population: 1,201 in 8 units
    Ideal population: 400 1/3 for 3 districts

    District  Units  Population  Deviation  Percent  Contiguous
    1             1         500    +99 2/3  +24.90%  yes
    2             5         505   +104 2/3  +26.14%  yes
    3             2         196   -204 1/3  -51.04%  yes

    No errors.
    """

  expect run_on(block_chain, prose) == passed(report)
}

test "any other district before a unit is an error, since it may be a heading" with scenarios {
  prose = """
    District 1 consists of Tract 11.
    The second supervisorial district takes in Tract 12.
    The 3d district takes in Tract 12.01.
    """

  report = """
    Total population: 1,201 in 8 units
    Ideal population: 1,201 for 1 district

    District  Units  Population  Deviation  Percent  Contiguous
    1             8       1,201          0    0.00%  yes

    error: line 2: "district" isn't read as a heading, so District 1 continues
    error: line 3: "district" isn't read as a heading, so District 1 continues
    2 errors.
    """

  expect run_on(block_chain, prose) == failed(report)
}

test "a name or a listed tract before the first heading is an error" with scenarios {
  prose = """
    The First District consists of Tract 12: Blocks 1000 and 1001,
    and Tracts 11, 99 and 12.01.
    District 2 consists of Tract 11, the remainder of Tract 12, and Tract 12.01.
    """

  report = """
    Total population: 1,201 in 8 units
    Ideal population: 1,201 for 1 district

    District  Units  Population  Deviation  Percent  Contiguous
    2             8       1,201          0    0.00%  yes

    error: line 1: Tract 12 comes before any district's heading, so it's ignored here
    error: line 2: Tract 11 comes before any district's heading, so it's ignored here
    error: line 2: Tract 12.01 comes before any district's heading, so it's ignored here
    3 errors.
    """

  expect run_on(block_chain, prose) == failed(report)
}

test "a number keeps its suffix after a sign, and in a voting district" with scenarios {
  prose = """
    District 1 consists of Tract No. 11, Tract No. 12-North and
    Voting District 7-East.
    """

  report = """
    Total population: 400 in 3 units
    Ideal population: 400 for 1 district

    District  Units  Population  Deviation  Percent  Contiguous
    1             1         100       -300  -75.00%  yes

    error: line 1: District 1 names "Tract No. 12-North", which isn't in the catalog
    error: line 2: District 1 names "Voting District 7-East", which isn't in the catalog
    error: Tract No. 12 (population 120) is named in no district
    error: Voting District 7 (population 180) is named in no district
    4 errors.
    """

  units = "name,population\nTract No. 11,100\nTract No. 12,120\nVoting District 7,180\n"
  touching = "unit,neighbor\nTract No. 11,Tract No. 12\nTract No. 12,Voting District 7\n"
  expect run_on(Sample { units, touching }, prose) == failed(report)
}

test "a label is the same however it's spelled, and a unit in three districts counts for none"
    with scenarios {
  prose = """
    District No. 07: Tract 1 and Tract 4.
    District IV consists of Tract 2 and Tract 4.
    District #12a includes Tract 4.
    District 7 shall also include Tract 3.
    """

  report = """
    Total population: 460 in 4 units
    Ideal population: 153 1/3 for 3 districts

    District  Units  Population  Deviation   Percent  Contiguous
    7             2         220    +66 2/3   +43.48%  yes
    IV            1         110    -43 1/3   -28.26%  yes
    12A           0           0   -153 1/3  -100.00%  yes

    error: Tract 4 (population 130) is named in District 7 (line 1) and District IV (line 2) and District 12A (line 3), and counts for none of them
    error: District 12A has no units that count for it
    note: line 4: District 7 is read as continuing from line 1
    2 errors.
    """

  expect run_on(square, prose) == failed(report)
}

test "files from a spreadsheet are read, and a name that loses an overlap leaves a shorter one"
    with scenarios {
  prose = "District 1 consists of Elm Park Ridge, East.\r\nDistrict 2 consists of Elm\r\nPark.\r\n"

  report = """
    Total population: 40,000 in 3 units
    Ideal population: 20,000 for 2 districts

    District  Units  Population  Deviation  Percent  Contiguous
    1             2      20,001         +1   +0.00%  yes
    2             1      19,999         -1   -0.00%  yes

    No errors.
    """

  units = "\u{feff}GEOID,Population,Name\r\n1,20000,Elm\r\n2,19999,Elm Park\r\n3,1,\"Park Ridge, East\"\r\n"
  touching = "Neighbor,Unit\r\n\"park ridge, east\",ELM\r\n"
  expect run_on(Sample { units, touching }, prose) == passed(report)
}

test "a broken title is quoted in full in a note, and as one word in an error" with scenarios {
  prose = """
    District 1 consists of Tract 1 and, in the North Dis-
    trict, Tract 2, near the South Dis-
    trict and the Third District, by District 2, on the district line.
    District 2 consists of Tract 3 and Tract 4.
    """

  report = """
    Total population: 460 in 4 units
    Ideal population: 230 for 2 districts

    District  Units  Population  Deviation  Percent  Contiguous
    1             2         210        -20   -8.70%  yes
    2             2         250        +20   +8.70%  yes

    error: line 1: "District" isn't read as a heading, so District 1 continues
    note: line 3: District 2 is read as a passing reference, within District 1
    note: line 2: "South District" isn't read as a heading, so District 1 continues
    note: line 3: "Third District" isn't read as a heading, so District 1 continues
    1 error.
    """

  expect run_on(square, prose) == failed(report)
}

test "a mention that names no unit makes an exclusion an error, but not a title" with scenarios {
  prose = """
    District 1 consists of Tracts 11, 12 and 12.01, but not what
    the Second District has in Tract 12 except Blocks 1000-1004.
    """

  report = """
    Total population: 1,201 in 8 units
    Ideal population: 1,201 for 1 district

    District  Units  Population  Deviation  Percent  Contiguous
    1             8       1,201          0    0.00%  yes

    error: line 1: District 1 uses "not", which isn't understood: name each unit in full
    note: line 2: "Second District" isn't read as a heading, so District 1 continues
    1 error.
    """

  expect run_on(block_chain, prose) == failed(report)
}

test "each name before the first heading is one error, with the catalog's spelling" with scenarios {
  prose = """
    AN ACT on TRACT 11, Tract 99, part of the rest of tract 12.01,
    and Tract 12 Block 1000, 1001, but not Tracts 99 and
    11.
    District 1 consists of Tract 11 and the rest of Tract 12.
    District 2 consists of Tract 12.01.
    """

  report = """
    Total population: 1,201 in 8 units
    Ideal population: 600 1/2 for 2 districts

    District  Units  Population  Deviation  Percent  Contiguous
    1             6       1,005   +404 1/2  +67.36%  yes
    2             2         196   -404 1/2  -67.36%  yes

    error: line 1: Tract 11 comes before any district's heading, so it's ignored here
    error: line 1: Tract 12.01 comes before any district's heading, so it's ignored here
    error: line 2: Tract 12 Block 1000 comes before any district's heading, so it's ignored here
    error: line 3: Tract 11 comes before any district's heading, so it's ignored here
    4 errors.
    """

  expect run_on(block_chain, prose) == failed(report)
}

test "a later item of a list takes a suffix, and may be wrapped over a blank line" with scenarios {
  prose = """
    District 1 consists of Tracts 11 and 12-North, and Tract 12: Blocks 1000, 1001-

    1003.
    District 2 consists of Tract 12 Block 1004 and Adams County-Tract 12.01.
    """

  report = """
    Total population: 1,201 in 8 units
    Ideal population: 600 1/2 for 2 districts

    District  Units  Population  Deviation  Percent  Contiguous
    1             5         915   +314 1/2  +52.37%  yes
    2             3         286   -314 1/2  -52.37%  yes

    error: line 1: District 1 names "Tract 12-North", which isn't in the catalog
    1 error.
    """

  expect run_on(block_chain, prose) == failed(report)
}

test "\"the\" may follow \"part of\" but not \"rest of\", and \"not\" starts no exception"
    with scenarios {
  prose = """
    District 1 consists of Tract 11 and Tract 12: Block 1000, not Block 1002.
    District 2 consists of the rest of the Tract 12 and part of the Census Tract 12.01.
    """

  report = """
    Total population: 1,201 in 8 units
    Ideal population: 600 1/2 for 2 districts

    District  Units  Population  Deviation  Percent  Contiguous
    1             1         500   -100 1/2  -16.74%  yes
    2             6         591     -9 1/2   -1.58%  yes

    error: line 1: District 1 names "Block 1002", which isn't in the catalog
    error: Tract 12 Block 1000 (population 110) is named in District 1 (line 1) and District 2 (line 2), and counts for neither
    error: line 2: District 2 uses "part", which isn't understood: name each unit in full
    3 errors.
    """

  expect run_on(block_chain, prose) == failed(report)
}

test "a bill whose titles are all unread is refused" with scenarios {
  prose = """
    The First District consists of Tract 11.
    The Second District consists of Tracts 12 and 12.01.
    """

  expect run_on(block_chain, prose)
    == refused(`bill: found no heading such as "District 1 consists of"`)
}

test "a name can't send control characters to the terminal" with scenarios {
  report = """
    Total population: 2 in 2 units
    Ideal population: 2 for 1 district

    District  Units  Population  Deviation  Percent  Contiguous
    1             1           1         -1  -50.00%  yes

    error: \u{fffd}[2J (population 1) is named in no district
    1 error.
    """

  sample = Sample { units: "name,population\nLake,1\n\u{1b}[2J,1", touching: "unit,neighbor" }
  expect run_on(sample, "District 1: Lake") == failed(report)
}

test "nor can a name in the list of a district's pieces" with scenarios {
  sample = Sample { units: "name,population\nLake,1\n\u{1b}[2J,1", touching: "unit,neighbor" }
  expect run_on(sample, "District 1: Lake, \u{1b}[2J").stdout
    .ends_with("  - Lake\n  - \u{fffd}[2J\n1 error.\n")
}

test "a catalog with no people has no percentages" with scenarios {
  report = """
    Total population: 0 in 1 unit
    Ideal population: 0 for 1 district

    District  Units  Population  Deviation  Percent  Contiguous
    1             1           0          0      n/a  yes

    No errors.
    """

  sample = Sample { units: "name,population\nLake,0", touching: "unit,neighbor" }
  expect run_on(sample, "District 1: Lake") == passed(report)
}

test "a bill with no districts is refused" with scenarios {
  expect run_on(chain, each("", "Tract 12"))
    == refused(`bill: found no heading such as "District 1 consists of"`)
}

test "a mistake in the catalog names its file and line" with scenarios {
  sample = Sample { ..chain, units: "{chain.units}\n,1" }
  expect run_on(sample, sound_bill) == refused("units: line 7: the name is blank")
}

test "so does a unit that has a tract's name" with scenarios {
  sample = Sample {
    units: "name,population,tract_name,block_number\nTract 12 Block 1000,20,Tract 12,1000\nTract 13,120,,\nTRACT 12,20,,\n",
    touching: "unit,neighbor\nTract 12 Block 1000,Tract 13\n",
  }

  expect run_on(sample, "District 1 consists of Tract 12.\n")
    == refused(`units: line 4: "TRACT 12" is the name of both a tract and a unit`)
}

test "a mistake in the touching list names its file and line" with scenarios {
  sample = Sample { ..chain, touching: "unit,neighbor\nTract 12,Tract 9" }
  expect run_on(sample, sound_bill) == refused(`touching: line 2: "Tract 9" isn't in the catalog`)
}

test "a file that can't be read is refused" with scenarios {
  scenarios.run(main, autostart: false, () => {
    expect run_command("a b c") == refused("b: no such file or folder")
    expect run_command("a b").exit_code == 2
  })
}

test "a report that's lost isn't taken for a verdict" with scenarios {
  scenarios.run(main, autostart: false, () => {
    write_inputs(chain, each(sound_bill, "District 1: Tract 99"))
    process = scenarios.start_command(command, has_piped_output: true)
    process.close_output()
    expect process.wait_for_exit(1s) == 3
    expect process.stderr().starts_with("district-check: the report is incomplete: ")
  })
}
