// How the command reports shorthand that it doesn't read, and unread numbers.
import server/scenarios
import ../main { failed, passed, run_on }
import ./samples { block_chain, block_mesh, square }

test "a range of units is an error, since it can hide a unit that's in two districts"
    with scenarios {
  prose = """
    District 1 consists of Tract 1 through Tract 3.
    District 2 consists of Tract 2 and Tract 4.
    """

  report = """
    Total population: 460 in 4 units
    Ideal population: 230 for 2 districts

    District  Units  Population  Deviation  Percent  Contiguous
    1             2         220        -10   -4.35%  yes
    2             2         240        +10   +4.35%  yes

    error: line 1: District 1 uses "through", which isn't understood: name each unit in full
    1 error.
    """

  expect run_on(square, prose) == failed(report)
}

test "a list of bare numbers is an error, and so is an exception for a whole unit" with scenarios {
  prose = """
    District 1 consists of Tract 1, 2 and 3.
    District 2 consists of Tract 2 and Tract 4,
    EXCEPT Tract 3.
    """

  report = """
    Total population: 460 in 4 units
    Ideal population: 230 for 2 districts

    District  Units  Population  Deviation  Percent  Contiguous
    1             1         100       -130  -56.52%  yes
    2             3         360       +130  +56.52%  yes

    error: line 1: District 1 uses "2", which isn't understood: name each unit in full
    error: line 3: District 2 uses "EXCEPT", which isn't understood: name each unit in full
    2 errors.
    """

  expect run_on(square, prose) == failed(report)
}

test "shorthand around a list is an error" with scenarios {
  prose = """
    District 1 consists of Tract 12, Blocks 1000 and 1001 of Tract 12.01.
    District 2 consists of Tracts 13 through 14, and Tract 12 except Block 1000-1001, but not
    Tract 13.
    """

  report = """
    Total population: 400 in 8 units
    Ideal population: 200 for 2 districts

    District  Units  Population  Deviation  Percent  Contiguous
    1             4         180        -20  -10.00%  yes
    2             4         220        +20  +10.00%  yes

    error: line 1: District 1 uses "of", which isn't understood: name each unit in full
    error: line 2: District 2 uses "through", which isn't understood: name each unit in full
    error: line 2: District 2 uses "14", which isn't understood: name each unit in full
    error: line 2: District 2 uses "not", which isn't understood: name each unit in full
    4 errors.
    """

  expect run_on(block_mesh, prose) == failed(report)
}

test "a mention that names no unit makes an exclusion an error, but not a title" with scenarios {
  prose = """
    District 1 consists of Tracts 11, 12 and 12.01, but not what
    the Second District has in Tract 12 except Blocks 1000-1004.
    """

  report = """
    Total population: 1,201 in 8 units
    Ideal population: 1,201 for 1 district

    District  Units  Population  Deviation  Percent  Contiguous
    1             8       1,201          0    0.00%  yes

    error: line 1: District 1 uses "not", which isn't understood: name each unit in full
    note: line 2: "Second District" isn't read as a heading, so District 1 continues
    1 error.
    """

  expect run_on(block_chain, prose) == failed(report)
}

test "part of a tract is an error, since it's read as all of it" with scenarios {
  prose = """
    District 1 consists of Tract 11 and the part of Tract 12 north of Main Street.
    District 2 consists of PORTIONS of
    Census Tract 12.01.
    """

  report = """
    Total population: 1,201 in 8 units
    Ideal population: 600 1/2 for 2 districts

    District  Units  Population  Deviation  Percent  Contiguous
    1             6       1,005   +404 1/2  +67.36%  yes
    2             2         196   -404 1/2  -67.36%  yes

    error: line 1: District 1 uses "part", which isn't understood: name each unit in full
    error: line 2: District 2 uses "PORTIONS", which isn't understood: name each unit in full
    2 errors.
    """

  expect run_on(block_chain, prose) == failed(report)
}

test "\"the\" may follow \"part of\" but not \"rest of\", and \"not\" starts no exception"
    with scenarios {
  prose = """
    District 1 consists of Tract 11 and Tract 12: Block 1000, not Block 1002.
    District 2 consists of the rest of the Tract 12 and part of the Census Tract 12.01.
    """

  report = """
    Total population: 1,201 in 8 units
    Ideal population: 600 1/2 for 2 districts

    District  Units  Population  Deviation  Percent  Contiguous
    1             1         500   -100 1/2  -16.74%  yes
    2             6         591     -9 1/2   -1.58%  yes

    error: line 1: District 1 names "Block 1002", which isn't in the catalog
    error: Tract 12 Block 1000 (population 110) is named in District 1 (line 1) and District 2 (line 2), and counts for neither
    error: line 2: District 2 uses "part", which isn't understood: name each unit in full
    3 errors.
    """

  expect run_on(block_chain, prose) == failed(report)
}

test "a list that stops early is an error, though a remainder takes its other blocks"
    with scenarios {
  prose = """
    District 1 consists of Tract 11 and Tract 12: Blocks 1000 - 1002.
    District 2 consists of the remainder of Tract 12, and Tract 12.01.
    """

  report = """
    Total population: 1,201 in 8 units
    Ideal population: 600 1/2 for 2 districts

    District  Units  Population  Deviation  Percent  Contiguous
    1             2         610     +9 1/2   +1.58%  yes
    2             6         591     -9 1/2   -1.58%  yes

    error: line 1: District 1 uses "1002", which isn't understood: name each unit in full
    1 error.
    """

  expect run_on(block_chain, prose) == failed(report)
}

test "only the first unread number after each name or list is an error" with scenarios {
  prose = """
    District 1 consists of Tracts 11 & 12, and Tract 12 Block 1000; 1001; 1002.
    District 2 consists of Tract 12: Blocks 1001 through 1003, inclusive,
    and 1004; and Tract 12.01: Block(s) 1000.
    """

  report = """
    Total population: 1,201 in 8 units
    Ideal population: 600 1/2 for 2 districts

    District  Units  Population  Deviation  Percent  Contiguous
    1             2         610     +9 1/2   +1.58%  yes
    2             5         501    -99 1/2  -16.57%  no

    error: Tract 12 Block 1004 (population 90) is named in no district
    error: District 2 isn't contiguous: it's in 2 pieces
      - Tract 12 Block 1001 and 2 other units
      - Tract 12.01 Block 1000; Tract 12.01 Block 1001
    error: line 1: District 1 uses "12", which isn't understood: name each unit in full
    error: line 1: District 1 uses "1001", which isn't understood: name each unit in full
    error: line 3: District 2 uses "1004", which isn't understood: name each unit in full
    error: line 3: District 2 uses "1000", which isn't understood: name each unit in full
    6 errors.
    """

  expect run_on(block_chain, prose) == failed(report)
}

test "a sound bill may number its sections and items, and speak of parts and districts"
    with scenarios {
  prose = """
    AN ACT on the senate districts of 2027.
    SECTION 1. District 1 consists of (1) Tract 11; and (2) that part of Tract 12: Blocks 1000 and 1001
    SECTION 2. District 2 consists of the rest of Tract 12, which borders District 1, and Tract 12.01.
    Each district dates from 2028.
    """

  report = """
    Total population: 1,201 in 8 units
    Ideal population: 600 1/2 for 2 districts

    District  Units  Population  Deviation  Percent  Contiguous
    1             3         680    +79 1/2  +13.24%  yes
    2             5         521    -79 1/2  -13.24%  yes

    note: line 3: District 1 is read as a passing reference, within District 2
    No errors.
    """

  expect run_on(block_chain, prose) == passed(report)
}
