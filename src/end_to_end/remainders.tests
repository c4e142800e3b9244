// How the command reads remainders.
import server/scenarios
import ../main { failed, passed, run_on }
import ./samples { block_chain, block_mesh }

test "one district lists its blocks, and the other has the remainder" with scenarios {
  prose = """
    District 1 consists of Tract 11 and Tract 12: Blocks 1000 and 1001.
    District 2 consists of the remainder of Tract 12, and Tract 12.01.
    """

  report = """
    Total population: 1,201 in 8 units
    Ideal population: 600 1/2 for 2 districts

    District  Units  Population  Deviation  Percent  Contiguous
    1             3         680    +79 1/2  +13.24%  yes
    2             5         521    -79 1/2  -13.24%  yes

    No errors.
    """

  expect run_on(block_chain, prose) == passed(report)
}

test "a remainder may come before the blocks that it leaves" with scenarios {
  prose = """
    District 1 consists of the BALANCE
    OF Census Tract 12.
    District 2 consists of Tract 11 and Tract 12 Block 1000.
    District 3 consists of Tract 12: Block 1004, and Tract 12.01.
    """

  report = """
    Total population: 1,201 in 8 units
    Ideal population: 400 1/3 for 3 districts

    District  Units  Population  Deviation  Percent  Contiguous
    1             3         305    -95 1/3  -23.81%  yes
    2             2         610   +209 2/3  +52.37%  yes
    3             3         286   -114 1/3  -28.56%  yes

    No errors.
    """

  expect run_on(block_chain, prose) == passed(report)
}

test "a remainder may be an exception's blocks, or a whole tract" with scenarios {
  prose = """
    District 1 consists of Tract 11 and Tract 12, except Block 1004.
    District 2 consists of the rest of Tract 12 and the rest of Tract 12.01.
    """

  report = """
    Total population: 1,201 in 8 units
    Ideal population: 600 1/2 for 2 districts

    District  Units  Population  Deviation  Percent  Contiguous
    1             5         915   +314 1/2  +52.37%  yes
    2             3         286   -314 1/2  -52.37%  yes

    No errors.
    """

  expect run_on(block_chain, prose) == passed(report)
}

test "a remainder may be in pieces" with scenarios {
  prose = """
    District 1 consists of Tract 12: Blocks 1001 through 1002.
    District 2 consists of Tract 11 and the remainder of Tract 12.
    """

  report = """
    Total population: 1,201 in 8 units
    Ideal population: 600 1/2 for 2 districts

    District  Units  Population  Deviation  Percent  Contiguous
    1             2          70   -530 1/2  -88.34%  yes
    2             4         935   +334 1/2  +55.70%  no

    error: Tract 12.01 Block 1000 (population 160) is named in no district
    error: Tract 12.01 Block 1001 (population 36) is named in no district
    error: District 2 isn't contiguous: it's in 2 pieces
      - Tract 11 and 1 other unit
      - Tract 12 Block 1003; Tract 12 Block 1004
    3 errors.
    """

  expect run_on(block_chain, prose) == failed(report)
}

test "a list, an exception or a unit's name is read as if there were no remainder" with scenarios {
  prose = """
    District 1 consists of the rest of Tract 11 and the remainder of Tract 12: Blocks 1000-1002.
    District 2 consists of Tract 12 Block 1004 and the balance of Tract 12.01, except Block 1001.
    """

  report = """
    Total population: 1,201 in 8 units
    Ideal population: 600 1/2 for 2 districts

    District  Units  Population  Deviation  Percent  Contiguous
    1             4         680    +79 1/2  +13.24%  yes
    2             2         250   -350 1/2  -58.37%  yes

    error: Tract 12 Block 1003 (population 235) is named in no district
    error: Tract 12.01 Block 1001 (population 36) is named in no district
    2 errors.
    """

  expect run_on(block_chain, prose) == failed(report)
}

test "two districts that ask for the same remainder both claim its blocks" with scenarios {
  prose = """
    District 1 consists of Tract 11, Tract 12: Blocks 1000-1003, and the rest of Tract 12.
    District 2 consists of the balance of Tract 12, and Tract 12.01.
    """

  report = """
    Total population: 1,201 in 8 units
    Ideal population: 600 1/2 for 2 districts

    District  Units  Population  Deviation  Percent  Contiguous
    1             5         915   +314 1/2  +52.37%  yes
    2             2         196   -404 1/2  -67.36%  yes

    error: Tract 12 Block 1004 (population 90) is named in District 1 (line 1) and District 2 (line 2), and counts for neither
    1 error.
    """

  expect run_on(block_chain, prose) == failed(report)
}

test "an empty remainder is among the shorthand errors" with scenarios {
  prose = """
    District 1 consists of Tract 11 through Tract 12.
    District 2 consists of the remainder of
    TRACT 12, and
    Tract 12.01: Blocks 1000, 1001 and 1001 to 1000.
    """

  report = """
    Total population: 1,201 in 8 units
    Ideal population: 600 1/2 for 2 districts

    District  Units  Population  Deviation  Percent  Contiguous
    1             6       1,005   +404 1/2  +67.36%  yes
    2             2         196   -404 1/2  -67.36%  yes

    error: line 1: District 1 uses "through", which isn't understood: name each unit in full
    error: line 3: District 2 names the remainder of Tract 12, but nothing is left of it
    error: line 4: District 2 has a backward range: 1001 to 1000
    3 errors.
    """

  expect run_on(block_chain, prose) == failed(report)
}

test "a remainder makes a doubtful heading an error only if something is left" with scenarios {
  prose = """
    District 1 consists of Tracts 12 and 13. The Second District takes the rest of Tract 12.
    District 1 consists of the rest of Tract 12.
    District 1 consists of what borders District 3, the rest of Tract 12.01.
    """

  report = """
    Total population: 400 in 8 units
    Ideal population: 400 for 1 district

    District  Units  Population  Deviation  Percent  Contiguous
    1             8         400          0    0.00%  yes

    error: line 1: District 1 names the remainder of Tract 12, but nothing is left of it
    error: line 2: District 1 names the remainder of Tract 12, but nothing is left of it
    error: line 3: District 1 is read as continuing from line 1
    error: line 3: District 3 is read as a passing reference, within District 1
    note: line 1: "Second District" isn't read as a heading, so District 1 continues
    note: line 2: District 1 is read as continuing from line 1
    4 errors.
    """

  expect run_on(block_mesh, prose) == failed(report)
}
