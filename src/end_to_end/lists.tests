// How the command reads whole tracts, block lists, exceptions and tract lists.
import server/scenarios
import ../main { failed, passed, run_on }
import ./samples { Sample, block_chain, block_mesh }

test "a range, a list and a whole tract are read" with scenarios {
  prose = """
    District 1 consists of Tract 12: Blocks 999 through 1003.
    District 2 consists of Tract 12, Block 1004; Tract 12.01; and Tract 13.
    """

  report = """
    Total population: 400 in 8 units
    Ideal population: 200 for 2 districts

    District  Units  Population  Deviation  Percent  Contiguous
    1             4         100       -100  -50.00%  yes
    2             4         300       +100  +50.00%  yes

    No errors.
    """

  expect run_on(block_mesh, prose) == passed(report)
}

test "a list may start with a block's own name" with scenarios {
  prose = """
    District 1 consists of Tract 12 Block 999, 1001-1003, and Block 1004, and Tract 12.01 Block 1000.
    District 2 consists of Tract 12 Block 1000 of Adams County, TRACT 12.01 BLOCKS 01001 thru Block 1001 and Tract 13.
    """

  report = """
    Total population: 400 in 8 units
    Ideal population: 200 for 2 districts

    District  Units  Population  Deviation  Percent  Contiguous
    1             5         190        -10   -5.00%  yes
    2             3         210        +10   +5.00%  yes

    No errors.
    """

  expect run_on(block_mesh, prose) == passed(report)
}

test "exceptions are read, whatever the blocks' own names" with scenarios {
  prose = """
    District 1 consists of Tract 12, except for Blocks 1003 and 1004, and Tract 12.01 excluding Block 1001.
    District 2 consists of Tract 12: Blocks 1001 to 1004 excepting Block 1001; Tract 13; and Block 1001, Census Tract 12.01, Adams County.
    """

  report = """
    Total population: 400 in 8 units
    Ideal population: 200 for 2 districts

    District  Units  Population  Deviation  Percent  Contiguous
    1             4         120        -80  -40.00%  yes
    2             4         280        +80  +40.00%  yes

    No errors.
    """

  expect run_on(block_mesh.with_long_names(), prose) == passed(report)
}

test "a tract list needs no tract columns" with scenarios {
  prose = """
    District 1 consists of Tracts 1, 2, and 2.01, 5th Ward.
    District 2 consists of Tracts 4 and
    2.01.
    """

  report = """
    Total population: 600 in 5 units
    Ideal population: 300 for 2 districts

    District  Units  Population  Deviation  Percent  Contiguous
    1             3         340        +40  +13.33%  yes
    2             1         140       -160  -53.33%  yes

    error: Tract 2.01 (population 120) is named in District 1 (line 1) and District 2 (line 3), and counts for neither
    1 error.
    """

  units = "name,population\nTract 1,100\nTract 2,110\nTract 2.01,120\n5th Ward,130\nTract 4,140\n"
  touching =
    "unit,neighbor\nTract 1,Tract 2\nTract 2,5th Ward\nTract 2,Tract 2.01\nTract 2.01,Tract 4\n"
  expect run_on(Sample { units, touching }, prose) == failed(report)
}

test "a later item of a list takes a suffix, and may be wrapped over a blank line" with scenarios {
  prose = """
    District 1 consists of Tracts 11 and 12-North, and Tract 12: Blocks 1000, 1001-

    1003.
    District 2 consists of Tract 12 Block 1004 and Adams County-Tract 12.01.
    """

  report = """
    Total population: 1,201 in 8 units
    Ideal population: 600 1/2 for 2 districts

    District  Units  Population  Deviation  Percent  Contiguous
    1             5         915   +314 1/2  +52.37%  yes
    2             3         286   -314 1/2  -52.37%  yes

    error: line 1: District 1 names "Tract 12-North", which isn't in the catalog
    1 error.
    """

  expect run_on(block_chain, prose) == failed(report)
}

test "a listed block that's in two districts has the line that names it" with scenarios {
  prose = """
    District 1 consists of Tract 12 Block 1003 and
    Tract 12 except Blocks 1003-1004.
    District 2 consists of Tracts 12.01 and 13, and Tract 12: Blocks 1004 and
    1001 through
    1003.
    """

  report = """
    Total population: 400 in 8 units
    Ideal population: 200 for 2 districts

    District  Units  Population  Deviation  Percent  Contiguous
    1             2          30       -170  -85.00%  yes
    2             4         300       +100  +50.00%  yes

    error: Tract 12 Block 1001 (population 30) is named in District 1 (line 2) and District 2 (line 4), and counts for neither
    error: Tract 12 Block 1003 (population 40) is named in District 1 (line 1) and District 2 (line 4), and counts for neither
    2 errors.
    """

  expect run_on(block_mesh, prose) == failed(report)
}

test "unknown items and a backward range are errors" with scenarios {
  prose = """
    District 1 consists of Tract 12: Blocks 999, 1002, 1000 through
    1999, and 1001.
    District 2 consists of Tract 12: Blocks 1004 through 1003; Tracts 13, 99 and 12.01.
    """

  report = """
    Total population: 400 in 8 units
    Ideal population: 200 for 2 districts

    District  Units  Population  Deviation  Percent  Contiguous
    1             2          40       -160  -80.00%  yes
    2             3         250        +50  +25.00%  yes

    error: line 1: District 1 names "Tract 12 Block 1002", which isn't in the catalog
    error: line 2: District 1 names "Tract 12 Block 1999", which isn't in the catalog
    error: line 3: District 2 names "Tract 99", which isn't in the catalog
    error: Tract 12 Block 1000 (population 20) is named in no district
    error: Tract 12 Block 1003 (population 40) is named in no district
    error: Tract 12 Block 1004 (population 50) is named in no district
    error: line 3: District 2 has a backward range: 1004 to 1003
    7 errors.
    """

  expect run_on(block_mesh, prose) == failed(report)
}
