// How the command matches names, and reports unknown ones and those before the first heading.
import server/scenarios
import ../main { failed, passed, run_on }
import ./samples { Sample, block_chain, square }

test "files from a spreadsheet are read, and a name that loses an overlap leaves a shorter one"
    with scenarios {
  prose = "District 1 consists of Elm Park Ridge, East.\r\nDistrict 2 consists of Elm\r\nPark.\r\n"

  report = """
    Total population: 40,000 in 3 units
    Ideal population: 20,000 for 2 districts

    District  Units  Population  Deviation  Percent  Contiguous
    1             2      20,001         +1   +0.00%  yes
    2             1      19,999         -1   -0.00%  yes

    No errors.
    """

  units = "\u{feff}GEOID,Population,Name\r\n1,20000,Elm\r\n2,19999,Elm Park\r\n3,1,\"Park Ridge, East\"\r\n"
  touching = "Neighbor,Unit\r\n\"park ridge, east\",ELM\r\n"
  expect run_on(Sample { units, touching }, prose) == passed(report)
}

test "words in a catalog's name or in the preamble aren't shorthand or unknown names"
    with scenarios {
  prose = """
    AN ACT for the years 2027 through 2037, except as amended.
    District 1 consists of Area Not Platted, 5th Ward.
    District 2 is hereby made to take in Voting District 7 and Tract 4.
    """

  report = """
    Total population: 460 in 4 units
    Ideal population: 230 for 2 districts

    District  Units  Population  Deviation  Percent  Contiguous
    1             2         210        -20   -8.70%  yes
    2             2         250        +20   +8.70%  yes

    No errors.
    """

  units =
    "name,population\nArea Not Platted,100\n5th Ward,110\nVoting District 7,120\nTract 4,130\n"
  touching = "unit,neighbor\nArea Not Platted,5th Ward\n5th Ward,Voting District 7\nVoting District 7,Tract 4\n"
  expect run_on(Sample { units, touching }, prose) == passed(report)
}

test "a voting district that the catalog doesn't have is an unknown name, and no heading"
    with scenarios {
  prose = """
    District 1 consists of Tract 1 and, in Voting District 7: Tract 2.
    District 2 consists of Tract 3 and Tract 4.
    """

  report = """
    Total population: 460 in 4 units
    Ideal population: 230 for 2 districts

    District  Units  Population  Deviation  Percent  Contiguous
    1             2         210        -20   -8.70%  yes
    2             2         250        +20   +8.70%  yes

    error: line 1: District 1 names "Voting District 7", which isn't in the catalog
    1 error.
    """

  expect run_on(square, prose) == failed(report)
}

test "a number keeps its suffix after a sign, and in a voting district" with scenarios {
  prose = """
    District 1 consists of Tract No. 11, Tract No. 12-North and
    Voting District 7-East.
    """

  report = """
    Total population: 400 in 3 units
    Ideal population: 400 for 1 district

    District  Units  Population  Deviation  Percent  Contiguous
    1             1         100       -300  -75.00%  yes

    error: line 1: District 1 names "Tract No. 12-North", which isn't in the catalog
    error: line 2: District 1 names "Voting District 7-East", which isn't in the catalog
    error: Tract No. 12 (population 120) is named in no district
    error: Voting District 7 (population 180) is named in no district
    4 errors.
    """

  units = "name,population\nTract No. 11,100\nTract No. 12,120\nVoting District 7,180\n"
  touching = "unit,neighbor\nTract No. 11,Tract No. 12\nTract No. 12,Voting District 7\n"
  expect run_on(Sample { units, touching }, prose) == failed(report)
}

test "a name or a listed tract before the first heading is an error" with scenarios {
  prose = """
    The First District consists of Tract 12: Blocks 1000 and 1001,
    and Tracts 11, 99 and 12.01.
    District 2 consists of Tract 11, the remainder of Tract 12, and Tract 12.01.
    """

  report = """
    Total population: 1,201 in 8 units
    Ideal population: 1,201 for 1 district

    District  Units  Population  Deviation  Percent  Contiguous
    2             8       1,201          0    0.00%  yes

    error: line 1: Tract 12 comes before any district's heading, so it's ignored here
    error: line 2: Tract 11 comes before any district's heading, so it's ignored here
    error: line 2: Tract 12.01 comes before any district's heading, so it's ignored here
    3 errors.
    """

  expect run_on(block_chain, prose) == failed(report)
}

test "each name before the first heading is one error, with the catalog's spelling" with scenarios {
  prose = """
    AN ACT on TRACT 11, Tract 99, part of the rest of tract 12.01,
    and Tract 12 Block 1000, 1001, but not Tracts 99 and
    11.
    District 1 consists of Tract 11 and the rest of Tract 12.
    District 2 consists of Tract 12.01.
    """

  report = """
    Total population: 1,201 in 8 units
    Ideal population: 600 1/2 for 2 districts

    District  Units  Population  Deviation  Percent  Contiguous
    1             6       1,005   +404 1/2  +67.36%  yes
    2             2         196   -404 1/2  -67.36%  yes

    error: line 1: Tract 11 comes before any district's heading, so it's ignored here
    error: line 1: Tract 12.01 comes before any district's heading, so it's ignored here
    error: line 2: Tract 12 Block 1000 comes before any district's heading, so it's ignored here
    error: line 3: Tract 11 comes before any district's heading, so it's ignored here
    4 errors.
    """

  expect run_on(block_chain, prose) == failed(report)
}

test "a tract's name before the first heading is an error, and takes nothing from a remainder"
    with scenarios {
  prose = """
    AN ACT to move Tract 12.01 Block 1001 and to divide
    tract 12: Blocks 1000 through 1004.
    District 1 consists of Tracts 11 and 12.
    District 2 consists of the remainder of Tract 12.01.
    """

  report = """
    Total population: 1,201 in 8 units
    Ideal population: 600 1/2 for 2 districts

    District  Units  Population  Deviation  Percent  Contiguous
    1             6       1,005   +404 1/2  +67.36%  yes
    2             2         196   -404 1/2  -67.36%  yes

    error: line 1: Tract 12.01 Block 1001 comes before any district's heading, so it's ignored here
    error: line 2: Tract 12 comes before any district's heading, so it's ignored here
    2 errors.
    """

  expect run_on(block_chain, prose) == failed(report)
}
