// How the command reads headings, and reports words that may start another district.
import server/scenarios
import ../main { failed, passed, refused, run_on }
import ./samples { block_chain, chain, square }

test "a label is the same however it's spelled, and a unit in three districts counts for none"
    with scenarios {
  prose = """
    District No. 07: Tract 1 and Tract 4.
    District IV consists of Tract 2 and Tract 4.
    District #12a includes Tract 4.
    District 7 shall also include Tract 3.
    """

  report = """
    Total population: 460 in 4 units
    Ideal population: 153 1/3 for 3 districts

    District  Units  Population  Deviation   Percent  Contiguous
    7             2         220    +66 2/3   +43.48%  yes
    IV            1         110    -43 1/3   -28.26%  yes
    12A           0           0   -153 1/3  -100.00%  yes

    error: Tract 4 (population 130) is named in District 7 (line 1) and District IV (line 2) and District 12A (line 3), and counts for none of them
    error: District 12A has no units that count for it
    note: line 4: District 7 is read as continuing from line 1
    2 errors.
    """

  expect run_on(square, prose) == failed(report)
}

test "a heading may be hyphenated at the end of a line" with scenarios {
  prose = """
    Senate district 1 consists of Tract 11. Senate dis-
    trict 2 consists of Tract 12. Senate Dis\u{ad}
    trict 3 consists of Tract 12.01.
    """

  report = """
    Total population: 1,201 in 8 units
    Ideal population: 400 1/3 for 3 districts

    District  Units  Population  Deviation  Percent  Contiguous
    1             1         500    +99 2/3  +24.90%  yes
    2             5         505   +104 2/3  +26.14%  yes
    3             2         196   -204 1/3  -51.04%  yes

    No errors.
    """

  expect run_on(block_chain, prose) == passed(report)
}

test "notes say how doubtful prose was read, and don't fail the check" with scenarios {
  prose = """
    AN ACT to move a tract.
    DISTRICT 1
    District 1 consists of Tract 12, which is far from District 2, and Tract 12.01.
    District 2 consists of Block 1001 and Block 1002.
    District 1 also includes Tract 13. The Third District consists of no land.
    """

  report = """
    Total population: 3,601 in 5 units
    Ideal population: 1,800 1/2 for 2 districts

    District  Units  Population  Deviation  Percent  Contiguous
    1             3       2,350   +549 1/2  +30.52%  yes
    2             2       1,251   -549 1/2  -30.52%  yes

    note: line 3: District 2 is read as a passing reference, within District 1
    note: line 5: District 1 is read as continuing from line 3
    note: line 5: "Third District" isn't read as a heading, so District 1 continues
    No errors.
    """

  expect run_on(chain, prose) == passed(report)
}

test "a known district's name, an announced addition and a closing section only get notes"
    with scenarios {
  prose = """
    District 1 consists of Tract 1.
    District 2 consists of Tract 3, which borders District 1, and Tract 4.
    District 1 shall also include Tract 2.
    This act does not apply to the old District 9, except through 2030.
    """

  report = """
    Total population: 460 in 4 units
    Ideal population: 230 for 2 districts

    District  Units  Population  Deviation  Percent  Contiguous
    1             2         210        -20   -8.70%  yes
    2             2         250        +20   +8.70%  yes

    note: line 2: District 1 is read as a passing reference, within District 2
    note: line 3: District 1 is read as continuing from line 1
    note: line 4: District 9 is read as a passing reference, within District 1
    No errors.
    """

  expect run_on(square, prose) == passed(report)
}

test "an unread heading is an error if a unit comes after it" with scenarios {
  prose = """
    District 1 consists of Tract 1 and Tract 2.
    The Second District consists of Tract 3 and Tract 4.
    The clerk shall publish a map of each District.
    """

  report = """
    Total population: 460 in 4 units
    Ideal population: 460 for 1 district

    District  Units  Population  Deviation  Percent  Contiguous
    1             4         460          0    0.00%  yes

    error: line 2: "Second District" isn't read as a heading, so District 1 continues
    note: line 3: "District" isn't read as a heading, so District 1 continues
    1 error.
    """

  expect run_on(square, prose) == failed(report)
}

test "a district with no label is an error before a unit, since it may be a heading"
    with scenarios {
  prose = """
    District 1 consists of Tract 11.
    The second supervisorial district takes in Tract 12.
    The 3d district takes in Tract 12.01.
    """

  report = """
    Total population: 1,201 in 8 units
    Ideal population: 1,201 for 1 district

    District  Units  Population  Deviation  Percent  Contiguous
    1             8       1,201          0    0.00%  yes

    error: line 2: "district" isn't read as a heading, so District 1 continues
    error: line 3: "district" isn't read as a heading, so District 1 continues
    2 errors.
    """

  expect run_on(block_chain, prose) == failed(report)
}

test "a broken title is quoted in full in a note, and as one word in an error" with scenarios {
  prose = """
    District 1 consists of Tract 1 and, in the North Dis-
    trict, Tract 2, near the South Dis-
    trict and the Third District, by District 2, on the district line.
    District 2 consists of Tract 3 and Tract 4.
    """

  report = """
    Total population: 460 in 4 units
    Ideal population: 230 for 2 districts

    District  Units  Population  Deviation  Percent  Contiguous
    1             2         210        -20   -8.70%  yes
    2             2         250        +20   +8.70%  yes

    error: line 1: "District" isn't read as a heading, so District 1 continues
    note: line 3: District 2 is read as a passing reference, within District 1
    note: line 2: "South District" isn't read as a heading, so District 1 continues
    note: line 3: "Third District" isn't read as a heading, so District 1 continues
    1 error.
    """

  expect run_on(square, prose) == failed(report)
}

test "a reference to a district that has no heading is an error before a unit" with scenarios {
  prose = """
    District 1 consists of Tract 1 and Tract 2.
    "District 2 takes in Tract 3
    and not Tract 99, with Tract 3."
    """

  report = """
    Total population: 460 in 4 units
    Ideal population: 460 for 1 district

    District  Units  Population  Deviation  Percent  Contiguous
    1             3         330       -130  -28.26%  yes

    error: line 3: District 1 names "Tract 99", which isn't in the catalog
    error: Tract 4 (population 130) is named in no district
    error: line 2: District 2 is read as a passing reference, within District 1
    error: line 3: District 1 uses "not", which isn't understood: name each unit in full
    4 errors.
    """

  expect run_on(square, prose) == failed(report)
}

test "a repeated heading is an error if it adds units without saying also" with scenarios {
  prose = """
    District 7-North consists of Tract 1 and Tract 2.
    District 7-South consists of Tract 3 and Tract 4.
    """

  report = """
    Total population: 460 in 4 units
    Ideal population: 460 for 1 district

    District  Units  Population  Deviation  Percent  Contiguous
    7             4         460          0    0.00%  yes

    error: line 2: District 7 is read as continuing from line 1
    1 error.
    """

  expect run_on(square, prose) == failed(report)
}

test "a bill with no districts is refused" with scenarios {
  expect run_on(chain, each("", "Tract 12"))
    == refused(`bill: found no heading such as "District 1 consists of"`)
}

test "a bill whose titles are all unread is refused" with scenarios {
  prose = """
    The First District consists of Tract 11.
    The Second District consists of Tracts 12 and 12.01.
    """

  expect run_on(block_chain, prose)
    == refused(`bill: found no heading such as "District 1 consists of"`)
}
