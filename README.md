# district-check

Checks the prose of a redistricting bill. It finds every tract and block that each district's description names, totals the populations, and reports each district's deviation from the ideal, any district that isn't contiguous, and any unit that's named in no district or in several.

## Running it

    stet build -o tmp/district-check
    tmp/district-check example/bill.txt example/units.csv example/touching.csv

The example bill has mistakes in it:

    Total population: 2,501 in 6 units
    Ideal population: 1,250 1/2 for 2 districts

    District  Units  Population  Deviation  Percent  Contiguous
    1             2       1,081   -169 1/2  -13.55%  no
    2             2       1,200    -50 1/2   -4.04%  yes

    error: Tract 13 (population 200) is named in District 1 (line 3) and District 2 (line 6), and counts for neither
    error: Tract 15 (population 20) is named in no district
    error: District 1 isn't contiguous: it's in 2 pieces
      - Tract 12
      - Tract 14 Block 1002
    3 errors.

It exits with 0 if the bill has no errors, 1 if it has some, 2 if an input can't be used, and 3 if the report couldn't be written. Read any `note:` lines too. They say how doubtful prose was read, and don't change the exit code.

A bill that may have been misread doesn't pass. These are errors:
- Shorthand in any form but those under "Tracts and lists" below, such as "Tract 1 through Tract 3", "Tract 1, 2 and 3" or "except Tract 3". NOTES.md lists the words, and others, such as "other than", aren't noticed.
- An unread number, such as the last one in "Blocks 1000 - 1002", "Blocks 1000; 1001", "Block(s) 1000" or "Tracts 11 & 12". That's a word that starts with a digit, and isn't part of a name (known or unknown), a list or a district's label. One that's alone in parentheses, or straight after "Section", doesn't count. In a description, the first one after a unit's name, a tract's name, a remainder or a list is an error, if it comes before the next of those, full stop or heading.
- Part of a unit or a tract, as in "the part of Tract 12 north of Main Street". That's "part", "portion" or a plural, then "of", an optional "the" or "Census", and a unit's name, a tract's name, a remainder or a tract list. It's no error if a block list or an exception is read with that name, or if those words belong to a name in the catalog.
- Words that may start another district, if a unit is named after them and before the next heading. They are a title that isn't read as a heading, such as "The Second District", a reference to a district that has no heading, or a district's heading repeated without "also", as in "District 1 shall also include".
- Any other "district" or "districts" in a description, if a unit is named after it and before the next heading, as in "The second supervisorial district takes in". That leaves out headings, references by label, and names.
- A unit's or a tract's name before the first heading, or an item of a tract list there that the catalog has. It may belong to a district whose title wasn't read, such as "The First District".
- A "Voting District 7" that isn't in the catalog.
- A suffix that the catalog doesn't have, as in "Tract No. 12-North" or "Voting District 7-East". A hyphen joins any word to the number of a tract, a block or a voting district, with or without a sign such as "No." or "#".

These errors can be false alarms, as for a year, a page number or an item's "2." after a name, "the district line" in the middle of a description, or a tract in the act's title. To clear one, reword your copy of the bill and run the check again.

A misread bill can still pass. These go unnoticed, with no error or note:
- Part of a tract in other words, such as "Tract 12 north of Main Street" or "part of said Tract 12". The whole tract is counted.
- A title without the word "district", such as "SD 2:" at the start of a sentence. Its units go to the district before it.
- Other prose that passes for a heading, such as "U.S. Congressional District 7".
- A number that's spelled out, is alone in parentheses, or comes after a full stop. An abbreviation's dot is a full stop, unless it's in a name or a district's label, so the 1001 of "Blocks 1000 and No. 1001" goes unnoticed.
- "Part of the rest of Tract 11", if Tract 11 is a unit. The whole unit is counted.
- A suffix after a spaced dash or a label in letters, as in "Tract 12 - North" or "Voting District B-East".

So check that the table has the districts that you expect.

A state with 675,000 blocks takes 10 to 30 seconds and about 1 GB of memory if each is named in full, and less if the bill uses tracts and lists.

## The three files
All three are UTF-8.
- **The bill** is plain text, without line numbers in its margin. A description starts at a heading such as "District 4 consists of" or "District 4:", and runs to the next one. It names each unit in full, as the catalog does, or in one of the forms below. Case doesn't matter, and nor do spacing and line breaks between words. "District" or "districts" may be broken at a line's end by a hyphen, soft or not.
- **The catalog** is CSV, with the columns `name` and `population`. Its units are separate pieces of land, so it mustn't list both a tract and that tract's blocks. That isn't checked, and would count those people twice.

  It may also have the columns `tract_name` and `block_number`. A row that fills both is a block of that tract, whatever its own name, and other rows leave both blank. A block's number is digits alone, and is compared by value. The catalog is refused if it has one of the two without the other, a bad number, a number twice in one tract, or a tract with a unit's name.
- **The touching list** is CSV, with the columns `unit` and `neighbor`. A pair only has to be listed one way round.

## Tracts and lists
A description may use these forms, in any case. All but the last need the catalog's `tract_name` and `block_number`.

| Form | Example | What it names |
|-|-|-|
| A whole tract | Tract 12 | All its blocks |
| A block list | Tract 12: Blocks 1000, 1002 through 1005, and Block 1009 | Just those blocks |
| | Tract 12 Block 1000, 1002-1005 | Just those blocks, even if "Tract 12 Block 1000" is that block's own name |
| An exception | Tract 12, except Blocks 1003 and 1004 | The tract's other blocks |
| | Tract 12: Blocks 1000 to 1009 excluding Block 1003 | The list's other blocks |
| A remainder | the remainder of Tract 12 | Its blocks that the bill doesn't give to a district elsewhere |
| A tract list | Tracts 11, 12.01 and 13 | Tract 11, Tract 12.01 and Tract 13, each a unit or a whole tract |

- A tract's name is found as a unit's is, and the longest name still wins.
- A block list follows a tract's name, directly or after a colon or a comma. It starts with "Block" or "Blocks", which may be repeated before any number.
- Items are separated by a comma, "and", or both. A list stops before any other name from the catalog.
- A range is two numbers joined by "through", "thru", "to" or an unspaced hyphen. It names the tract's blocks from one end to the other, inclusive, and may span gaps.
- An exception is "except", "except for", "excepting" or "excluding", and then a block list. It follows a tract's name or its list, directly or after a comma, and leaves those blocks out of that mention alone.
- A remainder is "remainder of", "balance of" or "rest of", an optional "Census", and a tract's name. If a block list or an exception follows that name, or the name is a unit's, it's read as if those words weren't there.
- A tract's leftover blocks are those that no description names, before the remainder or after it, other than by a remainder. That may be all of them. So two districts that ask for one tract's remainder both claim its blocks.
- A tract list's items are words that start with a digit. It takes no range, block list or exception.
- A unit's line is that of the name, the number or the start of the range that names it. In a remainder, it's that of the tract's name.
- Before the first heading, a mention counts for nothing, and block lists, exceptions and remainders aren't read.

These are errors, and the rest of the list is still read:
- An item or a range's end that the catalog doesn't have.
- A backward range, such as "1005 to 1002". A range with either error names nothing, and in an exception it leaves nothing out.
- "of" straight after a block list, as in "Tract 11, Block 1000 of Tract 12", unless that list is only part of a block's own name.

A remainder with nothing left is an error too.

A remainder also takes any block that a list was meant to have and doesn't, so that block isn't reported as named in no district. A number that the list leaves unread is an error, but not one that's missing, or that comes after a full stop. So proofread the lists of a tract that has a remainder.

NOTES.md has the finer rules.

## What's proved
The proofs cover the middle of the job, in every run that finishes. They take as given the two CSV files as they were read, and the names, lists, remainders, headings and doubtful words that were recognized in the bill. So a bill that's misread can still pass. They cover the figures and errors that are worked out, but of the printed report, only whether it ends with "No errors."

Below and in NOTES.md, a mention is a unit's name, or one of the forms under "Tracts and lists".

The verdict
- The report ends with "No errors." exactly when all of these hold:
  - Each unit of the catalog is named in exactly one district.
  - Each district has units, and is contiguous.
  - No description has an unknown name.
  - No unit or tract was found before the first heading.
  - Nothing that was found in a description is shorthand, a backward range, a remainder with nothing left, or words that may start another district, by the rules in NOTES.md.
- An error for doubtful words, or for a name before the first heading, hides no error about a unit or a district, and changes no figure.
- Once a bill has been checked, the command prints the report and nothing else. It exits with 0 for "No errors." and 1 otherwise, or with 3 if the report couldn't be written.

Reading the bill
- Where names overlap, the longest wins, and the earlier wins a tie. A name only loses to one that's kept, and no word is part of two names or two mentions.
- A unit's name that's kept names just that unit, unless it's a block's name within a longer mention of a tract. Any other mention starts at a tract's name, at "Tracts", or at "remainder", "balance" or "rest".
- A district gets exactly the units of the mentions under its headings. A mention before the first heading counts for no district.
- A unit's name before the first heading fails the bill, unless it's within a longer mention. So does any other mention there in which a unit or a tract was found. Finding those is only tested.
- An unread number after a mention in a description, and before the next mention, full stop or heading, fails the bill.
- A block list picks exactly the blocks that its items cover, and a tract with no list picks all of its blocks. An exception leaves out exactly those that it covers. A range that's backward or has an unknown end covers nothing, and is found to be an error. This rule is proved on its own, and applying it to each mention is only tested.
- A remainder names exactly the blocks of its tract that no description names in another way. So it leaves none of them unnamed, and only another remainder can dispute them. Working it out changes no other mention.
- Every heading starts a description, and an unknown name in a description, such as "Tract 99", fails the bill. Neither applies if it shares a word with a mention.
- There's exactly one district for each label, in the bill's order, and the deviations use that count.

Units and people
- Adding a unit to the catalog never replaces or changes another, and touching always goes both ways.
- A unit counts for a district exactly when that district names it and no other does, so no unit counts twice. Any other unit gets an error, which gives every district that names it.
- A district's number of units and its population are those of the units that count for it, and the total is the sum over the catalog. If every unit counts for a district, the districts add up to the total.
- The ideal and the deviations are exact. A percentage is the nearest hundredth, and the even one in a tie.

Contiguity
- A district is judged contiguous exactly when the touching list connects all its units, without passing through any other unit. A district that's split or empty gets an error.
- Each of a district's units is in exactly one of its pieces. Each piece is connected, has only that district's units, and touches none of its other pieces.

## What's only tested
- Reading the CSV files, including which blocks each tract has, and refusing an input that can't be used.
- Splitting the prose into words, which includes joining suffixes and mending a broken "district". Also searching for the names and measuring them, and deciding which words are a heading or an unknown name.
- Reading whole tracts, lists, exceptions and remainders, comparing block numbers by value, and reading only names and tract lists before the first heading. So it's only tested that an exception never takes a block from another mention, and that a bill in these forms gets the same report as one in full.
- For a remainder, finding where the descriptions start, and noticing that nothing is left.
- Finding "part of", other shorthand but for unread numbers, doubtful headings and any other "district", whether a unit is named after them, and whether a heading says "also".
- That each unknown name, each name before the first heading and each doubtful word gets its own error, and that only the first unread number does. It's proved that they fail the bill when they should.
- The notes, the order of the errors and notes, and all line numbers.
- Passing the figures, the errors and the pieces to the report, and printing them.

The name search is compared with a slow search. The whole report is compared with a model on generated bills, which have a preamble, eleven forms of heading, repeated labels, passing references, broken words, shorthand, unread numbers, parts of tracts, voting districts, whole tracts, lists, exceptions, remainders, and overlapping, wrapped and unknown names. A bill is also retyped with other dashes, invisible characters and line endings, and has to read the same. The built program is also run on a large state, drafted in full, with lists and with remainders.

## What's checked at run time
It isn't proved that the command never panics. It checks as it runs that each name that's found lies within the bill and belongs to the catalog, and that indexes and sums are in range. If one of those checks failed, it would exit with 101 and print no report.
