# district-check

This command checks that the prose of a redistricting bill says what its drafters meant. It's for legislative staff, who have to know that before the vote. It finds every census tract and block that each district's description names, and totals their populations. It then reports each district's deviation from the ideal, any district that isn't contiguous, and any tract or block that's named in no district or in several.

## Running it
The command reads three files, and example/ has one of each. The first is the bill:

    AN ACT relating to the composition of council districts.

    Section 1. District 1 consists of Tract 12, Tract 13 and Tract
    14 Block 1002.

    Section 2. District 2 consists of Tract 12.01, Tract 13 and
    Tract 14 Block 1001.

The second is the catalog, which gives the name and population of each tract or block:

    name,population
    Tract 12,1000
    Tract 12.01,1150
    Tract 13,200
    Tract 14 Block 1001,50
    Tract 14 Block 1002,81
    Tract 15,20

The third is the touching list, which says which of them share a border:

    unit,neighbor
    Tract 12,Tract 13
    Tract 12.01,Tract 13
    Tract 12.01,Tract 14 Block 1001
    Tract 14 Block 1001,Tract 14 Block 1002
    Tract 14 Block 1002,Tract 15

From the top of this project, build the command and run it on those files:

    stet build -o tmp/district-check
    tmp/district-check example/bill.txt example/units.csv example/touching.csv

The example bill has mistakes in it, so the command prints this report:

    Total population: 2,501 in 6 units
    Ideal population: 1,250 1/2 for 2 districts

    District  Units  Population  Deviation  Percent  Contiguous
    1             2       1,081   -169 1/2  -13.55%  no
    2             2       1,200    -50 1/2   -4.04%  yes

    error: Tract 13 (population 200) is named in District 1 (line 3) and District 2 (line 6), and counts for neither
    error: Tract 15 (population 20) is named in no district
    error: District 1 isn't contiguous: it's in 2 pieces
      - Tract 12
      - Tract 14 Block 1002
    3 errors.

The command exits with 0 if the bill has no errors, 1 if it has some, 2 if an input can't be used, and 3 if the report couldn't be written. Read any `note:` lines too. They say how doubtful prose was read, and don't change the exit code.

A bill that's misread can still pass, as "Limits" explains below. So check that the table has the districts that you expect.

## The three files
All three are UTF-8.

**The catalog** is CSV, with the columns `name` and `population`. Each row is a *unit*, which is usually a tract or a block. Units are separate pieces of land, so the catalog mustn't list both a tract and that tract's blocks. That isn't checked, and would count those people twice.

The catalog may also have the columns `tract_name` and `block_number`, which let a bill name a tract's blocks together:

    name,population,tract_name,block_number
    Tract 11,500,,
    Tract 12 Block 1000,110,Tract 12,1000
    Tract 12 Block 1001,70,Tract 12,1001

A row that fills both is a block of that tract, whatever its own name, and other rows leave both blank. A block's number is digits alone, and is compared by value. The catalog is refused if it has one of the two without the other, a bad number, a number twice in one tract, or a tract with a unit's name.

**The touching list** is CSV, with the columns `unit` and `neighbor`. A pair only has to be listed one way round.

**The bill** is plain text, without line numbers in its margin. A *heading*, such as "District 4 consists of" or "District 4:", gives a district's *label*, which is 4 here. It starts a *description*, which runs to the next heading. Case doesn't matter, and nor do spacing and line breaks between words. "District" or "districts" may be broken at a line's end by a hyphen, soft or not.

## How a description names units
A *name* is a unit's or a tract's, as the catalog has it. Where names overlap, as "Tract 12" and "Tract 12.01" do, the longest wins. A *mention* is a unit's name, or one of the forms in this table. All but the last form need the catalog's `tract_name` and `block_number`.

| Form | Example | What it names |
|-|-|-|
| A whole tract | Tract 12 | All its blocks |
| A block list | Tract 12: Blocks 1000, 1002 through 1005, and Block 1009 | Just those blocks |
| | Tract 12 Block 1000, 1002-1005 | Just those blocks, even if "Tract 12 Block 1000" is that block's own name |
| An exception | Tract 12, except Blocks 1003 and 1004 | The tract's other blocks |
| | Tract 12: Blocks 1000 to 1009 excluding Block 1003 | The list's other blocks |
| A remainder | the remainder of Tract 12 | Its blocks that the bill doesn't give to a district elsewhere |
| A tract list | Tracts 11, 12.01 and 13 | Tract 11, Tract 12.01 and Tract 13, each a unit or a whole tract |

- A block list follows a tract's name, directly or after a colon or a comma. It starts with "Block" or "Blocks", which may be repeated before any number.
- Items are separated by a comma, "and", or both. A list stops before any other name from the catalog.
- A range is two numbers joined by "through", "thru", "to" or an unspaced hyphen. It names the tract's blocks from one end to the other, inclusive, and may span gaps.
- An exception is "except", "except for", "excepting" or "excluding", and then a block list. It follows a tract's name or its list, directly or after a comma, and leaves those blocks out of that mention alone.
- A remainder is "remainder of", "balance of" or "rest of", an optional "Census", and a tract's name. If a block list or an exception follows that name, or the name is a unit's, it's read as if those words weren't there.
- A tract's leftover blocks are those that no description names, before the remainder or after it, other than by a remainder. That may be all of them. So two districts that ask for one tract's remainder both claim its blocks.
- A tract list's items are words that start with a digit. It takes no range, block list or exception.
- A unit's line is that of the name, the number or the start of the range that names it. In a remainder, it's that of the tract's name.
- Before the first heading, only names and tract lists are read, and they count for no district.

NOTES.md has the finer rules.

## What's an error
A bill fails if a unit is named in no district or in several, or if a district has no units or isn't contiguous. A unit that's named in several districts counts for none of them. No deviation is an error, since the legal limit depends on the plan.

A bill also fails if a description asks for land that can't be found. In a list, the other items are still read.
- An *unknown name* looks like a unit's, but isn't in the catalog. Examples are "Tract 99", "Voting District 7", and a list's item or a range's end that the catalog doesn't have. A hyphen joins any word to the number of a tract, a block or a voting district, with or without a sign such as "No." or "#". So "Tract No. 12-North" is unknown if the catalog only has Tract No. 12.
- A range may not run backward, as "1005 to 1002" does. A range that's backward or has an unknown end names nothing, and in an exception it leaves nothing out.
- A remainder has to have some blocks left.

Finally, a bill fails if it has any of these signs that it may have been misread:
- It has *shorthand* in a form that isn't in the table above, such as "Tract 1 through Tract 3", "except Tract 3" or "Tract 11, Block 1000 of Tract 12". NOTES.md lists the words.
- It has an *unread number*, such as the last one in "Blocks 1000 - 1002", "Blocks 1000; 1001", "Block(s) 1000" or "Tracts 11 & 12". That's a word that starts with a digit, and isn't part of a mention, an unknown name or a district's label. One that's alone in parentheses, or straight after "Section", doesn't count. In a description, the first one after a mention is an error, if it comes before the next mention, full stop or heading.
- It asks for part of a unit or a tract, as in "the part of Tract 12 north of Main Street". That's "part", "portion" or a plural, then "of", an optional "the" or "Census", and a mention. It's no error if that mention has a block list or an exception, or if those words belong to a name.
- A description has words that may start another district, and names a unit after them. They are a title that isn't read as a heading, such as "The Second District", a reference to a district that has no heading, or a heading that's repeated. A repeated heading is no error if it says "also", as in "District 1 shall also include".
- A description has any other "district" or "districts", and names a unit after it, as in "The second supervisorial district takes in Tract 2". That leaves out references by label, and names.
- A name comes before the first heading, or a tract list there has an item that's in the catalog. It may belong to a district whose title wasn't read, such as "The First District".

These last errors can be false alarms, as for a year, a page number or an item's "2." after a name, "the district line" in the middle of a description, or a tract in the act's title. To clear one, reword your copy of the bill and run the check again.

## Limits
The command can misread these kinds of prose with no error to say so.

Where a district starts and ends:
- A closing section, or text in brackets, belongs to the description before it.
- Other prose can pass for a heading, so "School District 4:" and "U.S. Congressional District 7" each start a district.
- A misspelled heading starts no district, and nor does a title such as "SD 2:", or a district that's named after its units, as in "Tract 2 shall constitute District 2". Those units go to the district before.
- A page number inside a heading can change its label.

Which units are meant:
- Part of a tract in other words, such as "Tract 12 north of Main Street" or "part of said Tract 12", counts as the whole tract. "Part of the rest of Tract 11" gets no error either, if Tract 11 is a unit.
- Some shorthand isn't noticed, such as "other than Tract 3" and "Tract 1 - Tract 3".
- A number isn't noticed if it's spelled out, is alone in parentheses, or comes after a full stop. An abbreviation's dot is a full stop, unless it's within a name, known or unknown, or as in "District No. 2". So the 1001 of "Blocks 1000 and No. 1001" is missed.
- A suffix isn't noticed after a spaced dash or a label in letters, as in "Tract 12 - North" or "Voting District B-East".
- "The remainder of Tract 1, except Block 4" starts from the whole tract. In "except Block 2, and Block 3", both blocks are left out.
- A remainder takes any block that a list was meant to have and doesn't, so that block isn't reported as named in no district. Proofread the lists of a tract that has a remainder.
- A tract list can take the next paragraph's number for an item. It can also miss a longer name, so "Tracts 11 and 12 North" names Tract 12, even if the catalog has Tract 12 North.
- A name such as "Block 1, Tract 2" can cut across two mentions, as in "Tract 1: Block 1, Tract 2".
- A `tract_name` shouldn't be a bare number, since that number then names the tract wherever it appears.

A state with 675,000 blocks takes 10 to 30 seconds and about 1 GB of memory if each block is named in full, and less if the bill uses tracts and lists. Writing "Block 1000 of Tract 12" for every block of a state can take many GB, if the catalog names its blocks another way.

## What's proved
`stet prove` checks the rules below for every input. The proofs cover the middle of the job, in every run that finishes. They take as given the two CSV files as they were read, and the names, lists, remainders, headings and doubtful words that were recognized in the bill. So a bill that's misread can still pass. They cover the figures and errors that are worked out, but of the printed report, only whether it ends with "No errors."

### The verdict
- The report ends with "No errors." exactly when all of these hold:
  - Each unit of the catalog is named in exactly one district.
  - Each district has units, and is contiguous.
  - No description has an unknown name.
  - No name, and no item of a tract list that the catalog has, was found before the first heading.
  - Nothing that was found in a description is shorthand, an unread number, part of a unit or a tract, a backward range, a remainder with nothing left, or words that may start another district, by the rules above and in NOTES.md.
- An error for doubtful words, or for a name before the first heading, hides no error about a unit or a district, and changes no figure.
- Once a bill has been checked, the command prints the report and nothing else. It exits with 0 for "No errors." and 1 otherwise, or with 3 if the report couldn't be written.

### Reading the bill
- Where names overlap, the longest wins, and the earlier wins a tie. A name only loses to one that's kept, and no word is part of two names, or of two mentions in the descriptions.
- In a description, a unit's name that's kept names just that unit, unless it's a block's name within a longer mention of a tract. Any other mention starts at a tract's name, at "Tracts", or at "remainder", "balance" or "rest".
- A district gets exactly the units of the mentions under its headings. Text before the first heading gives it none.
- Any name that's kept before the first heading fails the bill. So does an item of a tract list there that the catalog has, but finding those items is only tested.
- An unread number after a mention in a description, and before the next mention, full stop or heading, fails the bill.
- A block list picks exactly the blocks that its items cover, and a tract with no list picks all of its blocks. An exception leaves out exactly those that it covers. A range that's backward or has an unknown end covers nothing, and is found to be an error. This rule is proved on its own, and applying it to each mention is only tested.
- A remainder names exactly the blocks of its tract that no description names in another way. So it leaves none of them unnamed, and only another remainder can dispute them. Working it out changes no other mention.
- Every heading starts a description, and an unknown name in a description, such as "Tract 99", fails the bill. Neither applies if it shares a word with a name or a mention.
- There's exactly one district for each label, in the bill's order, and the deviations use that count.

### Units and people
- Adding a unit to the catalog never replaces or changes another, and touching always goes both ways.
- A unit counts for a district exactly when that district names it and no other does, so no unit counts twice. Any other unit gets an error, which gives every district that names it.
- A district's number of units and its population are those of the units that count for it, and the total is the sum over the catalog. If every unit counts for a district, the districts add up to the total.
- The ideal and the deviations are exact. A percentage is the nearest hundredth, and the even one in a tie.

### Contiguity
- A district is judged contiguous exactly when the touching list connects all its units, without passing through any other unit. A district that's split or empty gets an error.
- Each of a district's units is in exactly one of its pieces. Each piece is connected, has only that district's units, and touches none of its other pieces.

## What's only tested
`stet test --scripts` runs the tests. These parts of the job are tested, and aren't proved:
- The command reads the CSV files, including which blocks each tract has, and refuses an input that can't be used.
- It splits the prose into words, which includes joining suffixes and mending a broken "district". It searches for the names, measures them, and decides which words are a heading or an unknown name.
- It reads whole tracts, lists, exceptions and remainders, and compares block numbers by value. So it's only tested that an exception never takes a block from another mention, and that a bill in these forms gets the same report as one in full.
- It notices that a remainder has nothing left.
- It finds "part of", other shorthand, doubtful headings and any other "district". It works out whether a unit is named after them, and whether a heading says "also".
- It gives each unknown name, each name before the first heading and each doubtful word its own error, and gives one to only the first unread number. It's proved that they fail the bill when they should.
- It writes the notes, puts the errors and notes in order, and gives their line numbers.
- It passes the figures, the errors and the pieces to the report, and prints them.

The name search is compared with a slow search. The whole report is compared with a model on generated bills, which have a preamble, eleven forms of heading, repeated labels, passing references, broken words, shorthand, unread numbers, parts of tracts, voting districts, whole tracts, lists, exceptions, remainders, and overlapping, wrapped and unknown names. A bill is also retyped with other dashes, invisible characters and line endings, and has to read the same. The built program is also run on a large state, drafted in full, with lists and with remainders.

## What's checked at run time
It isn't proved that the command never panics. It checks as it runs that each name that's found lies within the bill and belongs to the catalog, and that indexes and sums are in range. If one of those checks failed, it would exit with 101 and print no report.
