# district-check

Checks the prose of a redistricting bill. It finds every tract and block that each district's description names, totals the populations, and reports each district's deviation from the ideal, any district that isn't contiguous, and any unit that's named in no district or in several.

## Running it

    stet build -o tmp/district-check
    tmp/district-check example/bill.txt example/units.csv example/touching.csv

The example bill has mistakes in it:

    Total population: 2,501 in 6 units
    Ideal population: 1,250 1/2 for 2 districts

    District  Units  Population  Deviation  Percent  Contiguous
    1             2       1,081   -169 1/2  -13.55%  no
    2             2       1,200    -50 1/2   -4.04%  yes

    error: Tract 13 (population 200) is named in District 1 (line 3) and District 2 (line 6), and counts for neither
    error: Tract 15 (population 20) is named in no district
    error: District 1 isn't contiguous: it's in 2 pieces
      - Tract 12
      - Tract 14 Block 1002
    3 errors.

It exits with 0 if the bill has no errors, 1 if it has some, 2 if an input can't be used, and 3 if the report couldn't be written. Read any `note:` lines too. They say how doubtful prose was read, and don't change the exit code.

A state with 675,000 blocks takes about 10 seconds and 1 GB of memory.

## The three files
All three are UTF-8.
- **The bill** is plain text, without line numbers in its margin. A description starts at a heading such as "District 4 consists of" or "District 4:", and runs to the next one. It has to name each unit in full, as the catalog does, though case, spacing and line breaks don't matter.
- **The catalog** is CSV, with the columns `name` and `population`.
- **The touching list** is CSV, with the columns `unit` and `neighbor`. A pair only has to be listed one way round.

NOTES.md has the finer rules.

## What's proved
- Of the names that were found, no two that are kept share a word, and one is only dropped for an overlapping name that's kept and is at least as long.
- Given the names that were read under each heading, a unit counts for a district exactly when that district names it and no other does. So no unit counts twice. Any other unit yields an error.
- A district's population is the sum over the units that count for it, and the total is the sum over the catalog.
- The ideal and the deviations are exact, and a percentage is the nearest hundredth.
- A district is judged contiguous exactly when no part of it is cut off from the rest, going by the touching list and using only its own units.

## What's only tested
Reading the CSV files, splitting the prose into words, finding and measuring the names, recognizing headings, listing a district's separate pieces, and the report's text and exit code. The name search and the whole command are also compared with slow models on generated inputs, and the built program is run on a large state.
