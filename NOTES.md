# Notes
README.md defines the terms that are used here.

## Rules that must always hold
1. Where names overlap in the bill, the longest wins, and no word is part of two names.
2. No unit goes missing. Each one counts for one district, or is an error because no district names it or several do. If several do, the error names them all, and the unit counts for none of them.
3. A district's population is the sum of the populations of its units, each counted once.
4. The ideal and the deviations are exact.
5. A district is reported contiguous exactly when the touching list connects all its units, without passing through any other unit.
6. Each mention goes to the heading before it, and there's exactly one district for each label.
7. A bill passes exactly when all of these hold:
   - Every unit counts for one district, and every district has units and is contiguous.
   - No unit or tract is named before the first heading.
   - No description has an unknown name, shorthand, a "part of" that's an error, a backward range, a remainder with nothing left or a doubtful heading that's an error.
   - No description has an unread number after a mention, and before the next mention, full stop or heading.
8. An error for shorthand, "part of", an unread number, a doubtful heading or a name before the first heading changes no figure in the table, and hides no other error.
9. Where whole tracts, lists, exceptions and remainders have no error, a bill gets the same report, but for line numbers, as if it named those units in full. A "part of" before a block list or an exception is replaced along with it, and a tract's remainders are all written out together.
10. An exception never takes a block from another mention.
11. A catalog's tract columns only matter to a bill that has a tract's name, a list, an exception or a remainder.

## Other rules
Names
- A name matches whole words only. Tract 12 isn't found in "Tract 123", "Tract 12.02", "Tract 12A" or "Tract 12-14".
- Punctuation has to match, so "Tract 1, Block 2" isn't Tract 1 Block 2. Invisible characters, and the style of a hyphen or an apostrophe, don't matter. Nor does spacing, unless it splits a word, as in "12 - A" for 12-A.
- A hyphen makes one word of a number and then a number or a single letter, as in 12-14 or 12-A. Apart from that, and the suffix of a tract, a block or a voting district, a hyphen parts words as a dash does, so "Adams County-Tract 2" names Tract 2, and "Miami-Dade" names Dade unless the catalog has the longer name.
- A name may be wrapped after a hyphen. Only the number of a tract, a block or a voting district stays one word across a blank line, and so does a broken "district" or "districts", even in a name. No other word that a typesetter has broken is mended.
- A name's length is its characters, not counting spaces. The longer of two that overlap wins even if it starts later.
- Naming a unit twice in one district isn't an error.
- In a description, "Tract", "Block" or "Block Group" (or a plural) and a number, with or without a sign such as "No." or "#", is an error unless it's part of a name from the catalog or of a list that's read.
- So is "Voting District" and a label, which is never a heading or a passing reference, and gets no other finding. That holds across a blank line, so a title that ends with "Voting" hides a "District 1" just below it.
- The error for a name or a listed tract before the first heading has the catalog's spelling. An unknown name there gets no finding.

Tracts and lists
- A whole tract, a remainder or a range names its blocks in the order of their numbers.
- A list's separator may be "and," as well as ", and". A comma with a digit on each side is part of a number, so "Blocks 1000,1002" is an error.
- Each item takes a suffix as any tract's or block's number does, so "Tracts 11 and 12-North" doesn't name Tract 12, and a range may be wrapped after its hyphen, even across a blank line.
- A block's own name only starts a list if it's exactly its tract's name, an optional colon or comma, "Block" and its number. With no more items and no exception after it, it's read as any unit's name is. Otherwise that block has the line of its number.
- A list doesn't stop at the listed block's own name. If block 1000 of Tract 12 is called just "Block 1000", then "Tract 12, Block 1000" names only that block.
- A mention takes one exception. Leaving out a block of the tract that the mention doesn't name isn't an error.
- An item of a tract list is looked up as "Tract" and that item, even after "Census Tracts".
- An error quotes a number as the bill writes it. A backward range has the line of its first number.

Remainders
- A block that a description names isn't left over, even if that's the remainder's own description, or the block counts for no district because two name it.
- A block is still left over if it's only named before the first heading, in an exception, or by a range that has an error.
- Words that are part of a name from the catalog start no remainder, so "Pilgrims Rest of Tract 12" names that unit and the whole tract.
- No other wording is a remainder, so "the remainder of said Tract 12" and "the rest of Tracts 12 and 13" name whole tracts.

Shorthand
- Shorthand is never expanded, so "Tract 1 through Tract 3" names two units, and "except Tract 3" names Tract 3.
- In a description, each of these words is an error, whatever its case, unless it's part of a name from the catalog or of a list or an exception that's read:
  - "except", "excepting", "excluding" or "not", if a mention comes later in that description;
  - "through", "thru" or "to", straight after a mention;
  - "of", straight after a block list or an exception's list, unless that list is only part of a block's own name.
- An unread number is an error even if an unknown name or a passing reference comes between the mention and it.
- "Part of" is an error even with both "the" and "Census" after it. A block's own name with no more items isn't a list, so "part of Tract 12 Block 1000" is an error.
- A mention counts in these rules even if it names no unit, though it then makes no doubtful heading an error. An unknown name is no mention, so "Tract 99 through" is just an unknown name, and so is a "Blocks 1, 2" that opens a sentence.

Headings
- A district is named by "District", an optional "No.", "Number" or "#", and a label: a number such as 7 or 12A, a capital letter or a Roman numeral. 07 and 7 are the same district, and so are 7-North and 7-South.
- That name is a heading if it opens a sentence, a clause after ; : or ), or a paragraph; if it has a line to itself; or if a colon, a dash or a verb such as "consists", "includes" or "shall be composed" follows it. Titles such as "The Senate" may come before it.
- So a "District 7" that starts a line of a double-spaced bill is a heading. And "District 1-" just above a list that starts with "1." is District 1-1.
- Within a description, any other reference to another district gets a note, and so does what may be a heading in another form. That's any other "District", "Subdistrict", "Dist." or plural with a capital, and "district" with an ordinal, a spelled number or a list after it. A district may refer to its own label without a note, unless a word such as "Second" or "School" comes first.
- Words that are part of a unit's name, as in Water District 3, are never a heading.
- Headings with the same label are one district, with a note if it already had units. So a bill for two chambers has to be checked one chamber at a time.
- Where README.md makes one of those notes an error, its words stay the same.
- A "district" or "districts" that gets no such note is an error or nothing. If one that's broken over a line looks like a heading, its note quotes the whole title, but its error quotes just that word, in one piece.
- A repeated heading's "also" only counts if a word follows it, and nothing comes between it and the label but an aside between commas and words such as "shall", "will" and "hereby". So it doesn't in "District 1 of the Senate also includes".
- A bill with no heading is refused.

The report
- The ideal is the total divided by how many districts the bill describes. The total is the whole catalog's, including units that count for no district.
- The errors for names before the first heading, shorthand, "part of", unread numbers, backward ranges, remainders with nothing left and doubtful headings come after the other errors and before the notes, together in the order of the text.
- A percentage has the sign of the exact deviation, as in -0.00%. It's "n/a" if the catalog has no people.
- A unit that no district names is an error, even if nobody lives there.
- A district with no units is an error, though it's shown as contiguous.
- A district's largest piece is shown by its first unit and a count, and its other pieces in full.

The CSV files
- The header row is required. Its two columns have to be there once each, in any order and any case, and others are ignored. A catalog's `tract_name` and `block_number` have to be there once each, or not at all.
- A touching pair can't have a tract that's divided into blocks, since that isn't a unit.
- Tracts' names are compared as units' names are, and a tract is spelled as in its first row. A block's number may be of any length.
- A population is written in digits alone, and the total has to be below 2^63.
- A blank name, two names that would match the same words, or a touching pair with a unit that isn't in the catalog stops the run, with the file and the line.
