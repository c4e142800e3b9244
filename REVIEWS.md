# Reviews

## 2027-01-07, at 8dc7124

### What was tried
- The 23 given cases, and about 100 bills and CSV files written by hand: the edges of lists, exceptions, remainders and headings, prose that resembles them, a bill given twice, files that are cut short, swapped or piped in, and the largest total.
- 20,000 random bills with lists, exceptions and remainders, under nine styles of block name. Each got the same report as when a separate script wrote it out in full.
- About 20,000 jumbles of the words that the reader looks for, and a bill with 135,000 different Unicode characters. None panicked.
- States of up to 675,000 blocks: in full, with lists, with remainders, with every unit claimed twice, with no touching pairs, with 50,000 districts, and with 50,000 blocks to a tract. Those took 1 to 16 seconds, and up to 1.1 GB. Item 7 below is a style that takes more.

Unless an example says otherwise, its catalog is as follows, and each unit touches the next.

    name,population,tract_name,block_number
    Tract 1 Block 1,100,Tract 1,1
    Tract 1 Block 2,100,Tract 1,2
    Tract 1 Block 3,100,Tract 1,3
    Tract 1 Block 4,100,Tract 1,4
    Tract 2,400,,

### Bugs
**1. A bill can pass with its first district missing, if that title isn't read as a heading.**

    The First District consists of Tract 1: Blocks 1 and 2.
    District 2 consists of the remainder of Tract 1, and Tract 2.

- Right answer: an error, and exit 1. The bill has districts of 200 and 600 people. README.md says that a title that isn't read as a heading is an error "if a unit is named after them and before the next heading". With the two lines swapped, it is one. NOTES.md gives that rule only "within a description", so the two pages differ, but the owner asked that a misread bill never pass.
- What it did: it showed one district of 800 people, with a deviation of 0, and ended with "No errors." and exit 0. The only hint was a note that Tract 1 comes before any heading.
- With a tract list there's no note either. This bill claims every unit twice, and gets the same table, "No errors." and exit 0:

      The First District consists of Tracts 1 and 2.
      District 2 consists of Tracts 1 and 2.

It only passes if the later districts take all of the first one's units, by a remainder or by naming them again.

**2. A tract's number loses its suffix after a number sign (minor).** The catalog has one unit, `Tract No. 12`.

    District 1 consists of Tract No. 12-North.

- Right answer: an unknown name, and exit 1, as "Tract 12-North" gets when the catalog has `Tract 12`. NOTES.md says that a name matches whole words only, and that a hyphen after a tract's number joins any word.
- What it did: it counted Tract No. 12 for District 1, with no note, and ended with "No errors." and exit 0. So did "Tract #12-North" and "Tract Number 12-North", with the catalog spelled to match.

### For the owner to decide
These follow README.md or NOTES.md, but could hurt a user. Each of 1 to 5 can end with "No errors.", and has no note unless it says so.

1. **A remainder hides a list that's cut short.** NOTES.md asks about "Blocks 1 - 3", but ordinary drafting does it too. In each of these, block 3 goes to the district that has "the remainder of Tract 1":
   - "Blocks 1 through 2, inclusive, and 3", "Blocks 1; 2; 3", "Blocks 1, 2 & 3" and "Blocks 1—3", with an em dash
   - numbers with only spaces or line breaks between them, or a page number such as "- 2 -" among them
   - "Blocks 1 through 2, except Block 2, and Block 3", where block 3 is read as part of the exception

   Should a number that's left unread after a list be an error? A tract list has the same gap: "Tracts 1 & 2" hides a second claim to Tract 2.
2. **Part of a tract is read as all of it,** so blocks that the bill leaves out aren't reported. That happens with "Tract 1: Blocks: 1, 2", "Tract 1: 1, 2" and "that part of Tract 1 north of Main Street". It also happens with "Tract 1, except 3 and 4" at the end of a description, and with "other than".
3. **A closing section belongs to the last district.** "SECTION 3. Tract 1 Block 4 is a prison." gives that block to the last district, and takes it out of another's remainder. Text in brackets, which an amending bill uses for what's struck out, is counted too.
4. **Districts can be invented or merged.** "School District 4:" and "Election District 4:" start a district, as "U.S. Congressional District 7" does. "SD 2:", "Distict 2 consists of" and "The second consists of" start none, and their units go to the district before. "In addition, District 1 takes in Tract 2", within District 2, gives Tract 2 to District 2, with a note.
5. **Two inputs that README.md rules out aren't refused.** A catalog that has both a tract and its blocks, without the tract columns, counts those people twice. A line number in the bill's margin can cut a list short, as in item 1.
6. **Some sound bills fail.** "The remainder of Tract 1, except Block 4" and "the rest of Tracts 1 and 2" start from whole tracts, so the blocks that another district lists are reported as claimed twice. The errors don't say that the wording is the cause.
7. **"Block 1000 of Tract 12", written for every block, takes much more memory** than README.md's "about 1 GB", if the catalog names its blocks another way. The bill rightly fails. But 675,000 blocks took 3.5 GB in tracts of 100 blocks, and 22 GB in tracts of 1,000, so a laptop may give no report.

## 2027-01-07, a second review, at 1543192

The code hasn't changed since the review above, so its bugs and gaps are still open, and aren't repeated here. The examples use the same catalog, unless they give another.

### What was tried
- A sound bill, typeset in 3,042 ways: a line break, a page break, a page footer or another kind of space between each two words, and a hyphen or a soft hyphen between each two letters. Line breaks and spaces never gave a wrong pass. Hyphens and footers did, as in bug 3 and item 11.
- 3,000 random plans, with totals of up to 19 digits, compared with a separate script that uses exact fractions. The ideal, the table's rows, the counts of pieces and errors, and the exit code all agreed.
- About 150 inputs written by hand: headings in lower case and in other legal styles, voting districts, numbered paragraphs, footnote marks, accents, other ways to name blocks and tracts, and CSV files as spreadsheets save them. Each malformed CSV file was refused, with its line if it was UTF-8. A full or closed output gave exit 3.
- States of 675,000 blocks, as one long chain and with one block that touches all the others, took 3 seconds. With 70-character names in 254 counties they took 22 to 30 seconds and about 1.2 GB, which is about twice the time that README.md gives.

### Bugs
**3. Two districts become one if a heading is hyphenated at the end of a line.**

    Senate district 1 consists of Tract 1. Senate dis-
    trict 2 consists of Tract 2.

- Right answer: two districts of 400 people, as the bill gets without the break, or else an error and exit 1, as "Senate Dis-" gets with a capital. README.md says that a bill that may have been misread doesn't pass, and that a title that isn't read as a heading is an error if a unit is named after it. The bill has no mistake, and one such break is enough in a bill of any length.
- What it did: it showed one district of 800 people, with a deviation of 0, and ended with "No errors." and exit 0. There was no note. A soft hyphen before the line break does the same, and so does any other break in the word but "Dis-" and "Dist-" with a capital.

**4. Two districts become one under some titles with an ordinal.**

    District 1 consists of Tract 1.
    The second supervisorial district takes in Tract 2.

- Right answer: an error and exit 1, as "The second senate district takes in" and "The 2nd district takes in" get. NOTES.md says that "district" with an ordinal may be a heading, and is an error if a unit is named after it.
- What it did: the same as in bug 3, with no note. So did "The 2d district takes in", which is how legal writing spells 2nd, and "The second and third districts consist of".

### For the owner to decide
These follow README.md or NOTES.md, but could hurt a user. Each can end with "No errors.", and has no note unless it says so.

8. **A district that's named after its units is merged into the one before.** This is a natural way to write the last district. The bill gets one district of 800 people, and a note. Should a district that has no heading be an error even if no unit follows it?

       District 1 consists of Tract 1: Blocks 1 and 2.
       The remainder of Tract 1 and Tract 2 shall constitute District 2.

   Two more forms merge with no note: "The district numbered 2 consists of", and a quoted “District 1 takes in Tract 2.” within District 1, where District 2 was meant.
9. **A list of voting districts is passed over.** "Tract 1 and voting districts 7 and 8" names only Tract 1, so it hides a second claim to Voting District 7 and 8. With capitals, at the end of a description, it gets only a note about headings, even if the catalog has neither. "Tract: 2" hides a second claim in the same way.
10. **A tract list can name a tract that the bill doesn't.** With a catalog of Tract 1 to Tract 5, this gives Tract 2 to District 1, so nothing says that the bill left it out:

        District 1 consists of:
        1. Tracts 4 and 5, and
        2. Tract 3.
        District 2 consists of Tract 1.

    And "Tracts 11 and 12 North" names Tract 12, though the catalog has the longer Tract 12 North. That hides both a second claim to the one and the absence of the other.
11. **A page footer inside a heading changes the district.** A page number 7 between "District" and "2 consists of" makes it District 7. After a lower-case "district", "Page 7" merges it into the district before. README.md rules out line numbers, but not footers.
12. **A catalog's `tract_name` may be a bare number,** and then any such number in the prose names that whole tract. With tracts called 1, 2 and 3, "SECTION 2." gives tract 2 to the district before it, and the only hint is a note about the 1 of "SECTION 1." If a tract's number is also a district's, that heading is lost, and the bill may be refused for having none. Should such a name be refused?
13. **A block's own name can cut across two mentions.** If the blocks are called "Block 1, Tract 2" and so on, "Tract 1: Block 1, Tract 2" names all of Tract 1 and one block of Tract 2. It passes if another district has "the rest of Tract 2". A sound bill in the style "Tract 1, Block 1, Tract 2, Block 1" fails, with errors that don't point to the cause.
14. **"Tract 1: Block(s) 1, 2" is read as the whole tract,** which is one more form of item 2.
