# Reviews

## 2027-01-07, at 8dc7124

### What was tried
- The 23 given cases, and about 100 bills and CSV files written by hand: the edges of lists, exceptions, remainders and headings, prose that resembles them, a bill given twice, files that are cut short, swapped or piped in, and the largest total.
- 20,000 random bills with lists, exceptions and remainders, under nine styles of block name. Each got the same report as when a separate script wrote it out in full.
- About 20,000 jumbles of the words that the reader looks for, and a bill with 135,000 different Unicode characters. None panicked.
- States of up to 675,000 blocks: in full, with lists, with remainders, with every unit claimed twice, with no touching pairs, with 50,000 districts, and with 50,000 blocks to a tract. Those took 1 to 16 seconds, and up to 1.1 GB. Item 7 below is a style that takes more.

Unless an example says otherwise, its catalog is as follows, and each unit touches the next.

    name,population,tract_name,block_number
    Tract 1 Block 1,100,Tract 1,1
    Tract 1 Block 2,100,Tract 1,2
    Tract 1 Block 3,100,Tract 1,3
    Tract 1 Block 4,100,Tract 1,4
    Tract 2,400,,

### Bugs
**1. A bill can pass with its first district missing, if that title isn't read as a heading.**

    The First District consists of Tract 1: Blocks 1 and 2.
    District 2 consists of the remainder of Tract 1, and Tract 2.

- Right answer: an error, and exit 1. The bill has districts of 200 and 600 people. README.md says that a title that isn't read as a heading is an error "if a unit is named after them and before the next heading". With the two lines swapped, it is one. NOTES.md gives that rule only "within a description", so the two pages differ, but the owner asked that a misread bill never pass.
- What it did: it showed one district of 800 people, with a deviation of 0, and ended with "No errors." and exit 0. The only hint was a note that Tract 1 comes before any heading.
- With a tract list there's no note either. This bill claims every unit twice, and gets the same table, "No errors." and exit 0:

      The First District consists of Tracts 1 and 2.
      District 2 consists of Tracts 1 and 2.

It only passes if the later districts take all of the first one's units, by a remainder or by naming them again.

**2. A tract's number loses its suffix after a number sign (minor).** The catalog has one unit, `Tract No. 12`.

    District 1 consists of Tract No. 12-North.

- Right answer: an unknown name, and exit 1, as "Tract 12-North" gets when the catalog has `Tract 12`. NOTES.md says that a name matches whole words only, and that a hyphen after a tract's number joins any word.
- What it did: it counted Tract No. 12 for District 1, with no note, and ended with "No errors." and exit 0. So did "Tract #12-North" and "Tract Number 12-North", with the catalog spelled to match.

### For the owner to decide
These follow README.md or NOTES.md, but could hurt a user. Each of 1 to 5 can end with "No errors.", and has no note unless it says so.

1. **A remainder hides a list that's cut short.** NOTES.md asks about "Blocks 1 - 3", but ordinary drafting does it too. In each of these, block 3 goes to the district that has "the remainder of Tract 1":
   - "Blocks 1 through 2, inclusive, and 3", "Blocks 1; 2; 3", "Blocks 1, 2 & 3" and "Blocks 1—3", with an em dash
   - numbers with only spaces or line breaks between them, or a page number such as "- 2 -" among them
   - "Blocks 1 through 2, except Block 2, and Block 3", where block 3 is read as part of the exception

   Should a number that's left unread after a list be an error? A tract list has the same gap: "Tracts 1 & 2" hides a second claim to Tract 2.
2. **Part of a tract is read as all of it,** so blocks that the bill leaves out aren't reported. That happens with "Tract 1: Blocks: 1, 2", "Tract 1: 1, 2" and "that part of Tract 1 north of Main Street". It also happens with "Tract 1, except 3 and 4" at the end of a description, and with "other than".
3. **A closing section belongs to the last district.** "SECTION 3. Tract 1 Block 4 is a prison." gives that block to the last district, and takes it out of another's remainder. Text in brackets, which an amending bill uses for what's struck out, is counted too.
4. **Districts can be invented or merged.** "School District 4:" and "Election District 4:" start a district, as "U.S. Congressional District 7" does. "SD 2:", "Distict 2 consists of" and "The second consists of" start none, and their units go to the district before. "In addition, District 1 takes in Tract 2", within District 2, gives Tract 2 to District 2, with a note.
5. **Two inputs that README.md rules out aren't refused.** A catalog that has both a tract and its blocks, without the tract columns, counts those people twice. A line number in the bill's margin can cut a list short, as in item 1.
6. **Some sound bills fail.** "The remainder of Tract 1, except Block 4" and "the rest of Tracts 1 and 2" start from whole tracts, so the blocks that another district lists are reported as claimed twice. The errors don't say that the wording is the cause.
7. **"Block 1000 of Tract 12", written for every block, takes much more memory** than README.md's "about 1 GB", if the catalog names its blocks another way. The bill rightly fails. But 675,000 blocks took 3.5 GB in tracts of 100 blocks, and 22 GB in tracts of 1,000, so a laptop may give no report.
