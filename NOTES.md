# Notes

## Open questions
- **How is a district's description marked?** The spec doesn't say. It starts at a heading such as "District 4 consists of", and runs to the next heading or the end of the bill.
- **Should shorthand be expanded?** The spec says that units are listed by name, so "Tracts 1, 2 and 3", "Tract 1 through Tract 5" and "Block 7" under an earlier tract aren't expanded, and "except Tract 5" still names Tract 5. Units that shorthand leaves out are reported as named by no district.
- **Can the catalog hold both a tract and its blocks?** It doesn't say what contains what, so its units are taken to be separate pieces of land. Listing both counts those people twice.
- **Whose population is the ideal a share of?** The whole catalog's, including units that count for no district, so that a drafting slip doesn't move the target.

## Rules that must always hold
1. Where names overlap in the bill, the longest wins, and no word is part of two names.
2. A unit that's named in two districts is an error that names both, and counts for neither.
3. A district's population is the sum of the populations of its units, each counted once.
4. The ideal and the deviations are exact.
5. A district is reported contiguous exactly when the touching list connects all its units, without passing through any other unit.
6. No unit goes missing: each one counts for one district, or is reported as named by none or by several.
