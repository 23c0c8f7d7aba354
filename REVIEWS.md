# Reviews

## 2027-01-08, at 019d3af

**No bug was found.** All of this was tried on the built program:
- 10,000 random specimens against a separate pixel-by-pixel model, with all the options mixed, N at
  and just over an outline's size, repeated and self-crossing outlines, and joins and cuts. Counts,
  densities, cells, verdicts, listed pairs, specks and refused cuts all agreed. The 16 given cases pass.
- Odd values for `--min-pixels`. Files that are cut short, doubled, empty, linked or piped, or have a
  BOM or a repeated key. The report as input. Ids with spaces, `@`, control characters and accents.
- The largest and smallest images and units, and a cell in the far corner.
- A million specks, one fused cell of 50,000 outlines among 50,000 specks, two curled outlines of
  400,000 points, and frames one pixel wide. None took over 5 seconds.

### For the owner to decide

Each of these can give a wrong count with `0 links to review`. All but the first follow rules in
README.md or NOTES.md. The image is 40x40 with 6 slices, and "6x6 at (5, 5)" is a square outline with
that top left corner.

1. **With `--rulings` given twice, the first file is ignored without a word.** Take `a@2` and `b@3`,
   both 5x5 at (2, 2). With a file that cuts them, there are 2 cells. Add a second `--rulings` with
   `{}`, and there's 1. The first file needn't even exist. The last value wins for `--min-pixels` too,
   as in many commands, but someone with a file for each round of review would lose answers. Should a
   repeat be refused, or the files merged?
2. **`--min-pixels` can split a real cell, and nothing points to it.** Take 6x6 at (5, 5) in slices 2
   and 5, with a waist of 2x2 at (7, 7) in slices 3 and 4. That's 1 cell, but `--min-pixels 5` counts
   2. The waist is under Specks, where it looks like any dust. Two slices that weren't traced at all
   do the same. Should a speck that overlaps a cell be marked, or longer gaps be looked for?
3. **One speck of dust can hide a doubt,** unless `--min-pixels` removes it. 10x10 at (5, 5) in slice 2
   and at (7, 7) in slice 4 are listed as maybe one cell with a slice missing. Add one pixel at (5, 5)
   in slice 3, and they're still counted as 2, but aren't listed. Likewise, under `--overlap 50`, a 2x2
   at (5, 5) in slice 3 hides the break between 10x10 at (5, 5) in slice 2 and at (11, 5) in slice 3.
   Should such a pair be listed even though one of them has another link?
4. **A slanted cell with one slice missing isn't listed** if the outlines on either side of the gap
   don't overlap. 6x6 at x = 1, 4, 10 and 13, in slices 1, 2, 4 and 5, is counted as 2.
5. **`--min-pixels` weakens the look-up slice.** A cell with a 2x2 tip in slice 1 and 6x6 in slice 2 is
   counted by `--slices 2-6 --min-pixels 5`, with no remark, though it began above those slices.
6. **A join overrides `--min-pixels`,** which is the open question in NOTES.md. Two single pixels that
   are joined count as a cell under `--min-pixels 5`, though the ticket calls both of them specks. The
   join is listed under Rulings, but nothing says that it kept them.

Two cells that are stacked squarely are also counted as one and not listed, as README.md says. Overlap
alone can't tell them apart.
