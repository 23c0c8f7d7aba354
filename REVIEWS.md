# Reviews

The owner has since decided cases 1 to 10 below. README.md and NOTES.md have the rules that hold today.

## 2027-01-08, at 019d3af

**No bug was found.** All of this was tried on the built program:
- 10,000 random specimens against a separate pixel-by-pixel model, with all the options mixed, N at
  and just over an outline's size, repeated and self-crossing outlines, and joins and cuts. Counts,
  densities, cells, verdicts, listed pairs, specks and refused cuts all agreed. The 16 given cases pass.
- Odd values for `--min-pixels`. Files that are cut short, doubled, empty, linked or piped, or have a
  BOM or a repeated key. The report as input. Ids with spaces, `@`, control characters and accents.
- The largest and smallest images and units, and a cell in the far corner.
- A million specks, one fused cell of 50,000 outlines among 50,000 specks, two curled outlines of
  400,000 points, and frames one pixel wide. None took over 5 seconds.

### For the owner to decide

Each of these can give a wrong count with `0 links to review`. All but the first follow rules in
README.md or NOTES.md. The image is 40x40 with 6 slices, and "6x6 at (5, 5)" is a square outline with
that top left corner.

1. **With `--rulings` given twice, the first file is ignored without a word.** Take `a@2` and `b@3`,
   both 5x5 at (2, 2). With a file that cuts them, there are 2 cells. Add a second `--rulings` with
   `{}`, and there's 1. The first file needn't even exist. The last value wins for `--min-pixels` too,
   as in many commands, but someone with a file for each round of review would lose answers. Should a
   repeat be refused, or the files merged?
2. **`--min-pixels` can split a real cell, and nothing points to it.** Take 6x6 at (5, 5) in slices 2
   and 5, with a waist of 2x2 at (7, 7) in slices 3 and 4. That's 1 cell, but `--min-pixels 5` counts
   2. The waist is under Specks, where it looks like any dust. Two slices that weren't traced at all
   do the same. Should a speck that overlaps a cell be marked, or longer gaps be looked for?
3. **One speck of dust can hide a doubt,** unless `--min-pixels` removes it. 10x10 at (5, 5) in slice 2
   and at (7, 7) in slice 4 are listed as maybe one cell with a slice missing. Add one pixel at (5, 5)
   in slice 3, and they're still counted as 2, but aren't listed. Likewise, under `--overlap 50`, a 2x2
   at (5, 5) in slice 3 hides the break between 10x10 at (5, 5) in slice 2 and at (11, 5) in slice 3.
   Should such a pair be listed even though one of them has another link?
4. **A slanted cell with one slice missing isn't listed** if the outlines on either side of the gap
   don't overlap. 6x6 at x = 1, 4, 10 and 13, in slices 1, 2, 4 and 5, is counted as 2.
5. **`--min-pixels` weakens the look-up slice.** A cell with a 2x2 tip in slice 1 and 6x6 in slice 2 is
   counted by `--slices 2-6 --min-pixels 5`, with no remark, though it began above those slices.
6. **A join overrides `--min-pixels`,** which is the open question in NOTES.md. Two single pixels that
   are joined count as a cell under `--min-pixels 5`, though the ticket calls both of them specks. The
   join is listed under Rulings, but nothing says that it kept them.

Two cells that are stacked squarely are also counted as one and not listed, as README.md says. Overlap
alone can't tell them apart.

## 2027-01-08, at 3750d93

**No bug was found.** This review looked where the first didn't, on the built program:
- The pixels of 1,500 random outlines, against plain geometry. Every pixel on or inside the line is
  covered, and none that's over half a pixel outside it. Tracing backward, from another point, twice
  around or in another place changes nothing.
- The reasons and remarks for 28,747 pairs of a cell and a volume, with spaced frames and joins. Four
  interleaved samples always added up to the number of cells.
- Densities on a tissue whose density is known. See case 7.
- Numbers such as `3.0`, `1e1`, `"NaN"` and 2^64 + 1, points with three coordinates, malformed rulings,
  and odd frames, ranges and percentages. Each was read rightly, or refused with a message.
- Pipes that stall for 70 seconds on either side, blocking or not, a named pipe, closed streams, output
  that hits a size limit, a file name that isn't UTF-8, and an input padded to 4.5 GB.
- 100,000 outlines with Cyrillic, Chinese, Arabic or emoji ids, 300,000 joins in a chain or a star, a
  fault after 300,000 good outlines, a tissue's border around 20,000 cells, 2,000 tracings of one cell,
  a long spiral, and four million volumes. None took over 3 seconds.

### For the owner to decide

These follow README.md or NOTES.md, and are numbered on from the six above, with the same image unless
another is given.

7. **The default density is too high, and nothing warns of it.** Cells that are cut by the top of the
   stack or by any side of the image are all counted, as a tiling has to, but the volume is only the
   image's. Take cubes of 10 um, one in every 20 um cube, which is 125,000 per mm3, in an image of
   200x200x20 um (200x200 pixels, 10 slices). Averaged over 200 random placings, the report gave:

   | Options | `cells_per_mm3` | Error |
   |-|-|-|
   | none, or `--frame 50x50` | 192,719 | +54% |
   | `--slices 2-10` | 137,188 | +10% |
   | `--slices 2-10 --x 20-179 --y 20-179` | 124,783 | under 1% |

   Each such cell gets a remark, but the density gets none. README.md shows the look-up slice, and
   never says to leave a margin at the sides. Should it, or should the report mark these densities?
8. **`--overlap 50`, which README.md suggests for packed tissue, can miscount it with `0 links to
   review`.** Take two neighbors, 10x10 at (5, 5) and (15, 5) in slice 2, which both move 6 pixels
   right in slice 3, as when a slice is out of register. They're counted as 3: the right one is linked
   to the left one's lower outline, and that link hides both breaks. Unlike case 3, there's no dust to
   leave out. A fork is split silently too: 20x10 at (5, 5) in slice 2, over 6x6 at (5, 5) and (23, 5)
   in slice 3, is counted as 2. Without `--overlap`, both have links listed. Should an overlap that
   falls short be listed when just one of its outlines is a loose end?
9. **A cell that's traced twice isn't listed if the tracings share just under half.** 10x10 at (5, 5)
   and at (8, 8), in slice 2 alone, share 49 of 100 pixels, and are counted as 2 with nothing to review.
   Neighbors that share a border have far less in common. Should the threshold be lower?
10. **Ids that look alike can send a ruling to the wrong outline.** This is unlikely. Take 5x5 outlines:
    `a` followed by U+200E at (5, 5) and plain `a` at (20, 20) in slice 2, and `b` at (5, 5) in slice 3.
    The report shows `a@2 b@3` as a cell. Cutting that pair, as copied from the report, is accepted and
    listed, but the cell is still `a@2 b@3`. An id that ends in a carriage return can't be copied into
    a ruling either, though that's refused. Should ids with such characters be refused?
