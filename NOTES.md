# Notes

## Rules that must always hold
These hold under any options and rulings.
1. No cell is counted twice. When frames tile the whole specimen, every cell is counted, however
   curled its outline.
2. A cell that touches a frame's forbidden line, or its extensions, in any of a volume's slices is
   rejected by that volume. A cell is counted at the depth where it first appears.
3. Outlines are one cell just when a chain of links and joins connects them. They're linked just when
   they share a pixel in adjacent slices, aren't cut, and either are joined or share at least
   `--overlap` percent of the smaller one.
4. No report contradicts or ignores a ruling: joined outlines are in one cell, and cut ones never are.
5. Every borderline decision comes with its reason.
6. Every ambiguous link is listed for review, unless the pair has a ruling or a speck.
7. `--min-pixels` only removes whole cells: just those whose outlines all cover fewer pixels than it,
   and are named by no join. Their outlines are the specks, which are listed under Specks, and get no
   count, decision or ambiguous link. Every other outline is shown in exactly one cell. The option
   changes no other cell's outlines, volume or decisions, nor which rulings are refused.
8. The report warns that densities may be too high just when a counted cell is in slice 1 or reaches
   the image's edge.
9. The report prints every id as it is. An id that it can't print that way is refused.

## Other rules
- In a volume of several slices, a cell that drifts onto the forbidden line is counted by the frame
  that it drifts into. `--depth 1` judges a cell by its first outlines alone.
- A frame or a depth at the end of its range is cut short, and its density uses the smaller volume.
- A step that's less than the frame is refused, since overlapping frames could count a cell twice.
- An outline that crosses itself covers all that it winds around. One or two points are an outline too.
- A volume gives a decision only for a cell that has a pixel inside it. It lists every such cell that
  it rejects. It lists one that it counts if that reaches the top or right edge, goes deeper, is in
  slice 1, or reaches the image's edge.
- A missing slice is suspected where one cell's outline has no link down, and overlaps another cell's
  outline two slices below that has no link up. A link to an outline under `--min-pixels` doesn't
  count here, even if a join names it. For every other doubt, it does.
- Doubts are judged on the links that remain after `--overlap` and the rulings. A join of outlines
  that don't overlap in adjacent slices isn't a link, so it neither makes a branch nor ends a search
  for a missing slice.
- Ambiguous links are listed for the whole specimen, even outside the frames.
- Cells are listed by first slice, and then by id, whatever the order of outlines in the file.
- Names are compared character by character, so `a@02` isn't `a@2`. Two valid ids can look alike, such
  as a Latin and a Cyrillic `a`, or `a` with and without a space in front.
- Rulings with several faults are refused for one of them. Of the cuts that don't hold, that's the
  first in the report's order. The order of pairs, and of the names in a pair, doesn't change which.
- An unknown field in either file is refused. Sizes go up to 100,000,000 pixels or slices, and
  `pixel_um` and `slice_um` from 0.000001 to 1,000,000, so that the arithmetic can't overflow. There's
  no other cap on a job's size.
