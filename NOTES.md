# Notes

## Open questions about the spec
- Is it right to refuse an id that has one of the private-use characters U+10FE80-10FEFF? The ticket's
  list of what the report can't print leaves them out, but the report would show each as U+FFFD, so a
  ruling could go to the wrong outline, against rule 6. So they're refused like the others.

## Rules that must always hold
1. No cell is counted twice, whatever `--overlap`, `--min-pixels` and the rulings are.
2. When frames tile the whole specimen, every cell is counted, however curled its outline, and
   whatever `--overlap`, `--min-pixels` and the rulings are.
3. A cell that touches a frame's forbidden line, or its extensions, in any of a volume's slices is
   rejected by that volume.
4. Outlines are one cell just when a chain of links and joins connects them. A cell is counted at the
   depth where it first appears.
5. Outlines are linked just when they share a pixel in adjacent slices, aren't cut, and either are
   joined or share at least `--overlap` percent of the smaller one. By default any shared pixel links.
6. No report contradicts or ignores a ruling: joined outlines are in one cell, and cut ones never are.
7. Every borderline decision comes with its reason.
8. Every ambiguous link is listed for review, unless the pair has a ruling or a speck.
9. Nothing vanishes: every outline in the file is shown exactly once, either among the outlines of a
   cell or under Specks.
10. A cell is left out just when all its outlines cover fewer than `--min-pixels` pixels and no join
    names any of them. Just those outlines are specks. So one of that many pixels or more is never left
    out, and without the option none is.
11. A speck makes no cell, adds to no count, and gets no decision and no ambiguous link.
12. `--min-pixels` only removes whole cells. Every cell that stays has the same outlines, counting
    volume and decisions as without it, and the same rulings are refused.
13. The report warns that densities may be too high just when a counted cell is in slice 1 or reaches
    the image's edge.
14. The report prints every id as it is. An id that it can't print that way is refused.

## Other rules
- The forbidden line runs through a volume's own slices, and no deeper. So `--depth 1` judges a cell
  by its first outlines alone. In a deeper volume, a cell that drifts onto the line is counted by the
  frame that it drifts into.
- A cell in slice 1 is counted, with a remark. `--slices 2-N` leaves such cells out.
- There's no cap on a job's size.
- A frame or a depth at the end of its range is cut short, and its density uses the smaller volume.
- A step that's less than the frame is refused, since overlapping frames could count a cell twice.
- An outline that crosses itself covers all that it winds around. One or two points are an outline too.
- Outlines in one slice are never linked directly, even if they overlap.
- A volume gives a decision only for a cell that has a pixel inside it. It lists every such cell that
  it rejects. It lists one that it counts if that reaches the top or right edge, goes deeper, is in
  slice 1, or reaches the image's edge.
- A missing slice is suspected where one cell's outline has no link down, and overlaps another cell's
  outline two slices below that has no link up. A link to an outline under `--min-pixels` doesn't
  count here, even if a join names it. Longer gaps aren't looked for.
- Too little overlap is suspected where two cells' outlines overlap in adjacent slices, and the upper
  has no link down or the lower has no link up. Here a link to a small outline counts.
- Doubts are judged on the links that remain after `--overlap` and the rulings. A join of outlines
  that don't overlap in adjacent slices isn't a link, so it neither makes a branch nor ends a search
  for a missing slice.
- A small outline in a cell that stays isn't a speck, so it can be an arm of a branch, or one of a
  listed pair.
- A cut may name a speck. It's checked like any other, and is listed under Rulings.
- A second tracing is suspected where two cells share at least half of the smaller outline in a slice.
- Ambiguous links are listed for the whole specimen, even outside the frames.
- The order of outlines in the file changes nothing. Cells are listed by first slice, and then by id.
- A name in a ruling has to match exactly, so `a@02` isn't `a@2`.
- Rulings with several faults are refused for one of them. Of the cuts that don't hold, that's the
  first in the report's order. The order of pairs, and of the names in a pair, doesn't change which.
- Ids are compared character by character. So two valid ones can still look alike, such as a Latin and a
  Cyrillic `a`, or `a` with and without a space in front. A ruling has to copy the name exactly.
- An unknown field in either file is refused. Sizes go up to 100,000,000 pixels or slices, and
  `pixel_um` and `slice_um` from 0.000001 to 1,000,000, so that the arithmetic can't overflow.
