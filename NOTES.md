# Notes

## Open questions about the spec
- **In which slices does the forbidden line apply?** A cell can begin inside a frame and drift onto
  its forbidden line further down. Here the line runs through all the slices of one volume, and no
  deeper. So `--depth 1` judges a cell by its first outlines alone, as a disector does by hand. In
  a deeper volume, such a cell is counted by the frame that it drifts into, not the one it began in.
- **How should an ambiguous link count until it's reviewed?** Here any shared pixel between adjacent
  slices makes one cell, so two cells that touch in depth count as one, and the link is listed.
  So do neighbors that were traced along a shared border in two slices, which can make one cell of a
  packed tissue. A link could need half of the smaller outline instead, at the risk of counting a
  slanted cell twice. There's no way yet to overrule a link, other than to mend the tracing.
- **Does a cell in slice 1 first appear there?** Nothing above it can be checked. It's counted, as a
  tiling must count every cell, and its reason says so. `--slices 2-N` leaves such cells out.
- **Should a job that's too large be refused?** The spec gives no limit, so none is. A tiny file can
  ask for more memory than there is, by outlines that are tens of millions of rows high, or by frames
  so small that there are tens of millions of volumes. A cap would give a plain message instead, but
  would also refuse jobs that a larger machine could do.

## Rules that must always hold
1. No cell is counted twice.
2. When frames tile the whole specimen, every cell is counted, however curled its outline.
3. A cell that touches a frame's forbidden line, or its extensions, in any of a volume's slices is
   rejected by that volume.
4. Outlines that overlap in adjacent slices are one cell, counted at the depth where it first appears.
5. Every borderline decision comes with its reason.
6. Every ambiguous link is listed for review.

## Other rules
- A frame or a depth at the end of its range is cut short, and its density uses the smaller volume.
- A step that's less than the frame is refused, since overlapping frames could count a cell twice.
- An outline that crosses itself covers all that it winds around. One or two points are an outline too.
- Outlines in one slice are never linked directly, even if they overlap.
- A volume gives a decision only for a cell that has a pixel inside it. It lists every such cell that
  it rejects. It lists one that it counts if that reaches the top or right edge, goes deeper, is in
  slice 1, or reaches the image's edge.
- A missing slice is suspected where one cell's outline has no link down, and overlaps another cell's
  outline two slices below that has no link up. Longer gaps aren't looked for.
- A second tracing is suspected where two cells share at least half of the smaller outline in a slice.
- Ambiguous links are listed for the whole specimen, even outside the frames.
- The order of outlines in the file changes nothing. Cells are listed by first slice, and then by id.
- In the report, a control character in an id is shown as U+FFFD and a direction mark may be left
  out, so ids that differ only in those look alike.
- An unknown field in the file is refused. Sizes go up to 100,000,000 pixels or slices, and
  `pixel_um` and `slice_um` from 0.000001 to 1,000,000, so that the arithmetic can't overflow.
