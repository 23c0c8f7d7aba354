# Notes

## Open questions about the spec
- **In which slices does the forbidden line apply?** A cell can begin inside a frame and drift onto
  its forbidden line further down. Here the line runs through all the slices of one volume, and no
  deeper. So `--depth 1` judges a cell by its first outlines alone, as a disector does by hand.
- **How should an ambiguous link count until it's reviewed?** Here any shared pixel between adjacent
  slices makes one cell, so two cells that touch in depth count as one, and the link is listed.
  There's no way yet to overrule a link, other than to mend the tracing.
- **Does a cell in slice 1 first appear there?** Nothing above it can be checked. It's counted, as a
  tiling must count every cell, and its reason says so. `--slices 2-N` leaves such cells out.

## Rules that must always hold
1. No cell is counted twice.
2. When frames tile the whole specimen, every cell is counted, however curled its outline.
3. A cell that touches a frame's forbidden line, or its extensions, is rejected by that frame.
4. Outlines that overlap in adjacent slices are one cell, counted at the depth where it first appears.
5. Every borderline decision comes with its reason.
6. Every ambiguous link is listed for review.
