# cellcount

Applies a microscopist's counting frame to traced cell outlines. It links outlines between slices
into cells, and counts each cell in the volume where it first appears, so none is counted twice.

    stet build    # writes tmp/main
    tmp/main examples/tissue.json --frame 100x100

The report has the counts and densities per volume, each cell with the volume that counts it, the
ambiguous links to review, and a reason for every borderline decision, such as:

    hook@2  d1r1c1  counted   reaches the accepting right edge
    hook@2  d1r2c2  rejected  touches the forbidden line's upward extension at (99, 72) in slice 2

`hook@2` is the cell whose first outline is `hook`, in slice 2. A volume is one frame held through a
range of slices, and `d1r2c2` is the one at depth 1, row 2 and column 2.

## Input

A JSON file, or `-` for standard input:

    {
      "image": {"width": 200, "height": 200, "slices": 4, "pixel_um": 0.5, "slice_um": 2},
      "outlines": [{"id": "a", "slice": 2, "points": [[30, 30], [45, 25], [55, 40]]}]
    }

Points are whole pixels, `[x, y]`, from `[0, 0]` at the top left. They're joined in order and closed,
and the outline covers the pixels on and inside that line. Slices are numbered from 1. An id has to be
unique in its slice, and plays no part in linking. `pixel_um` is a pixel's side and `slice_um` the
distance between slices, in micrometers.

## Frames

| Option | Meaning | Default |
|-|-|-|
| `--frame WxH` | each frame's size in pixels | one frame |
| `--step WxH` | from one frame's corner to the next, to sample with gaps | frames tile |
| `--depth N` | slices in each volume | all |
| `--x`, `--y`, `--slices FROM-TO` | the part to lay frames over, ends included | the whole image |

This samples four spaced frames, and keeps slice 1 only to look up which cells began higher:

    tmp/main examples/tissue.json --frame 60x60 --step 100x100 --slices 2-4

A volume counts a cell that has a pixel inside it, wasn't in an earlier slice, and neither touches
nor lies partly beyond the forbidden line in any of the volume's slices.

    #            # is the forbidden line. It runs through the pixels just outside the left and
    #.....       bottom edges, and extends up and down without end.
    #.....
    #.....       . is the inside. Its top and right edges accept.
    ######
         #

Outlines in adjacent slices are one cell if they share a pixel. Such a link is listed for review if
it's part of a branch, or shares less than half of the smaller outline. Two cells are listed if they
may be one with a slice missing, or one that was traced twice.

The exit code is 0 for a report, even with links to review, 1 for invalid outlines, 2 for a wrong
option or an unreadable file, and 3 if output was lost. All the work is done in memory: 437,000
outlines of 24 points took about 10 seconds and 1.7 GB.

## What's proved, and what's tested

Proved, for a cell that's any set of pixels:
- At most one volume of a grid counts it, and exactly one if all its pixels lie in the grid's volumes.
- With no range and no longer step, frames of any size cover the whole image and every slice.
- A volume never counts a cell that touches its forbidden line in one of its slices, or whose first
  slice is outside it. It always counts one that has a pixel inside, and none further left, further
  down or in an earlier slice.
- Each volume's total is the number of cells that this rule gives it.

Only tested:
- Which pixels an outline covers, which outlines make a cell, the reasons, and which links are
  ambiguous. These are compared with plain models on generated specimens, except for the missing-slice
  and traced-twice warnings and the wording of reasons, which have examples.
- Reading the file and the options, volumes and densities, and printing the report.

That points lie inside the image is checked when the file is read.
