# cellcount

cellcount counts the cells in a stack of microscope slices, and works out how many there are per cubic
millimeter. You give it the outlines that you traced in each slice.

Counting outlines would give too many, since one cell shows in several slices, and can lie across the
border between two fields. So cellcount links overlapping outlines into cells, and applies a
microscopist's counting frame, which gives each cell to one field, at the depth where it first appears.
It explains each borderline decision, and lists the doubtful links for you to review.

## A first count

Run these in the project's folder. The first builds the command as tmp/main, and the second counts the
example, which has 4 slices of 200 by 200 pixels, in frames of 100 by 100.

    stet build
    tmp/main examples/tissue.json --frame 100x100

It prints this report:

    7 outlines, 4 cells, 4 counted, 2 links to review
    Densities may be too high. Counted cells in slice 1 or at the image's edge: 1

    Counts per volume
    volume  x        y        slices  cells    um3  cells_per_mm3
    d1r1c1  0-99     0-99     1-4         3  20000         150000
    d1r1c2  100-199  0-99     1-4         0  20000              0
    d1r2c1  0-99     100-199  1-4         0  20000              0
    d1r2c2  100-199  100-199  1-4         1  20000          50000
    total                                 4  80000          50000

    Cells
    cell     counted_in  outlines
    fork@1   d1r2c2      fork@1 left@2 right@2
    hook@2   d1r1c1      hook@2
    round@2  d1r1c1      round@2 round@3
    wide@2   d1r1c1      wide@2

    Borderline decisions
    cell    volume  decision  reason
    fork@1  d1r2c2  counted   is in slice 1, with no slice above to check
    hook@2  d1r1c1  counted   reaches the accepting right edge
    hook@2  d1r1c2  rejected  touches the forbidden line's left edge at (99, 72) in slice 2
    hook@2  d1r2c2  rejected  touches the forbidden line's upward extension at (99, 72) in slice 2
    wide@2  d1r1c1  counted   reaches the accepting right edge
    wide@2  d1r1c2  rejected  touches the forbidden line's left edge at (99, 14) in slice 2

    Ambiguous links
    first   second   shared_pixels  treated_as  reason
    fork@1  left@2   336            one cell    the first overlaps several outlines below
    fork@1  right@2  336            one cell    the first overlaps several outlines below

The answer is in the `total` row: there are 4 cells in 80,000 cubic micrometers, which is 50,000 per mm3.
Each row above it is a volume, which is one frame held through a range of slices. `d1r2c2` is the one at
depth 1, row 2 and column 2.

`hook@2` is the outline whose id is `hook`, in slice 2, and a cell goes by the name of its first outline.
That cell reaches three volumes, and the decisions say why just one counts it. The sections below explain
the warning in the second line, and what to do about the two links to review.

## Input

The outlines come from a JSON file like this one. To read standard input, give `-` as its name.

    {
      "image": {"width": 200, "height": 200, "slices": 4, "pixel_um": 0.5, "slice_um": 2},
      "outlines": [{"id": "a", "slice": 2, "points": [[30, 30], [45, 25], [55, 40]]}]
    }

Points are whole pixels, `[x, y]`, from `[0, 0]` at the top left. They're joined in order and closed,
and the outline covers the pixels on and inside that line. Slices are numbered from 1. `pixel_um` is a
pixel's side and `slice_um` the distance between slices, in micrometers.

An id plays no part in linking. It has to be unique in its slice, and can't be blank. Nor can it have a
character that the report can't print as it is: U+0000-001F, U+007F-009F, U+061C, U+200E, U+200F,
U+2028-202E, U+2066-2069 or U+10FE80-10FEFF. The message then gives its slice and the first of those.

## Frames

| Option | Meaning | Default |
|-|-|-|
| `--frame WxH` | each frame's size in pixels | one frame |
| `--step WxH` | from one frame's corner to the next, to sample with gaps | frames tile |
| `--depth N` | slices in each volume | all |
| `--x`, `--y`, `--slices FROM-TO` | the part to lay frames over, ends included | the whole image |

This samples four spaced frames, and keeps slice 1 only to look up which cells began higher:

    tmp/main examples/tissue.json --frame 60x60 --step 100x100 --slices 2-4

A volume counts a cell that has a pixel inside it, wasn't in an earlier slice, and neither touches
nor lies partly beyond the forbidden line in any of the volume's slices.

    #            # is the forbidden line. It runs through the pixels just outside the left and
    #.....       bottom edges, and extends up and down without end.
    #.....
    #.....       . is the inside. Its top and right edges accept.
    ######
         #

## Densities that are too high

A cell that's cut off by the top of the stack, or by a side of the image, may really belong to the tissue
next to it. Nothing in the image can show that, so the cell is counted, while the volume is only the
image's. The excess is largest in a thin or small stack: at 200x200x20 um, a tissue with 125,000 cells
per mm3 averaged 194,850. If any counted cell is in slice 1 or reaches the image's edge, the report's
second line says how many do:

    Densities may be too high. Counted cells in slice 1 or at the image's edge: 1

To avoid the excess, keep slice 1 as a look-up slice, and leave a margin on all four sides that's wider
than a cell. The example's largest cell is 59 pixels across, so this leaves 60:

    tmp/main examples/tissue.json --slices 2-4 --x 60-139 --y 60-139

With a look-up slice and margins of 20 um, the same stacks averaged 123,611.

## Which outlines are one cell

| Option | Meaning | Default |
|-|-|-|
| `--overlap P` | the percentage of the smaller outline that a link needs, a whole number from 0 to 100 | 0 |
| `--rulings FILE` | your own answers, as pairs of outlines to join or cut | none |

Outlines in adjacent slices are linked if they share a pixel, and at least P percent of the smaller
one's pixels. By default one shared pixel fuses two neighbors, so **for packed tissue, try
`--overlap 50`.**

A link is listed for review if it's part of a branch, or shares less than half of the smaller outline.
Two cells are listed if they may be one with a slice missing, or one with too little overlap. They're
also listed if they share at least half of the smaller outline in a slice, since they may be one cell
that was traced twice. To settle those, go around like this:

1. **Count,** with `tmp/main examples/tissue.json`. It finds 4 cells, and 2 links to review.
2. **Review** the pairs under `Ambiguous links`, against your images.

       first   second   shared_pixels  treated_as  reason
       fork@1  left@2   336            one cell    the first overlaps several outlines below
       fork@1  right@2  336            one cell    the first overlaps several outlines below

3. **Rule.** If `right@2` is a cell of its own, say so in rulings.json:

       {"join": [], "cut": [["fork@1", "right@2"]]}

4. **Count again,** with `tmp/main examples/tissue.json --rulings rulings.json`. Now it finds 5 cells,
   and nothing to review, since cutting one arm of the fork clears the other. The report ends with
   your rulings. A ruling can raise a new doubt too, so go around until none is left.

A name is an outline's id, then `@`, then its slice. Either list may be left out, order doesn't matter,
and a repeat counts once. A pair with a ruling is never listed for review.
- A **join** makes any two outlines one cell, in whatever slices. If they overlap in adjacent slices,
  they're also linked, whatever P is.
- A **cut** says that any two outlines are different cells, and removes their link if they have one.
  If other links or joins still make them one cell, there's no report. The message gives a shortest
  such chain, such as `top@2 - left@3 - base@4 - right@3`, so that you can see what else to cut.

Overlap alone can't settle everything:
- A high P can split a slanted cell, which is then counted as two or more. The two outlines are listed
  for too little overlap if the upper has no link down, or the lower has no link up.
- Two cells that are stacked squarely stay linked, and aren't listed, until you cut them.

These can each count one cell as two, and are **not listed,** so look for them yourself:
- Too little overlap isn't listed if the upper outline has another link down, and the lower another up.
- A missing slice isn't listed if its two sides don't overlap, or if either is linked to an outline in
  the gap. That outline can be dust, unless it's under `--min-pixels`.
- A gap of two or more slices isn't listed.
- A second tracing isn't listed if it shares under half of the smaller outline.

## Leaving out specks

Automatic tracing picks up dust, and each speck would be counted as a cell. With `--min-pixels N`, a
whole number from 1 to 100,000,000, a cell is left out if all its outlines cover fewer than N pixels,
and those outlines are specks. Each outline is measured by itself, and whole, wherever the frames lie.
It still has to be valid.

Specks make no cell, add to no count, and get no decision or ambiguous link. The report's first line
ends with their number, and a section before any rulings lists them, for the whole specimen:

    5 outlines, 1 cell, 1 counted, 0 links to review, 3 specks left out
    ...
    Specks
    outline  pixels
    b@2      1
    z@2      4
    dust@4   1

- **Only whole cells are removed.** Cells are formed, and rulings are checked, just as without the
  option. So a cell keeps its small tip or waist, and any dust that's linked to it.
- **A join keeps its cell,** however small. A cut keeps nothing.
- In looking for a missing slice, a link to an outline under N pixels doesn't count, so that dust can't
  hide the gap.

## Exit codes and size

The exit code is 0 for a report, even with links to review, 1 for invalid outlines or rulings, 2 for a
wrong option or an unreadable file, and 3 if output was lost, or 141 if its reader closed the pipe.
An option that's given twice is wrong, even with the same value, so keep all your rulings in one file.
Rulings are invalid if they're malformed, name no outline, pair one with itself, both join and cut a
pair, or have a cut that doesn't hold.

All the work is done in memory: 100,000 outlines of 24 points took about 3 seconds and 540 MB. However
small the file, each pixel row of an outline takes about 100 bytes, and each volume about 400.
On 100,000 outlines, 10,000 rulings added about 0.2 seconds.

## What's proved, and what's tested

The compiler proves these rules for any outlines, options and rulings, in every run that finishes:
- No cell is counted twice. When the frames tile the whole specimen, every cell is counted exactly once,
  however curled it is. The frames lie where you asked, and each one's total is the cells that it counts.
- A volume never counts a cell that touches its forbidden line, or that first appears outside its
  slices. Each borderline decision agrees with the count, and the reason for a rejection is true.
- Outlines are linked, and made into cells, just as this page says. No report contradicts a ruling.
- No outline is lost. Each is either in one cell or a speck, and `--min-pixels` only removes whole cells.
- Unless a pair has a ruling or a speck, it's listed for review just when one of the doubts above applies.

A cell here is a group of linked or joined outlines. No proof can say that it's one real cell, which is
why the review matters. Nor do the proofs rule out a crash, or running out of memory.

The rest is only tested, and the proofs take it as given. That includes reading the files and options,
measuring which pixels an outline covers and shares, and printing the report, with its densities. It also
includes when a counted cell gets a remark or adds to the warning, and the chain that's given for a
refused cut. The tests compare whole reports with slow, plain models on generated specimens, and run
stacks of up to 100,000 outlines.

To check all of this, run `stet prove --thorough` and `stet test --thorough --scripts`. The main claims
are on `Census.new`, in src/census.stet, and `stet prove --list-claims` prints them all.
