# cellcount

Applies a microscopist's counting frame to traced cell outlines. It links outlines between slices
into cells, and counts each cell in the volume where it first appears, so none is counted twice.

    stet build    # writes tmp/main
    tmp/main examples/tissue.json --frame 100x100

The report has the counts and densities per volume, each cell with the volume that counts it, the
ambiguous links to review, and a reason for every borderline decision, such as:

    hook@2  d1r1c1  counted   reaches the accepting right edge
    hook@2  d1r2c2  rejected  touches the forbidden line's upward extension at (99, 72) in slice 2

`hook@2` is the cell whose first outline is `hook`, in slice 2. A volume is one frame held through a
range of slices, and `d1r2c2` is the one at depth 1, row 2 and column 2.

## Input

A JSON file, or `-` for standard input:

    {
      "image": {"width": 200, "height": 200, "slices": 4, "pixel_um": 0.5, "slice_um": 2},
      "outlines": [{"id": "a", "slice": 2, "points": [[30, 30], [45, 25], [55, 40]]}]
    }

Points are whole pixels, `[x, y]`, from `[0, 0]` at the top left. They're joined in order and closed,
and the outline covers the pixels on and inside that line. Slices are numbered from 1. An id has to be
unique in its slice, and plays no part in linking. `pixel_um` is a pixel's side and `slice_um` the
distance between slices, in micrometers.

An id is invalid if it has a character that the report can't print as it is: U+0000-001F, U+007F-009F,
U+061C, U+200E, U+200F, U+2028-202E, U+2066-2069 or U+10FE80-10FEFF. The message gives its slice and
the first such character.

## Frames

| Option | Meaning | Default |
|-|-|-|
| `--frame WxH` | each frame's size in pixels | one frame |
| `--step WxH` | from one frame's corner to the next, to sample with gaps | frames tile |
| `--depth N` | slices in each volume | all |
| `--x`, `--y`, `--slices FROM-TO` | the part to lay frames over, ends included | the whole image |

This samples four spaced frames, and keeps slice 1 only to look up which cells began higher:

    tmp/main examples/tissue.json --frame 60x60 --step 100x100 --slices 2-4

A volume counts a cell that has a pixel inside it, wasn't in an earlier slice, and neither touches
nor lies partly beyond the forbidden line in any of the volume's slices.

    #            # is the forbidden line. It runs through the pixels just outside the left and
    #.....       bottom edges, and extends up and down without end.
    #.....
    #.....       . is the inside. Its top and right edges accept.
    ######
         #

## Densities that are too high

A cell that's cut off by the top of the stack, or by a side of the image, may really belong to the tissue
next to it. Nothing in the image can show that, so the cell is counted, while the volume is only the
image's. The excess is largest in a thin or small stack: at 200x200x20 um, a tissue with 125,000 cells
per mm3 averaged 194,850. If any counted cell is in slice 1 or reaches the image's edge, the report's
second line says how many do:

    Densities may be too high. Counted cells in slice 1 or at the image's edge: 1

To avoid the excess, keep slice 1 as a look-up slice, and leave a margin on all four sides that's wider
than a cell. The example's largest cell is 59 pixels across, so this leaves 60:

    tmp/main examples/tissue.json --slices 2-4 --x 60-139 --y 60-139

With a look-up slice and margins of 20 um, the same stacks averaged 123,611.

## Which outlines are one cell

| Option | Meaning | Default |
|-|-|-|
| `--overlap P` | the percentage of the smaller outline that a link needs, a whole number from 0 to 100 | 0 |
| `--rulings FILE` | your own answers, as pairs of outlines to join or cut | none |

Outlines in adjacent slices are linked if they share a pixel, and at least P percent of the smaller
one's pixels. By default one shared pixel fuses two neighbors, so **for packed tissue, try
`--overlap 50`.**

A link is listed for review if it's part of a branch, or shares less than half of the smaller outline.
Two cells are listed if they may be one with a slice missing, one with too little overlap, or one that
was traced twice. To settle those, go around like this:

1. **Count,** with `tmp/main examples/tissue.json`. It finds 4 cells, and 2 links to review.
2. **Review** the pairs under `Ambiguous links`, against your images.

       first   second   shared_pixels  treated_as  reason
       fork@1  left@2   336            one cell    the first overlaps several outlines below
       fork@1  right@2  336            one cell    the first overlaps several outlines below

3. **Rule.** If `right@2` is a cell of its own, say so in rulings.json:

       {"join": [], "cut": [["fork@1", "right@2"]]}

4. **Count again,** with `tmp/main examples/tissue.json --rulings rulings.json`. Now it finds 5 cells,
   and nothing to review, since cutting one arm of the fork clears the other. The report ends with
   your rulings. A ruling can raise a new doubt too, so go around until none is left.

A name is an outline's id, then `@`, then its slice. Either list may be left out, order doesn't matter,
and a repeat counts once. A pair with a ruling is never listed for review.
- A **join** makes any two outlines one cell, in whatever slices. If they overlap in adjacent slices,
  they're also linked, whatever P is.
- A **cut** says that any two outlines are different cells, and removes their link if they have one.
  If other links or joins still make them one cell, there's no report. The message gives a shortest
  such chain, such as `top@2 - left@3 - base@4 - right@3`, so that you can see what else to cut.

Overlap alone can't settle everything:
- A high P can split a slanted cell, which is then counted as two or more. The break is listed if the
  upper outline has no link down, or the lower one has no link up.
- Two cells that are stacked squarely stay linked, and aren't listed, until you cut them.

These can each count one cell as two, and are **not listed,** so look for them yourself:
- A break whose ends both have other links.
- A missing slice whose two sides don't overlap, or a gap of two or more slices.
- A second tracing that shares under half of the smaller outline.

## Leaving out specks

Automatic tracing picks up dust, and each speck would be counted as a cell. With `--min-pixels N`, a
whole number from 1 to 100,000,000, a cell is left out if all its outlines cover fewer than N pixels,
and those outlines are specks. Each outline is measured by itself, and whole, wherever the frames lie.
It still has to be valid.

Specks make no cell, add to no count, and get no decision or ambiguous link. The report's first line
ends with their number, and a section before any rulings lists them, for the whole specimen:

    5 outlines, 1 cell, 1 counted, 0 links to review, 3 specks left out
    ...
    Specks
    outline  pixels
    b@2      1
    z@2      4
    dust@4   1

- **Only whole cells are removed.** Cells are formed, and rulings are checked, just as without the
  option. So a cell keeps its small tip or waist, and any dust that's linked to it.
- **A join keeps its cell,** however small. A cut keeps nothing.
- In looking for a missing slice, a link to an outline under N pixels doesn't count, so that dust can't
  hide the gap.

## Exit codes and size

The exit code is 0 for a report, even with links to review, 1 for invalid outlines or rulings, 2 for a
wrong option or an unreadable file, and 3 if output was lost, or 141 if its reader closed the pipe.
An option that's given twice is wrong, even with the same value, so keep all your rulings in one file.
Rulings are invalid if they're malformed, name no outline, pair one with itself, both join and cut a
pair, or have a cut that doesn't hold.

All the work is done in memory: 100,000 outlines of 24 points took about 3 seconds and 540 MB. However
small the file, each pixel row of an outline takes about 100 bytes, and each volume about 400.
On 100,000 outlines, 10,000 rulings added about 0.2 seconds.

## What's proved, and what's tested

The main claims are on `Census.new`, in src/census.stet, `overlaps`, in src/links.stet, and
`borderline`, in src/decisions.stet. All the proofs have these limits:
- **A cell here is a group of linked or joined outlines.** No proof says that it's one real cell. A
  real cell that's split into two groups is counted as two, and isn't always listed for review.
- **Measuring is only tested:** just which pixels an outline covers, how many those are, and how many
  two outlines share. The rules below take those as given.
- **Reading the files and options, and printing the report, are only tested.**
- They cover runs that finish, and don't rule out a panic or running out of memory.

Proved, for any outlines, options and rulings:
- **Outlines.** Well-formed outlines are accepted just when they lie inside the image, no id has a
  character that's taken to be unprintable, and no slice has an id twice. None is lost or added. Each
  covers its own points, and has pixels only in its slice of the image.
- **Specks.** A cell is left out just when all its outlines have fewer pixels than `--min-pixels` and no
  join names any of them, and just those outlines are specks. At `--min-pixels 1`, none is. The option
  has no other part in the rules for links, cells, rulings, counts and decisions.
- **Links.** Two outlines are linked just when they overlap in adjacent slices, they aren't cut, and
  they're either joined or share as much as `--overlap` asks.
- **Cells.** A speck is in no cell, and every other outline is in exactly one. A cell's pixels are those
  of its outlines. Two outlines that aren't specks are in the same cell just when a chain of links and
  joins connects them.
- **Rulings.** Joined outlines are in one cell, and cut ones never are. A cut is refused for not
  holding just when a chain still connects its pair.
- **Frames.** One starts at every step of the range, with the size asked for, or cut short at the
  range's end. Frames are refused just when a range leaves the image or a step is less than a frame.
- **Counts.** No cell is counted twice. Without `--x`, `--y`, `--slices` or gaps between frames, every
  cell is counted exactly once. Each volume's total is the number of cells that it counts.
- **The counting rule.** A volume never counts a cell that touches its forbidden line in one of its
  slices, or whose first slice is outside it. It always counts a cell that has a pixel inside it, if
  no part of the cell is left of the frame, past its bottom edge, or in an earlier slice.
- **Decisions.** A volume gives one for each cell that has a pixel inside it, unless it counts the
  cell with no remark. The verdict agrees with the count, and the reason for a rejection is true.
- **The warning on densities.** Its number is that of the counted cells with a remark about slice 1 or
  the image's edge, each taken once. When those remarks apply is only tested.
- **Ambiguous links.** A pair with a ruling or a speck is never listed. Any other pair is listed just
  when it's one of these, and its reasons are the ones that apply:
  - A link that's part of a branch, or shares less than half of the smaller outline.
  - Outlines of two cells in the same slice that share at least half of the smaller one.
  - Outlines of two cells that overlap in adjacent slices, where the upper has no link down or the lower
    has no link up. That takes in every cell that begins or ends against another.
  - Outlines of two cells that overlap two slices apart, where the upper has no link down and the lower
    has no link up. Here a link to an outline under `--min-pixels` doesn't count, but one to larger dust
    does, and can hide a missing slice.

Only tested, against plain models:
- Measuring outlines and their overlaps.
- Reading a valid rulings file: that it's accepted, with its joins as joins and its cuts as cuts, in
  any order.
- That the chain which is given for a cut is real, and a shortest one.
- When each remark on a counted cell applies, and which reason is given if several are true.
- That an image that's cut from a larger tissue counts no more extra cells than it warns of, for
  box-shaped cells.
- That each option, or its default, is passed on as it should be, with widths across and heights down.
- The printed report: its rows, their order, the wording of reasons, volumes and densities, and that
  each outline is shown exactly once, in a cell or under Specks. All but its spacing is compared, on
  generated specimens of about 70 outlines under generated options and rulings.

Only tested, without a model:
- Refusing malformed JSON, options or rulings, the messages and the exit codes.
- That the characters which an id can't have are just those that the report can't print. Each Unicode
  character is tried.
- That the order of outlines in the file changes nothing, on specimens of up to eight outlines.
- Stacks of up to 100,000 outlines and 10,000 rulings, through the built program.
- That a long line takes no more memory to fill than its rows need, and that the time for a tall
  cell's decisions goes by its size.
