# boardcheck

Checks a homemade circuit board before you etch it. You draw the parts from above and the copper
from below, as text, and list the connections that you intend. It lays the drawings over each other,
marks shorts and breaks, and suggests cuts and wire bridges that would fix them.

    stet build
    tmp/main examples/nightlight.txt
    tmp/main examples/nightlight.txt --side below
    tmp/main < examples/nightlight-fixed.txt

It exits with 0 if the board matches its nets, 1 if it has a short or a break, 2 if the file or the
command line has a mistake, and 3 if the report couldn't be written.

## Drawing a board

This is examples/nightlight.txt. A file has these four sections, and `;` starts a comment.

    ; A night light, with a short and a break.

    [parts]  ; seen from above
    @...............@
    .....A.......B...
    .J...|.......|...
    .|...A.......B...
    .|...............
    .|.......Q...D...
    .|.......Q...D...
    .|...S...Q.......
    .J...|...........
    .....S...........
    @................

    [copper]  ; seen from below
    @...............@
    ...o-------o---+.
    ...........|...o.
    ...o.......o.....
    ...|.......|.....
    ...o..-o...|.....
    ...o-..o---+.....
    .......o...o.....
    .......|.......o.
    .......+---o---+.
    ................@

    [key]
    J: BAT.+ BAT.-
    A: R1.1 R1.2
    B: R2.1 R2.2
    S: LDR.1 LDR.2
    Q: Q1.c Q1.b Q1.e
    D: LED.a LED.k

    [nets]
    VCC: BAT.+ R1.1 R2.1
    GND: BAT.- LDR.2 Q1.e
    SENSE: R1.2 LDR.1 Q1.b
    ANODE: R2.2 LED.a
    CATHODE: LED.k Q1.c

**Mounting holes** are `@`. Draw the same ones, at least one, on both sides. They line the drawings
up, so the margins needn't match. If you place them unevenly, they also catch copper that was drawn
from the wrong side. A space or a `.` is bare board.

**[parts]** is seen from above. Each letter or digit is a leg or the end of a wire, and joins the
copper under it. Any other character is only a picture of a part or a wire, and conducts nothing.

**[copper]** is seen from below, with the board turned over from left to right, like a page. Cells
only join along an edge, and never at a corner.

| Character | What it is | What it joins |
|-|-|-|
| `-` and `\|` | a track | any copper at its two ends |
| `+` and `#` | a junction and a solid area | any copper beside it, but not the side of a track |
| `o` | a pad | the same, but not another pad |

**[key]** names the legs that each letter or digit stands for, in reading order: row by row, from
left to right. Parts can share a letter, and a letter can have several lines, such as one for each
row of a chip's pins. `1: wire` makes the two `1`s the ends of a wire bridge, which connects only
there and may pass over anything.

**[nets]** lists the pins of each signal. Lines with the same name are one net. A pin that's in no
net is unused, and mustn't be joined to any other.

## Reading the report

    Seen from ABOVE, the parts side, with the copper showing through.

                          1 1 1 1 1 1 1 1
        1 2 3 4 5 6 7 8 9 0 1 2 3 4 5 6 7
     1  @ . . . . . . . . . . . . . . . @
     2  . +-------A!--------------B . . .   <- short 1
     3  . J . . . |%. . . . . . . : . . .   <- short 1
     4  . : . . . A!. . . . . . . B . . .   <- short 1
     5  . : . . . | . . . . . . . | . . .
     6  . : . . . | . . . Q?-*. . D . . .   <- break 1
     7  . : . . . +-------Q . . -*D?. . .   <- break 1
     8  . : . . . S . . . Q . . . . . . .
     9  . J . . . : . . . | . . . . . . .
    10  . +-------S-------+ . . . . . . .
    11  @ . . . . . . . . . . . . . . . .

        ? follows a pin of a broken net
        ! follows the path of a short
        % follows a place to cut
        * follows an end of a new bridge

    Short 1: VCC (BAT.+ R1.1 R2.1) and SENSE (R1.2 LDR.1 Q1.b) are joined.
      Cut the copper at row 3, column 6 (file line 19, column 12),
        to separate VCC from SENSE.

    Break 1: CATHODE is in 2 pieces, (Q1.c) and (LED.k).
      Add a wire bridge from row 6, column 11 (file line 9, column 11)
        to row 7, column 13 (file line 10, column 13).

    1 short and 1 break. Don't etch yet.

A `:` is a part or a wire over bare board. Rows and columns are numbered as seen from above, so a
spot has the same numbers with `--side below`, where the columns count down. The file line and column
say where to edit: put a `.` there in [copper] for a cut, or draw a wire's ends there in [parts]
and add it to [key]. If a bridge has to share a hole with a leg, solder it to that pad. To draw such a
bridge, first give the pad a cell of track for the wire to end on.

You can make any of the suggested changes and skip the rest. A piece that's in a short gets no
bridge until the short is mended, so check again after you edit.

## What's proved, and what's tested

Proved, for every board:
- Given which cells and wires touch, a board passes exactly if each net's pins are all joined and no
  pin is joined to another signal. No short or break is missed or made up.
- If the drawings are accepted, their mounting holes meet. Each cell of copper lies at its place
  mirrored once, from left to right, and there's no other copper.
- The view from above orders its cells as [parts] does, and the view from below as [copper] does.

Checked on every run, by a check that's proved right. If it failed, the program would stop with no
report:
- The suggested cuts separate no pins that were correctly joined.
- Each suggested bridge reaches the pins of one signal only, even with nothing cut.

It's also proved that if all the suggestions pass those checks, then so does any choice among them.

Only tested, with examples, and with random boards against a separate, simple model:
- Reading the file, and working out which cells touch, including that a wire connects only at its ends.
- That each suggestion helps, that no safe cut is left after them, and that the bridges join all of a
  net's pieces that have copper and aren't in a short.
- That the report lists what was found, with the right pins and places.

The picture, its heading and marks, the warnings and the error messages are tested with examples.
