# boardcheck

boardcheck finds the mistakes in a homemade circuit board before you etch it. In one text file, you
draw the parts from above and the copper from below, and list the connections that you intend. The
program lays the two drawings over each other and looks for two kinds of fault:

- A **short** joins pins that should be apart.
- A **break** leaves pins apart that should be joined.

It marks each fault on a picture of the board, and suggests cuts and wire bridges that would fix it. It
can also mend the board for you, and print the mended file.

## Checking a board

Run `stet build` in this folder, which makes the program `tmp/main`. This is examples/nightlight.txt, a
board with one fault of each kind. [Drawing a board](#drawing-a-board) explains how it's written.

    ; A night light, with a short and a break.

    [parts]  ; seen from above
    @...............@
    .....A.......B...
    .J...|.......|...
    .|...A.......B...
    .|...............
    .|.......Q...D...
    .|.......Q...D...
    .|...S...Q.......
    .J...|...........
    .....S...........
    @................

    [copper]  ; seen from below
    @...............@
    ...o-------o---+.
    ...........|...o.
    ...o.......o.....
    ...|.......|.....
    ...o..-o...|.....
    ...o-..o---+.....
    .......o...o.....
    .......|.......o.
    .......+---o---+.
    ................@

    [key]
    J: BAT.+ BAT.-
    A: R1.1 R1.2
    B: R2.1 R2.2
    S: LDR.1 LDR.2
    Q: Q1.c Q1.b Q1.e
    D: LED.a LED.k

    [nets]
    VCC: BAT.+ R1.1 R2.1
    GND: BAT.- LDR.2 Q1.e
    SENSE: R1.2 LDR.1 Q1.b
    ANODE: R2.2 LED.a
    CATHODE: LED.k Q1.c

Give the program that file, and it prints a report.

    $ tmp/main examples/nightlight.txt
    Seen from ABOVE, the parts side, with the copper showing through.

                          1 1 1 1 1 1 1 1
        1 2 3 4 5 6 7 8 9 0 1 2 3 4 5 6 7
     1  @ . . . . . . . . . . . . . . . @
     2  . +-------A!--------------B . . .   <- short 1
     3  . J . . . |%. . . . . . . : . . .   <- short 1
     4  . : . . . A!. . . . . . . B . . .   <- short 1
     5  . : . . . | . . . . . . . | . . .
     6  . : . . . | . . . Q?-*. . D . . .   <- break 1
     7  . : . . . +-------Q . . -*D?. . .   <- break 1
     8  . : . . . S . . . Q . . . . . . .
     9  . J . . . : . . . | . . . . . . .
    10  . +-------S-------+ . . . . . . .
    11  @ . . . . . . . . . . . . . . . .

        ? follows a pin of a broken net
        ! follows the path of a short
        % follows a place to cut
        * follows an end of a new bridge

    Short 1: VCC (BAT.+ R1.1 R2.1) and SENSE (R1.2 LDR.1 Q1.b) are joined.
      Cut the copper at row 3, column 6 (file line 19, column 12),
        to separate VCC from SENSE.

    Break 1: CATHODE is in 2 pieces, (Q1.c) and (LED.k).
      Add a wire bridge from row 6, column 11 (file line 9, column 11)
        to row 7, column 13 (file line 10, column 13).

    1 short and 1 break. Don't etch yet.

Make the changes in your file, and then check it again. The report's file line and column say where.
For a cut, put a `.` there in [copper]. For a bridge, draw a wire's ends there in [parts], and add the
wire to [key]. examples/nightlight-fixed.txt has both changes, and passes.

Add `--side below` to see the copper side. If you name no file, the board is read from standard input.

| Exit code | What it means |
|-|-|
| 0 | The board matches its nets. |
| 1 | The board has a short or a break. |
| 2 | The file or the command line has a mistake, so nothing was checked. |
| 3 | The output couldn't be written. |

## Mending a board

With `--mend`, the program prints your whole file, mended, in place of the report. It writes no file
itself, so you send its output to a new one.

> **Never redirect `--mend` onto its own input.** With `--mend board.txt > board.txt`, the shell empties
> board.txt before it's read, and your board is lost. Print to another file, and look at that first.

    $ tmp/main --mend examples/nightlight.txt > mended.txt
    Cut the copper at row 3, column 6, to separate VCC from SENSE.
    Laid a track for CATHODE from row 6, column 12 to row 7, column 12.
    No shorts and no breaks. The board matches its nets.

Only [copper] has changed here. The whole result is examples/nightlight-mended.txt.

    before               after
    @...............@    @...............@
    ...o-------o---+.    ...o-------o---+.
    ...........|...o.    ...............o.
    ...o.......o.....    ...o.......o.....
    ...|.......|.....    ...|.......|.....
    ...o..-o...|.....    ...o.+-o...|.....
    ...o-..o---+.....    ...o-+.o---+.....
    .......o...o.....    .......o...o.....
    .......|.......o.    .......|.......o.
    .......+---o---+.    .......+---o---+.
    ................@    ................@

Standard error lists each change, with places numbered as in the report. A cut, or a wire that's taken
out, says what it separates. If that's an "unused pin", check that you didn't leave the pin out of
[nets]. Then come the warnings and the last line of the mended file's report, and the exit code is that
report's. What can't be mended stays a fault.

A board that passes comes back unchanged, and so does one that has just been mended.
[How a board is mended](#how-a-board-is-mended) gives the rules.

## Drawing a board

A file has the four sections of the example, and `;` starts a comment. In both drawings, a space or a
`.` is bare board.

**[parts]** is seen from above. Each letter or digit is a leg or the end of a wire, and joins the
copper under it. Any other character is only a picture of a part or a wire, and conducts nothing.

**[copper]** is seen from below, with the board turned over from left to right, like a page. Cells
only join along an edge, and never at a corner.

| Character | What it is | What it joins |
|-|-|-|
| `-` and `\|` | a track | any copper at its two ends |
| `+` and `#` | a junction and a solid area | any copper beside it, but not the side of a track |
| `o` | a pad | the same, but not another pad |

**[key]** names the legs that each letter or digit stands for, in reading order: row by row, from
left to right. Parts can share a letter, and a letter can have several lines, such as one for each
row of a chip's pins. `1: wire` makes the two `1`s the ends of a wire bridge, which connects only
there and may pass over anything.

**[nets]** lists the pins of each signal. Lines with the same name are one net. Two names that differ
only in case, such as `GND` and `Gnd`, are refused. A pin that's in no net is unused, and joining it to
any other pin is a short.

**Mounting holes** are `@`, and conduct nothing. Draw the same ones, at least one, on both sides. They
line the drawings up, so the margins needn't match. Place them unevenly, such as in three corners, and
the program will refuse copper that was drawn from the wrong side or turned over the wrong way. Holes
that look the same after a flip or a half turn can't show that, and get a warning.

**Comments in a drawing** need some care. A blank line is a row, and so is a line with anything drawn
before its comment. A comment in column 1 is never a row. An indented comment with a line to itself
could be either, so it's refused if its drawing has something drawn both above and below it.

## Reading the report

In the picture, a `:` is a part or a wire over bare board. Rows and columns are numbered as seen from
above, so a spot has the same numbers with `--side below`, where the columns count down.

The report suggests single cuts. Each is one wire to take out, or one cell of copper with no leg or
wire end in it. Once the report has taken a wire out, the cells under its ends may be cut like any
others. A short's cuts are listed in order, and a later one may only help once the earlier ones are made.

A piece of a net that's in a short gets no bridge until the short is mended. If a bridge has to share a
hole with a leg, solder it to that pad. To draw such a bridge, first give the pad a cell of track for the
wire to end on. If a comment is in the way of a change, move it to the right.

It's safe to make any of the suggested cuts and bridges, and skip the rest.

## How a board is mended

1. `--mend` makes the report's cuts, and then checks for more, until the report has none. A cut cell
   becomes `.`, and so does the rest of its track, as told below. A wire that's taken out loses its line
   of [key], and its ends become `.`. It takes no copper with it.
2. It draws an `o` under each pin of a broken net that has no copper.
3. It joins one broken net at a time, in the order of [nets], and leaves alone a piece that's still in
   a short.
   - **Tracks** come first. The next is the one with the fewest new cells, and then the fewest turns. It
     may pass under parts and wires, and use copper that reaches no pin.
   - **Wires** join what's left. Their ends go on copper with no leg or wire end in it, and a piece
     with no such cell gets one cell of track. Ends that are clear of parts are preferred, and then
     the shortest wire. Each takes the first of 1–9, A–Z and a–z that [key] lacks, and gets a line
     after [key]'s last entry.
   - Neither takes the last place for a wire's end from another net that's still to be joined. A net
     that this holds back is tried again after the others.

Anything new stays within the smallest rectangle round all that its drawing has, so draw dots to give
it room. New copper goes only on bare cells, and never joins another signal or a short. A new track
never lies under a leg or a wire end of yours.

A screw may touch the eight cells round a mounting hole, so no new track lies there. If copper there
reaches no pin, no new track joins it or anything that's joined to it. Nor does a cell that's laid for a
wire's end.

### Rubbing out a wrong track

When `--mend` cuts a cell of track, it rubs out the whole track, and new tracks may use the room.

    before          after
    ..........@@    ..........@@
    ............    ............
    .o---+---o..    .o---+---o..
    .....|......    ............
    .....+---+..    ............
    .........|..    ............
    .o-------o..    .o-------o..
    ...........@    ...........@

    Cut the copper at row 4, column 7, to separate IN from OUT.
    Rubbed out the track from row 4, column 7 to row 5, column 7 to row 5, column 3 to row 6, column 3.

A track is a line of `-`, `|` and bends, where a bend is a `+` that joins exactly two cells of copper.
Rubbing follows it both ways from the cut. It stops before bare board, a pad, a solid area, any other
`+`, or the side of a `-` or `|`. It also stops before a cell that has a leg, even an unused one, or the
end of a wire that's still in. A branch stops it only if pins that were correctly joined would come
apart without that cell. All other copper stays, even if it leads nowhere.

NOTES.md has the finer rules, for checking and for mending.

## Limits

The check takes your file at its word, so some slips get past it:
- A connection that you leave out of both [nets] and [copper] passes, since an unused pin gets no
  warning. Nor does anything protect the track to a pin that you left out of [nets].
- A net of one pin gets no warning. So `N: a; b`, where `; b` is a comment, passes with a and b apart.
- Net names that only look alike are two nets, such as `VCC` in Latin and in Cyrillic letters.
- The copper above and below a comment in column 1 is taken to touch, even if you meant a bare row.
  Give such a row a dot.
- A lone carriage return doesn't end a comment, even if your editor shows it as a line break. A row
  that follows it is part of the comment.
- The check knows nothing of metal screws, so keep your own copper clear of them.

The report doesn't say everything at once, so check again after you edit:
- A short that no single cut helps is reported with none, and the search doesn't try every set of cuts.
- Only a short's shortest paths are marked. A second place where its signals touch may not show until
  the first is mended, and a later cut may lie off the marked path.
- A pad or a cell of track that you add may make a short, even where the report asks for it.

Look over a mended board before you etch it:
- A new pad may join the copper by a screw, and gets no warning. The screw is then live. New tracks may
  use that copper, as they may any that reaches a pin, wherever it lies.
- A new wire stays if only later copper makes it idle, so you may get one that you don't need.
- Legs on neighboring cells of one track may stay shorted, since each keeps its copper.
- Two nets that each need the other's last place for a wire's end both stay faults. A net can also be
  held back by a later one that no wire could join. Putting that one first in [nets] frees it.
- In a maze of stray copper, the search for a track is cut short after 200 tries. You may then get a
  longer track, a wire or nothing where a track exists. A large maze can take minutes to mend.

## What's proved, and what's tested

A proof holds for every file that's accepted, while a test covers only the boards that it tries. To run
both, use `stet prove` and then `stet test --scripts`.

The proofs start once the file has been split into sections and words. They don't show that a good file
is accepted, or that the program finishes. What they say of the output and the exit code holds unless
that code is 3. A *correct join* is one between two pins of the same net.

### Proved
About the verdict:
- A board passes exactly if each net's pins are all joined, and no pin is joined to another signal. The
  exit code is then 0, and otherwise 1. The report is of that board, and its last words give the same
  verdict.
- Copper joins as the table of [copper] says, and a leg joins the copper under it. A wire joins the
  copper under its two ends, and nothing that it passes. Nothing else conducts.
- The mounting holes meet. Each cell of [copper] lies on the board mirrored once, from left to right,
  and there's no other copper.
- The legs and the wire ends are just the letters and digits of [parts], where they're drawn.
- An indented comment never closes a gap. Between two rows of a drawing that have something drawn,
  every line of the file is a row, unless it's a comment in column 1. Finding where a drawing begins
  and ends, and where a row's comment begins, is only tested.
- A file is refused if two names in [nets] differ only in case. Matching capitals with small letters
  is only tested, on every letter. So is ignoring differences that don't show, such as an invisible
  character.

About the report:
- The report begins with the heading of the side that you asked for. Its picture takes in both
  drawings, and each row follows its number. From above, the legs, wire ends and holes are laid out as
  in [parts]. From below, the copper is laid out as in [copper], wherever no leg or wire end hides it.
- In the report, the row and column of a cut or a bridge's end are where the picture from above has
  that cell. Its file line and column are where the cell is in [copper] for a cut, and in [parts] for
  a bridge. A bridge ends on the very cells of copper that it was checked with.
- The search for a bridge finds the nearest two of the cells that it's given. Choosing those cells is
  only tested.

About `--mend`:
- The exit code is 0 if the file that was printed passes the check, and otherwise 1. A board that passes
  comes back byte for byte.
- It picks only `-`, `|` and bends to rub out, and picks none for a cut in other copper. It's only tested
  that they're the cut's own track, and that no other copper goes from your file.

### Checked on every run
These checks are proved right. If one failed, the program would stop with no report or file.
- The suggested cuts keep every correct join.
- Each suggested bridge reaches the pins of one signal only, even with nothing cut.
- A mended file is accepted, keeps every correct join, and joins no signals that the cuts left apart.
  A leg that had copper under it still has. That's checked by reading back the very bytes that are
  printed.

Given those checks, it's proved that you can make any of the suggested cuts and bridges, and skip the
rest. No choice of cuts loses a correct join. Whatever you cut, no choice of bridges joins signals that
the cuts left apart, so a bridge never brings a short back. That doesn't cover copper that you add
yourself.

### Only tested
The rest is tested with examples, and with random boards against a separate, simple model. Those boards
have random holes, margins and comments, and parts and wires that are drawn across the copper.

The tests of reading the file, and of the report, check these things:
- A good file is accepted. Each line goes to its own section, [key] and [nets] are split into the right
  words, the right letters are wires, and each leg gets its own name.
- The report lists each fault and each checked suggestion, with the right pins and signals.
- Each suggestion helps, and no safe cut is left after them all. The bridges join all of a net's pieces
  that have copper and aren't in a short, and each is the shortest between its pieces.
- A short's first cut frees the most signals, unless another order frees more in the end.
- The picture has the right column numbers, marks and copper between its cells, and its lines are
  trimmed and joined as they should be.
- There are warnings for a leg or a wire end with no copper, and for symmetric holes.

The tests of `--mend` check these:
- It changes nothing but what it lists, and all that it says on standard error is right.
- It makes the report's cuts. Each cut's track is rubbed out up to its ends, or else up to a leg, a
  wire's end or a cell that a correct join needs, and no other copper goes.
- It draws only where it may, picks the best track or wire, spares other nets' last places, and leaves
  nothing that its rules could mend. The model tries every wire, and every track of up to six cells.
- No new track, and no cell for a wire's end, joins copper by a screw that reaches no pin.
- Each new wire joins pieces that are still apart once the cells for its ends are laid.
- Mending a second time changes nothing.

Which comment is refused is tested on every order of up to six lines of the drawings, and which name on
every order of four, from six spellings. Only examples test the error messages, the refusal of other bad
files, exit code 3, the program's speed, and how `--mend` treats short rows, line endings and comments
that are in the way.
