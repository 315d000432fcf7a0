# boardcheck

Checks a homemade circuit board before you etch it. You draw the parts from above and the copper
from below, as text, and list the connections that you intend. It lays the drawings over each other,
marks shorts and breaks, and suggests cuts and wire bridges that would fix them. With `--mend`, it
prints your board with the faults mended.

    stet build
    tmp/main examples/nightlight.txt
    tmp/main examples/nightlight.txt --side below
    tmp/main < examples/nightlight-fixed.txt
    tmp/main --mend examples/nightlight.txt > mended.txt

It exits with 0 if the board matches its nets, 1 if it has a short or a break, 2 if the file or the
command line has a mistake, and 3 if the report couldn't be written. A closed pipe, as after
`| head`, ends it quietly with 141.

## Drawing a board

This is examples/nightlight.txt. A file has these four sections, and `;` starts a comment.

    ; A night light, with a short and a break.

    [parts]  ; seen from above
    @...............@
    .....A.......B...
    .J...|.......|...
    .|...A.......B...
    .|...............
    .|.......Q...D...
    .|.......Q...D...
    .|...S...Q.......
    .J...|...........
    .....S...........
    @................

    [copper]  ; seen from below
    @...............@
    ...o-------o---+.
    ...........|...o.
    ...o.......o.....
    ...|.......|.....
    ...o..-o...|.....
    ...o-..o---+.....
    .......o...o.....
    .......|.......o.
    .......+---o---+.
    ................@

    [key]
    J: BAT.+ BAT.-
    A: R1.1 R1.2
    B: R2.1 R2.2
    S: LDR.1 LDR.2
    Q: Q1.c Q1.b Q1.e
    D: LED.a LED.k

    [nets]
    VCC: BAT.+ R1.1 R2.1
    GND: BAT.- LDR.2 Q1.e
    SENSE: R1.2 LDR.1 Q1.b
    ANODE: R2.2 LED.a
    CATHODE: LED.k Q1.c

**Mounting holes** are `@`. Draw the same ones, at least one, on both sides. They line the drawings
up, so the margins needn't match. If you place them unevenly, such as in three corners, they also
catch copper that was drawn from the wrong side, or turned over the wrong way. Holes that look the
same after a flip or a half turn can't, and get a warning. A hole conducts nothing, so keep copper
clear of a metal screw yourself. A space or a `.` is bare board.

**Comments in a drawing.** A blank line is a row, and so is a line with anything drawn before its
comment, even one `.`. An indented comment with a line to itself could be meant as a bare row, so
it's refused if that drawing has something drawn both above and below it. Give a bare row a dot, or
start the comment in column 1. A comment in column 1 is never a row, whatever you meant, so the
copper above and below it is taken to touch.

**[parts]** is seen from above. Each letter or digit is a leg or the end of a wire, and joins the
copper under it. Any other character is only a picture of a part or a wire, and conducts nothing.

**[copper]** is seen from below, with the board turned over from left to right, like a page. Cells
only join along an edge, and never at a corner.

| Character | What it is | What it joins |
|-|-|-|
| `-` and `\|` | a track | any copper at its two ends |
| `+` and `#` | a junction and a solid area | any copper beside it, but not the side of a track |
| `o` | a pad | the same, but not another pad |

**[key]** names the legs that each letter or digit stands for, in reading order: row by row, from
left to right. Parts can share a letter, and a letter can have several lines, such as one for each
row of a chip's pins. `1: wire` makes the two `1`s the ends of a wire bridge, which connects only
there and may pass over anything.

**[nets]** lists the pins of each signal. Lines with the same name are one net. Two names that
differ only in case, such as `GND` and `Gnd` or `ENTRÉE` and `entrée`, are refused. That goes letter
for letter, so `ß` isn't `SS`. Turkish capitals count, as in `GİRİŞ` and `giriş`, unless one name
mixes them with the usual `I` for `i`. An accent is a real difference, so `ENTREE` and `ENTRÉE` are
two nets. Pins' names and the letters of [key] are case-sensitive, so `Q.b` and `Q.B` may be two
pins.

A pin that's in no net is unused, and mustn't be joined to any other. It gets no warning when it's
joined to nothing, so a connection that you leave out of both [nets] and [copper] passes.

## Reading the report

    Seen from ABOVE, the parts side, with the copper showing through.

                          1 1 1 1 1 1 1 1
        1 2 3 4 5 6 7 8 9 0 1 2 3 4 5 6 7
     1  @ . . . . . . . . . . . . . . . @
     2  . +-------A!--------------B . . .   <- short 1
     3  . J . . . |%. . . . . . . : . . .   <- short 1
     4  . : . . . A!. . . . . . . B . . .   <- short 1
     5  . : . . . | . . . . . . . | . . .
     6  . : . . . | . . . Q?-*. . D . . .   <- break 1
     7  . : . . . +-------Q . . -*D?. . .   <- break 1
     8  . : . . . S . . . Q . . . . . . .
     9  . J . . . : . . . | . . . . . . .
    10  . +-------S-------+ . . . . . . .
    11  @ . . . . . . . . . . . . . . . .

        ? follows a pin of a broken net
        ! follows the path of a short
        % follows a place to cut
        * follows an end of a new bridge

    Short 1: VCC (BAT.+ R1.1 R2.1) and SENSE (R1.2 LDR.1 Q1.b) are joined.
      Cut the copper at row 3, column 6 (file line 19, column 12),
        to separate VCC from SENSE.

    Break 1: CATHODE is in 2 pieces, (Q1.c) and (LED.k).
      Add a wire bridge from row 6, column 11 (file line 9, column 11)
        to row 7, column 13 (file line 10, column 13).

    1 short and 1 break. Don't etch yet.

A `:` is a part or a wire over bare board. Rows and columns are numbered as seen from above, so a
spot has the same numbers with `--side below`, where the columns count down. The file line and column
say where to edit: put a `.` there in [copper] for a cut, or draw a wire's ends there in [parts]
and add it to [key]. If a comment is in the way, move it to the right. If a bridge has to share a
hole with a leg, solder it to that pad. To draw such a bridge, first give the pad a cell of track for
the wire to end on.

A single cut is one cell of copper with no leg or wire end in it, or one wire to take out. Once the
report has taken a wire out, the cells under its ends may be cut like any others. A short that no
such cut helps is reported with none. Only a short's shortest paths are marked, so a second place
where its signals touch may not show until the first is mended, and a later cut may lie off the
marked path.

It's safe to make any of the suggested cuts and bridges and skip the rest, though a short's later cut
may only help once its earlier ones are made. A pad or a cell of track that you add may make a short,
even where the report asks for it. A piece that's in a short gets no bridge until the short is
mended. So check again after you edit.

## Mending a board

`--mend` prints your whole file, mended, in place of the report. It writes no file, and ignores
`--side`.

**Never redirect it onto its own input.** With `--mend board.txt > board.txt`, the shell empties
board.txt before it's read, and your board is lost. Print to another file, and look at that first.

    $ tmp/main --mend examples/nightlight.txt > mended.txt
    Cut the copper at row 3, column 6, to separate VCC from SENSE.
    Laid a track for CATHODE from row 6, column 12 to row 7, column 12.
    No shorts and no breaks. The board matches its nets.

Only [copper] has changed here. The whole result is examples/nightlight-mended.txt.

    before               after
    @...............@    @...............@
    ...o-------o---+.    ...o-------o---+.
    ...........|...o.    ...............o.
    ...o.......o.....    ...o.......o.....
    ...|.......|.....    ...|.......|.....
    ...o..-o...|.....    ...o.+-o...|.....
    ...o-..o---+.....    ...o-+.o---+.....
    .......o...o.....    .......o...o.....
    .......|.......o.    .......|.......o.
    .......+---o---+.    .......+---o---+.
    ................@    ................@

Standard error lists each change, with places numbered as in the report. A track is given by its
ends and corners. A cut, or a wire that's taken out, says what it separates, in the report's words. If
that's an "unused pin", check that you didn't leave the pin out of [nets]. Then come the warnings and
the last line of the mended file's report, and the exit code is that report's. It works in this order:

1. It makes the report's cuts, and then checks for more, until the report has none. A cut cell becomes
   `.`, and so does the rest of its track, as told below. A wire that's taken out loses its line of
   [key], and its ends become `.`. It takes no copper with it.
2. Each pin of a broken net with no copper under it gets an `o`.
3. It joins one broken net at a time, in the order of [nets], and leaves alone a piece that's still in
   a short.
   - **Tracks** come first: the one with the fewest new cells, and then the fewest turns. A track may
     pass under parts and wires, and use copper that reaches no pin, unless that's by a screw.
   - **Wires** join what's left. Their ends go on copper with no leg or wire end in it, and a piece
     with no such cell gets one cell of track. Ends that are clear of parts are preferred, and then
     the shortest wire. Each takes the first of 1–9, A–Z and a–z that [key] lacks, and gets a line
     after [key]'s last entry. If the cells for a wire's ends join the two pieces by themselves, they're
     listed as a track, and no wire is added.
   - Neither takes the last place for a wire's end from another net that's still to be joined. A net
     that this holds back is tried again after the others, though a later net that can't be joined
     still holds it back. Two nets that each need the other's last place both stay faults.

Anything new stays within the smallest rectangle round all that its drawing has, so draw dots to give
it room. New copper goes only on bare cells, and never joins another signal or a short. A new track
never lies under a leg or a wire end of yours, nor in the eight cells round a mounting hole. What
these rules can't mend stays a fault. In a maze of stray copper, the search for a track is cut short
after 200 tries, and may then miss the best one.

Copper that reaches no pin is out of bounds if any of it lies in those eight cells, where a screw may
touch it. So is all that's joined to it. No new track joins it, and nor does a cell that's laid for a
wire's end. A new pad may still join it, and copper that reaches a pin is used wherever it lies, so
check those yourself.

A short row is filled out with spaces, and a comment that's in the way moves right. It stays put if
the row only grows up to its `;`. All else stays byte for byte. A board that passes comes back
unchanged, and so does one that has just been mended.

### Rubbing out a wrong track

When `--mend` cuts a cell of track, it rubs out the whole track, and new tracks may use the room.

    before          after
    ..........@@    ..........@@
    ............    ............
    .o---+---o..    .o---+---o..
    .....|......    ............
    .....+---+..    ............
    .........|..    ............
    .o-------o..    .o-------o..
    ...........@    ...........@

    Cut the copper at row 4, column 7, to separate IN from OUT.
    Rubbed out the track from row 4, column 7 to row 5, column 7 to row 5, column 3 to row 6, column 3.

A track is a line of `-`, `|` and bends, where a bend is a `+` that joins exactly two cells of copper.
It's followed both ways from the cut, by the copper as it was before that report's cuts. It stops
before bare board, a pad, a solid area, any other `+`, or the side of a `-` or `|`. Those stay, and so
does all other copper, even if it leads nowhere. A cut in a pad, a solid area or any other `+` takes
only that cell. A stretch of track with several cuts is listed once, after the first.

A leg, a wire's end or a branch may stand on the track itself. Rubbing stops before any cell with a
leg in it, even an unused one, or with the end of a wire that's still in once that report's cuts are
made. That cell stays, so legs on neighboring cells of one track may stay shorted. A branch stops it
only if pins that were correctly joined would come apart without that cell.

Without `--mend`, the report suggests single cuts.

## Limits

- The report's advice to draw a pad isn't checked. That pad may make a short, so check again.
- Net names that only look alike are two nets, such as `VCC` in Latin and in Cyrillic letters. A net of
  one pin gets no warning, so `N: a; b`, where `; b` is a comment, passes with a and b apart.
- A lone carriage return doesn't end a comment, even if your editor shows it as a line break. A row
  that follows it is part of the comment.
- A large maze of stray copper can take minutes to mend.
- With `--mend`, a net can be held back by a later one that no wire could join. Putting that one first
  in [nets] frees it.
- A pad that `--mend` draws may join the copper by a screw, and gets no warning. That screw is then
  live, and new tracks may use its copper.
- A wire that `--mend` adds stays if only later copper makes it idle, so it may be one that you don't need.

## What's proved, and what's tested

The proofs cover every file that's accepted, and start once it has been split into sections and words.
They don't show that a good file is accepted, or that the program finishes. What they say of the
output and the exit code holds unless it exits with 3, for output that couldn't be written.

They all take [nets] at its word. A *correct join* is one between two pins of the same net, so nothing
protects the track to a pin that you left out.

Proved:
- An indented comment never closes a gap. Between two rows of a drawing that have something drawn,
  every line of the file is a row, unless it's a comment in column 1. Finding where a drawing begins
  and ends, and where a row's comment begins, is only tested.
- A file is refused if two names in [nets] differ only in case. Matching capitals with small letters
  is only tested, on every letter. So is ignoring differences that don't show, such as an invisible
  character.
- The mounting holes meet. Each cell of [copper] lies on the board mirrored once, from left to right,
  and there's no other copper.
- The legs and the wire ends are just the letters and digits of [parts], where they're drawn.
- Copper joins as the table above says, and a leg joins the copper under it. A wire joins the copper
  under its two ends, and nothing that it passes. Nothing else conducts.
- A board passes exactly if, by those joins, each net's pins are all joined and no pin is joined to
  another signal. The exit code is then 0, and otherwise 1. The report is of that board, and its last
  words give the same verdict.
- The report begins with the heading of the side that you asked for. Its picture takes in both
  drawings, and each row follows its number. From above, the legs, wire ends and holes are laid out as
  in [parts]. From below, the copper is laid out as in [copper], wherever no leg or wire end hides it.
- In the report, the row and column of a cut or a bridge's end are where the picture from above has
  that cell. Its file line and column are where the cell is in [copper] for a cut, and in [parts] for
  a bridge.
- With `--mend`, the exit code is 0 if the file that was printed passes the check, and otherwise 1.
  A board that passes comes back byte for byte.
- `--mend` picks only `-`, `|` and bends to rub out, and picks none for a cut in other copper. It's only
  tested that they're the cut's own track, and that no other copper goes from your file.

Checked on every run, by a check that's proved right. If it failed, the program would stop with no
report or file:
- The suggested cuts keep every correct join.
- Each suggested bridge reaches the pins of one signal only, even with nothing cut, and ends on the
  copper that it was checked with.
- A mended file is accepted, keeps every correct join, and joins no signals that the cuts left apart.
  A leg that had copper under it still has. That's checked by reading back the very bytes that are
  printed.

It's also proved that you can make any of the suggested cuts and bridges, and skip the rest. No choice
of cuts loses a correct join. Whatever you cut, no choice of bridges joins signals that the cuts left
apart, so a bridge never brings a short back. That doesn't cover copper that you add yourself.

Only tested, with examples, and with random boards against a separate, simple model. Those boards
have random holes, margins and comments, and parts and wires that are drawn across the copper:
- That a good file is accepted, which lines belong to which section, how [key] and [nets] are split
  into words, which letters are wires, and which leg gets which name.
- That each suggestion helps, that no safe cut is left after them, and that the bridges join all of a
  net's pieces that have copper and aren't in a short.
- That a short's first cut frees the most signals, unless another order frees more in the end, and
  that each bridge is the shortest between its pieces. The search doesn't try every set of cuts.
  The search for a bridge is proved to find the nearest two of the cells that it's given.
- That the report lists each fault and each checked suggestion, with the right pins and signals.
- The picture's column numbers, its marks, the copper that's drawn between cells, and how its lines
  are trimmed and joined.
- The warnings of a leg or a wire end with no copper, and of symmetric holes.
- All that `--mend` says on standard error, including its places and its last line.
- That `--mend` changes nothing but what it lists, makes the report's cuts, draws only where it may,
  picks the best track or wire, spares other nets' last places, and leaves nothing that its rules
  could mend. The model tries every wire, and every track of up to six cells.
- That a cut's track is rubbed out up to its ends, or else up to a leg, a wire's end or a cell that a
  correct join needs, and that no other copper goes.
- That no new track, and no cell for a wire's end, joins copper by a screw that reaches no pin.
- That each new wire joins pieces that are still apart once the cells for its ends are laid.
- That mending a second time changes nothing.

How `--mend` treats short rows, comments that are in the way and line endings, and its speed, are only
tested with examples.

Which comment is refused is tested on every order of up to six lines of the drawings, and which
name on every order of four, from six spellings.

The error messages, the refusal of other bad files (such as one with two legs of the same name) and
exit code 3 are only tested with examples.
