# Reviews

## 2027-01-09, at 0a8f4ac

Two small bugs. I saw no wrong verdict, unsafe cut or bridge, unlisted change or panic.

Tried, through the built program:
- 40,000 random boards against a separate model: verdicts, the places and safety of cuts, and for
  `--mend` its joins, its list of changes, comments, line endings and mending twice.
- The first round of rubbing out on 20,000 boards, and the best track by brute force on about 16,000.
- About 750 boards of 100 by 100 with up to 200 nets: stripboard, perfboard, planes, chips and stray
  copper. None took over 3 s to mend.
- 12,000 damaged copies of an example, with odd spaces and line endings. A file cut short at every
  byte, doubled, empty, behind a link, and piped through `--mend` twice. Closed and full outputs.

### Bug 1: the report says to redraw copper that one more safe cut would mend

    [parts]
    @@.....
    .P1P...
    .......
    @.1..P.
    [copper]
    .....@@
    ...o-o.
    .......
    .o--o.@
    [key]
    P: a b c
    1: wire
    [nets]
    A: a
    B: b
    C: c

Run it with no options.

**Right answer:** take out wire 1, and then cut the copper at row 2, column 3. With the wire out, that
cell has no leg or wire end in it, so it's a single cut. README.md says that no safe cut is left after
the suggestions. The program suggests that very cut once the wire is out of the file, and `--mend`
makes both and exits with 0.

**It printed:** "Take out wire 1, to separate C from A and B. No single safe cut separates A and B
after that. Redraw the copper there." The same happened on 43 of the 40,000 random boards.

### Bug 2: `--mend` adds a wire between cells that its own copper already joins

    [parts]
    @..P
    ..P.
    P..P
    [copper]
    o..@
    .o..
    o..o
    [key]
    P: a b c d
    [nets]
    N: b c

Run it with `--mend`.

**Right answer:** no wire whose ends are already joined. README.md says that wires "join what's left",
and the last ticket complains of "wires that I don't need".

**It printed** `o|-o` as the last row of [copper], which joins b to c, and also `P11P` and `1: wire`:
"Added wire 1 for N, from row 3, column 3 to row 3, column 2." Take the wire out of that file, and it
still passes. The board works, but has two holes to drill and a wire to solder for nothing. The same
happened on 17 of about 16,000 cramped boards with one break.

### For the owner to decide

Each of these follows the rules as they're written, but could hurt.

1. **A pin that's left out of [nets] loses its good track, and nothing names it.** Take `R2.1` off the
   `VCC` line of examples/nightlight-fixed.txt. The report names "unused pin R2.1". But `--mend` gives
   only the places of the cut and of the track that it rubs out, says "The board matches its nets",
   and exits with 0. If the file is cut short just after `[nets]`, it parts every pin from every other
   and still exits with 0. Should it say which signals each cut separates, or warn of an unused pin
   that it cuts off?
2. **Rubbing out can take the copper that a leg is soldered to** (the open question in NOTES.md). Put
   legs `a b c nc` on every other cell of one strip `-------`, with `A: a b` and `B: c`. `--mend` leaves
   c and nc with no copper and exits with 0. It warns of c, and says nothing of nc. It can also leave a
   break that it would otherwise mend. Here b loses its copper, no pad fits beside the solid area, and
   it exits with 1. Make just the report's cut by hand, and `--mend` then exits with 0.

       [parts]      [copper]     [key]
       @@.......    .......@@    P: g a b d
       ......P..    ..###....    [nets]
       ..P.P....    ....--o..    A: a
       .........    .........    B: b d
       @.....P..    ..o.....@    GND: g

3. **"Draw a pad there" isn't checked.** The report on the mended file of item 2 says "(b) has no
   copper under it. Draw a pad there, and check again." That pad shorts B to GND, which is why `--mend`
   left it out. The next check does show the short.
4. **Names that only look alike are two nets.** With `VCC: a b`, and `VСС: c d` in Cyrillic `С`s, a
   board whose halves are apart passes with no warning.
