# Reviews

## 2027-01-09, at 0a8f4ac

Two small bugs. I saw no wrong verdict, unsafe cut or bridge, unlisted change or panic.

Tried, through the built program:
- 40,000 random boards against a separate model: verdicts, the places and safety of cuts, and for
  `--mend` its joins, its list of changes, comments, line endings and mending twice.
- The first round of rubbing out on 20,000 boards, and the best track by brute force on about 16,000.
- About 750 boards of 100 by 100 with up to 200 nets: stripboard, perfboard, planes, chips and stray
  copper. None took over 3 s to mend.
- 12,000 damaged copies of an example, with odd spaces and line endings. A file cut short at every
  byte, doubled, empty, behind a link, and piped through `--mend` twice. Closed and full outputs.

### Bug 1: the report says to redraw copper that one more safe cut would mend

    [parts]
    @@.....
    .P1P...
    .......
    @.1..P.
    [copper]
    .....@@
    ...o-o.
    .......
    .o--o.@
    [key]
    P: a b c
    1: wire
    [nets]
    A: a
    B: b
    C: c

Run it with no options.

**Right answer:** take out wire 1, and then cut the copper at row 2, column 3. With the wire out, that
cell has no leg or wire end in it, so it's a single cut. README.md says that no safe cut is left after
the suggestions. The program suggests that very cut once the wire is out of the file, and `--mend`
makes both and exits with 0.

**It printed:** "Take out wire 1, to separate C from A and B. No single safe cut separates A and B
after that. Redraw the copper there." The same happened on 43 of the 40,000 random boards.

### Bug 2: `--mend` adds a wire between cells that its own copper already joins

    [parts]
    @..P
    ..P.
    P..P
    [copper]
    o..@
    .o..
    o..o
    [key]
    P: a b c d
    [nets]
    N: b c

Run it with `--mend`.

**Right answer:** no wire whose ends are already joined. README.md says that wires "join what's left",
and the last ticket complains of "wires that I don't need".

**It printed** `o|-o` as the last row of [copper], which joins b to c, and also `P11P` and `1: wire`:
"Added wire 1 for N, from row 3, column 3 to row 3, column 2." Take the wire out of that file, and it
still passes. The board works, but has two holes to drill and a wire to solder for nothing. The same
happened on 17 of about 16,000 cramped boards with one break.

### For the owner to decide

Each of these follows the rules as they're written, but could hurt.

1. **A pin that's left out of [nets] loses its good track, and nothing names it.** Take `R2.1` off the
   `VCC` line of examples/nightlight-fixed.txt. The report names "unused pin R2.1". But `--mend` gives
   only the places of the cut and of the track that it rubs out, says "The board matches its nets",
   and exits with 0. If the file is cut short just after `[nets]`, it parts every pin from every other
   and still exits with 0. Should it say which signals each cut separates, or warn of an unused pin
   that it cuts off?
2. **Rubbing out can take the copper that a leg is soldered to** (the open question in NOTES.md). Put
   legs `a b c nc` on every other cell of one strip `-------`, with `A: a b` and `B: c`. `--mend` leaves
   c and nc with no copper and exits with 0. It warns of c, and says nothing of nc. It can also leave a
   break that it would otherwise mend. Here b loses its copper, no pad fits beside the solid area, and
   it exits with 1. Make just the report's cut by hand, and `--mend` then exits with 0.

       [parts]      [copper]     [key]
       @@.......    .......@@    P: g a b d
       ......P..    ..###....    [nets]
       ..P.P....    ....--o..    A: a
       .........    .........    B: b d
       @.....P..    ..o.....@    GND: g

3. **"Draw a pad there" isn't checked.** The report on the mended file of item 2 says "(b) has no
   copper under it. Draw a pad there, and check again." That pad shorts B to GND, which is why `--mend`
   left it out. The next check does show the short.
4. **Names that only look alike are two nets.** With `VCC: a b`, and `VСС: c d` in Cyrillic `С`s, a
   board whose halves are apart passes with no warning.

## 2027-01-09, a second review, at fecfd8f

Two more bugs, both in `--mend`: one of speed, and one small. The code hasn't changed since the review
above, so its bugs and questions still stand. I saw no wrong verdict, unsafe change or panic.

Tried, through the built program, where that review didn't look:
- 20,000 random boards against a new model. In the report, that's both pictures, the column numbers,
  the marks, the bridges, the warnings, and the pins and signals that each fault and cut names. For
  `--mend`, it's where it draws, the wires' names, other nets' last places, and what it leaves unjoined.
- The speed of `--mend` at 100 by 100. 1,000 boards of chips, headers and resistors took at most 1 s
  each, and 800 random repeating patterns at most 4.4 s. Then I searched for slow patterns (bug 3).
- The command line, odd file names, a folder, a pipe as FILE, UTF-16, Latin-1, lone carriage returns,
  and `--mend` appended to its own input.

### Bug 3: `--mend` takes three minutes on a board of 100 by 100 with 200 breaks

This Python prints the board. It has 400 pads, with scraps of track that reach no pin between them.

    tile = ["|-|..", "..|..", "..--.", ".-...", ".P..."]
    rows = [row * 20 for row in tile * 20]
    print("[parts]\n@@.@")
    for row in rows: print("".join(c if c == "P" else "." for c in row))
    print("[copper]\n" + "@.@@".rjust(100))
    for row in rows: print(row.replace("P", "o")[::-1])
    print("[key]\nP:", *range(400), "\n[nets]")
    for n in range(200): print(f"N{n}: {n} {399 - n}")

**Right answer:** the ticket for `--mend` (6c55ecc) says "A board of 100 by 100 cells with 200 breaks
should take a few seconds at most". README.md says that in a maze of stray copper the search is cut
short. The same pads without the scraps take 0.3 s.

**It took** 184 s on an idle machine, printing nothing meanwhile, and ended with 139 breaks. Three other
boards like it took 2 to 3 minutes. I found these patterns by searching for slow ones, and no board
that looked like a real layout was slow, so a user is unlikely to meet this.

### Bug 4: a net is held back for good by a later net that no wire could join

    [parts]      [copper]     [key]
    @.xAx.x      o.ooo.@      A: a1 a2
    .xB.BxA      ooo.oo.      B: b1 b2
    ..x.xxx      ooo.o..      x: 1 2 3 4 5 6 7 8 9 10
    ...x...      ...o...      [nets]
                              B: b1 b2
                              A: a1 a2

Put the sections one after another, and run it with `--mend`.

**Right answer:** a track for B at row 2, column 4, which leaves 1 break. That cell is a1's last place
for a wire's end, but a2 is walled in, so nothing can join A. README.md says that a net that's held
back "is tried again after the others". By then A's turn has passed, and NOTES.md says that such a net
is "still to be joined" only "for as long as a wire could join two of its pieces".

**It printed** the file unchanged, and "0 shorts and 2 breaks". Swap the two lines of [nets], and it lays
that track. A net was left like this on 60 of the 20,000 random boards. Such a board fails either way,
so the cost is a join to make by hand. The test "a net whose turn has passed keeps its last place only
if a wire could join it" expects today's answer, so either it or those two sentences must change.

### More for the owner to decide

5. **`--mend` runs signals through the copper round a screw.** It lays no new cell beside a mounting
   hole, "where the screw sits", but a ring that's drawn there reaches no pin, so tracks may use it. Here
   it joins VCC through one ring and GND through the other, and exits with 0 and no warning. Metal
   screws in a metal case then short the supply. README.md says to keep copper clear of a screw
   yourself, but these rings carried nothing until `--mend` used them. Should it leave such copper alone?

       [parts]      [copper]     [key]
       .........    ...###...    A: a b
       A...@...A    o..#@#..o    B: c d
       .........    ...###...    [nets]
       .........    .........    VCC: a b
       .........    ...###...    GND: c d
       B...@...B    o..#@#..o
       .........    ...###...
       @........    ........@

6. **A net of one pin gets no warning.** `N: a; b`, with `;` meant to separate the pins, is a net of just
   `a` and a comment. The board passes with a and b apart. Should a net of one pin get a warning?
7. **A lone carriage return in a comment hides the row after it.** Many editors show it as a line break.
   With `|.. ; note`, a carriage return and then a bare row `...`, that row is part of the comment. The
   gap closes, and a broken board passes. One outside a comment is refused. Should this one be too?
