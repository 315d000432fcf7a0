# Notes

## What must always hold
1. My board passes only if the pins of each net are all joined, and no pin is joined to another
   signal. If that's so, it does pass. With `--mend`, that's said of the printed file, which is always
   accepted.
2. The copper that I drew from below is mirrored exactly once, and its mounting holes land on those
   of the parts.
3. The output says which side I'm looking at, and shows that side.
4. A wire bridge connects only at its ends.
5. Neither a suggested cut nor `--mend` ever separates pins that were correctly joined.
6. Neither a suggested bridge nor `--mend` ever joins different signals, or brings back a short that's
   been cut, even if I skip the other suggestions.
7. The place that's printed for a cut or a bridge is the one that was checked, both on the picture
   and in my file.
8. The report never says that no safe cut is left when one is.
9. An indented comment never closes a gap that I drew.
10. A slip of case in a net's name never gets a verdict or a suggested cut.
11. Nothing in my file changes but what `--mend` lists. Copper that's no part of a cut or its track
    stays, even if it leads nowhere.
12. A board that passes comes back from `--mend` unchanged, and so does one that has just been mended.
13. No new track joins copper by a screw that carried no signal.
14. A leg that had copper under it still has after `--mend`.

## Other rules
These are the rules that neither SPEC.md nor README.md gives.

### The command
- A closed pipe, as after `| head`, ends the program quietly with 141.
- `--mend` ignores `--side`.

### Reading the file
- Any white space before a comment indents it, even a no-break or a zero-width space.
- Tabs, and other characters that aren't one column wide, are refused in a drawing.
- No two legs share a name, none is named `wire`, and a pin is listed in [nets] at most once.
- In a net's name, invisible characters, the kind of space and how an accent was typed don't count.
  A message shows the name without them.
- The case of nets' names is compared letter for letter, so `ENTRÉE` and `entrée` are refused, but `ß`
  isn't `SS`. Two small forms of one capital, such as `σ` and `ς`, or the micro sign and `μ`, differ only
  in case. An accent is a real difference, so `ENTREE` and `ENTRÉE` are two nets.
- Turkish capitals count, but one name can't mix them with the usual ones. A pair is refused if it
  differs only in case with `i` as the small `I`, or else with `i` as the small `İ` and `ı` as the small
  `I`. So `GİRİŞ` and `giriş` are refused, while `PIN_GİRİŞ` and `pin_giriş` are two nets.
- Pins' names and the letters of [key] are case-sensitive, so `Q.b` and `Q.B` may be two pins.

### The report
- Copper that reaches no pin is never a fault. A part conducts nothing between its legs.
- There's a warning for a wire's end or a net's pin with no copper under it. No warning changes the
  exit code.
- Each cut separates something, so a wire isn't taken out just to free the cell under its end.
- Of the safe cuts, the one that leaves the most pieces is chosen. Then a wire comes before a track,
  and a track before other copper. If that leaves signals joined, the short is tried again with
  stray copper cut first, which is on no route between two pins of one signal. That plan is given if
  it frees more. No other orders are tried.
- A bridge is the shortest in rows plus columns, between cells that are clear of parts. If a piece
  has no such cell, the bridge ends under a part, or else shares a hole with a leg or a wire.

### Rubbing out
- A track is followed by the copper as it was before that report's cuts, and a wire is "still in" if
  those cuts leave it in. A cut in a pad, a solid area or a `+` that's no bend takes only that cell.
- Whether a correct join needs a cell is judged with all of that report's cuts made, and the tracks of
  its earlier cuts gone. So of two tracks that could each keep a join, the later cut's is the one that
  does. The rest of a track stays from that cell on, unless another cut takes it.
- A wire's end or a leg isn't a cell of copper, so it doesn't count toward the two that a bend joins.
- A stretch of track with several cuts is listed once, after the first. It's given from the end that
  comes first in reading order, as seen from above.

### New pads, tracks and wires
- Pads are drawn in the order of [nets]. A pad may lie beside a mounting hole, and may take a last
  place for a wire's end.
- Whether the copper by a screw reaches a pin is judged after the cuts and the pads. So a ring that a
  cut frees is out of bounds.
- `--mend` goes through the nets again until nothing changes, since joining one can free another.
- A track's turns are its new `+` cells. It never crosses itself. One that would, or that would take a
  last place, is searched for again without that. After 200 searches for one track, only the most
  promising choice is followed.
- A place for a wire's end is a free cell of the piece's copper, or else a cell where a `-` or a `|`
  would join the piece. It has to be within both drawings. An end under a part replaces that
  character of the part's picture.
- Of all the wires between a net's pieces, the next has the fewest ends under parts, and then is the
  shortest in rows plus columns. Once the 61 letters and digits are used up, no more are added.
- If the cells for a wire's ends join its pieces by themselves, they're listed as a track, and no wire
  is added or letter used up. The net is then tried for tracks again, before its next wire.
- A net is "still to be joined" only if two or more of its pieces have copper and aren't in a short. One
  that's later in [nets] then is, even if no wire could join it. One that's earlier is for as long as
  a wire could join two of its pieces.

### Writing the mended file
- The list of changes gives a track by its ends and corners.
- A short row is filled out with spaces, and a comment that's in the way moves right. If the row only
  grows up to its `;`, the comment stays where it is, with no space before it.
- White space of any kind doesn't widen a drawing's rectangle. A tab after a row counts as one
  column, and becomes a space if the row grows past it.
- A wire's line of [key] is taken out with its comment. A new line ends like the entry above it, and
  a file that ends there with no line ending still ends with none.
