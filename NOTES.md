# Notes

## Open questions
- **Should a pad that joins the copper by a screw get a warning?** Pads are drawn as before, so one can
  make a screw live, and `--mend` may still exit with 0. That copper then reaches a pin, so tracks may
  join it. If they couldn't, a second `--mend` would lay them, against rule 13.

- **Should a wire be dropped if later copper makes it idle?** A wire is left out if the cells for its own
  ends join its pieces. A cell that's laid afterwards, for another wire's end, can also join them. That
  wire stays, as the ticket doesn't name it, and dropping it would rename the later ones.

## What must always hold
1. My board passes only if the pins of each net are all joined, and no pin is joined to another
   signal. If that's so, it does pass.
2. The copper that I drew from below is mirrored exactly once, and its mounting holes land on those
   of the parts.
3. The output says which side I'm looking at, and shows that side.
4. A wire bridge connects only at its ends.
5. A suggested cut never separates pins that were correctly joined.
6. A suggested bridge never joins different signals, even if I skip the other suggestions, and never
   brings back a short that I've cut.
7. The place that's printed for a cut or a bridge is the one that was checked, both on the picture
   and in my file.
8. An indented comment never closes a gap that I drew.
9. A slip of case in a net's name never gets a verdict or a suggested cut.
10. A mended file is always accepted, keeps every correct join, and joins no signals that the cuts
    left apart.
11. `--mend` exits with 0 only if the printed file passes the check.
12. Nothing in my file changes but what `--mend` lists.
13. A board that passes comes back from `--mend` unchanged, and so does one that has just been mended.
14. Copper that's no part of a cut or its track stays, even if it leads nowhere.
15. Without `--mend`, a report suggests single cuts, and never a whole track.
16. No new track joins copper by a screw that carried no signal.
17. A leg that had copper under it still has after `--mend`.
18. The report never says that no safe cut is left when one is.

## Other rules
- The board turns over from left to right. Copper whose holes only fit another way is refused, and
  holes that can't confirm it get a warning.
- A single cut is one cell of copper with no leg or wire end in it, or one wire. A wire that the
  report has taken out no longer counts. A short that needs more is reported with no cut, so a wire
  isn't taken out just to free the cell under its end.
- A pin in no net is unused. Joining it to another pin is a short, and it gets no warning when it's
  joined to nothing.
- A mounting hole conducts nothing.
- Only a short's shortest paths are marked.
- Of the safe cuts, the one that leaves the most pieces is chosen. Then a wire comes before a track,
  and a track before other copper. If that leaves signals joined, the short is tried again with
  stray copper cut first, which is on no route between two pins of one signal. That plan is given if
  it frees more. No other orders are tried.
- A short's cuts are listed in order, and a later one may only help once the earlier ones are made.
- A bridge is the shortest in rows plus columns, between cells that are clear of parts. If a piece
  has no such cell, the bridge ends under a part, or else shares a hole with a leg or a wire.
- Copper that reaches no pin is never a fault. A part conducts nothing between its legs.
- There's a warning for a wire end or a net's pin with no copper under it. No warning changes the
  exit code.
- Any white space before a comment indents it, even a no-break or a zero-width space.
- Tabs, and other characters that aren't one column wide, are refused in a drawing.
- No two legs share a name, none is named `wire`, and a pin is listed in [nets] at most once.
- In a net's name, invisible characters, the kind of space and how an accent was typed don't count.
  A message shows the name without them.
- Two small forms of one capital, such as `σ` and `ς`, or the micro sign and `μ`, differ only in case.
- One name can't mix Turkish capitals with the usual ones. A pair is refused if it differs only in
  case with `i` as the small `I`, or else with `i` as the small `İ` and `ı` as the small `I`. So
  `PIN_GİRİŞ` and `pin_giriş` are two nets.
- `--mend` rubs out the whole of a track that it cuts: a line of `-`, `|` and bends, by the copper as
  it was before that report's cuts. In each direction it stops before the first cell that has a leg,
  has the end of a wire that those cuts leave in, or is needed by a correct join. The rest of the
  track stays, unless another cut takes it.
- Whether a join needs a cell is judged with all of that report's cuts made, and the tracks of its
  earlier cuts gone. So of two tracks that could each keep a join, the later cut's is the one that does.
- A wire's end or a leg isn't a cell of copper, so it doesn't count toward the two that a bend joins.
- A stretch of track with several cuts is listed once, after the first. It's given from the end that
  comes first in reading order, as seen from above.
- `--mend` draws pads in the order of [nets], and leaves out one that would join another signal or a
  short. A pad may lie beside a mounting hole, and may take a last place for a wire's end.
- Whether the copper by a screw reaches a pin is judged after the cuts and the pads. So a ring that a
  cut frees is out of bounds.
- `--mend` goes through the nets again until nothing changes, since joining one can free another.
- A track's turns are its new `+` cells. It never crosses itself.
- A place for a wire's end is a free cell of the piece's copper, or else a cell where a `-` or a `|`
  would join the piece. It has to be within both drawings. An end under a part replaces that
  character of the part's picture.
- Of all the wires between a net's pieces, the next has the fewest ends under parts, and then is the
  shortest in rows plus columns. Once the 61 letters and digits are used up, no more are added.
- Cells for a wire's ends that join its pieces by themselves use up no letter or digit. The net is then
  tried for tracks again, before its next wire.
- A broken net that's later in [nets] is "still to be joined", even if no wire could join it. One that's
  earlier is for as long as a wire could join two of its pieces. So two nets that each need the other's
  last place both stay faults.
- A net with only one piece that has copper and isn't in a short isn't "still to be joined".
- White space of any kind doesn't widen a drawing's rectangle. A tab after a row counts as one
  column, and becomes a space if the row grows past it.
- A comment isn't in the way of a row that only grows up to its `;`. It stays where it is, with no
  space before it.
- A wire's line of [key] is taken out with its comment. A new line ends like the entry above it, and
  a file that ends there with no line ending still ends with none.
- A track that would cross itself, or take a last place, is searched for again without that. After
  200 searches for one track, only the most promising choice is followed, so a maze may get a longer
  track, a wire or nothing where a track exists.
