# Notes

## Open questions
- **Can one name mix Turkish capitals with the usual ones?** It's taken not to. A pair is refused if
  it differs only in case with `i` as the small `I`, or else with `i` as the small `İ` and `ı` as the
  small `I`. So `PIN_GİRİŞ` and `pin_giriş` are two nets. The alternative is to take all four for one
  letter, which would refuse `İ` beside `I` too, though an accent counts.

## What must always hold
1. My board passes only if the pins of each net are all joined, and no pin is joined to another
   signal. If that's so, it does pass.
2. The copper that I drew from below is mirrored exactly once, and its mounting holes land on those
   of the parts.
3. The output says which side I'm looking at, and shows that side.
4. A wire bridge connects only at its ends.
5. A suggested cut never separates pins that were correctly joined.
6. A suggested bridge never joins different signals, even if I skip the other suggestions, and never
   brings back a short that I've cut.
7. The place that's printed for a cut or a bridge is the one that was checked, both on the picture
   and in my file.
8. An indented comment never closes a gap that I drew.
9. A slip of case in a net's name never gets a verdict or a suggested cut.

## Other rules
- The board turns over from left to right. Copper whose holes only fit another way is refused, and
  holes that can't confirm it get a warning.
- A single cut is one cell of copper with no leg or wire end in it, or one wire. A short that needs
  more is reported with no cut.
- A pin in no net is unused. Joining it to another pin is a short, and it gets no warning when it's
  joined to nothing.
- A mounting hole conducts nothing.
- Only a short's shortest paths are marked.
- Of the safe cuts, the one that leaves the most pieces is chosen. Then a wire comes before a track,
  and a track before other copper. If that leaves signals joined, the short is tried again with
  stray copper cut first, which is on no route between two pins of one signal. That plan is given if
  it frees more. No other orders are tried.
- A short's cuts are listed in order, and a later one may only help once the earlier ones are made.
- A bridge is the shortest in rows plus columns, between cells that are clear of parts. If a piece
  has no such cell, the bridge ends under a part, or else shares a hole with a leg or a wire.
- Copper that reaches no pin is never a fault. A part conducts nothing between its legs.
- There's a warning for a wire end or a net's pin with no copper under it. No warning changes the
  exit code.
- Any white space before a comment indents it, even a no-break or a zero-width space.
- Tabs, and other characters that aren't one column wide, are refused in a drawing.
- No two legs share a name, none is named `wire`, and a pin is listed in [nets] at most once.
- In a net's name, invisible characters, the kind of space and how an accent was typed don't count.
  A message shows the name without them.
- Two small forms of one capital, such as `σ` and `ς`, or the micro sign and `μ`, differ only in case.
