# Notes

## Open questions
- **Which way is the board turned over?** The spec says only that the copper is mirrored. It's taken
  to be left to right, like the page of a book. Copper whose holes only fit another way is refused.
- **What is a single cut?** It's taken to be scraping away one cell of copper that has no leg or
  wire end in it, or taking out one wire bridge. A short that needs more is reported with no cut.
- **What about a pin that no net lists?** It's taken to be unused, so joining it to any other pin is
  a short.

## What must always hold
1. My board passes only if the pins of each net are all joined, and no pin is joined to another
   signal. If that's so, it does pass.
2. The copper that I drew from below is mirrored exactly once, and its mounting holes land on those
   of the parts.
3. The output says which side I'm looking at, and shows that side.
4. A wire bridge connects only at its ends.
5. A suggested cut never separates pins that were correctly joined.
6. A suggested bridge never joins different signals, even if I skip the other suggestions.
