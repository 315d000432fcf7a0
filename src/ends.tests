import random

fn clear_end(row: Int, column: Int) -> End { End { at: Point { row, column }, crowding: :clear } }

test "the nearest pair is the first of the shortest that are allowed and within the limit" (
  seed: u64,
) {
  var rng = random.new(seed)
  starts = List.filled_by(rng.below(6), _ => clear_end(rng.below(8), rng.below(4)))
  goals = List
    .filled_by(rng.below(6), _ => clear_end(rng.below(8), rng.below(4)))
    .sorted_by(end => end.at.row)
  pairs = starts.flat_map(from => goals.map(to => Pair { from, to }))
  refused = pairs.filter(_ => rng.below(3) == 0)
  limit: Int? = each(none, 0, 2, 4)
  expect nearest(starts, InRows { ends: goals }, limit, (from, to) => not refused.has(Pair {
    from,
    to,
  }))
    == pairs
      .filter(pair => pair.length() < (limit else 99) and not refused.has(pair))
      .min_by(pair => pair.length())
}
