// What to change on the board.
import ./board { Board }
import ./cuts
import ./faults { Short }

pub data Fixes { cuts: cuts.Plan }

pub fn suggest(board: Board, shorts: [Short]) -> Fixes {
  claim cuts.keeps_joins(board.circuit, result.cuts.nodes())

  Fixes { cuts: cuts.suggest(board.circuit, shorts, cut_efforts(board)) }
}

// A wire is the easiest to take out, and then a thin track. Copper with a leg or a wire end in it
// stays.
fn cut_efforts(board: Board) -> List<Int?> {
  soldered = board.parts.soldered()
  List.filled_by(board.circuit.node_count, node => match board.metal(node) {
    :wire(_) => 0
    :copper(at) if soldered.has(at) => none
    :copper(at) => if board.copper[at] is :horizontal | :vertical { 1 } else { 2 }
    :loose_leg(_) => none
  })
}
