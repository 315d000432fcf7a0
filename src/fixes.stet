// What to change on the board.
import ./board { Board }
import ./bridges
import ./cuts
import ./faults { Break, Faults, Short }

pub data Fixes { cuts: cuts.Plan, bridges: bridges.Plan }

pub fn suggest(board: Board, found: Faults, shorts: [Short], breaks: [Break]) -> Fixes {
  claim cuts.keeps_joins(board.circuit, result.cuts.nodes())
  claim bridges.adds_no_short(board.circuit, result.bridges.links())

  Fixes {
    cuts: cuts.suggest(board.circuit, shorts, cut_efforts(board)),
    bridges: bridges.suggest(board, found, breaks),
  }
}

// A wire is the easiest to take out, and then a thin track. Copper with a leg or a wire end in it
// stays.
fn cut_efforts(board: Board) -> List<Int?> {
  soldered = board.parts.soldered()
  List.filled_by(board.circuit.node_count, node => match board.metal(node) {
    :wire(_) => 0
    :copper(at) if soldered.has(at) => none
    :copper(at) => if board.copper[at] is :horizontal | :vertical { 1 } else { 2 }
    :loose_leg(_) => none
  })
}
