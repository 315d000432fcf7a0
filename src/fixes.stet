// What to change on the board.
import ./board { Board }
import ./bridges
import ./circuit {
  Circuit, Link, Node, is_joined, joins_both_ways, joins_chain, link_joins_its_ends,
  more_metal_keeps_joins,
}
import ./cut_search { Effort }
import ./cuts
import ./faults { Break, Faults, Short }
import ./solder { Solder }

pub data Fixes { cuts: cuts.Plan, bridges: bridges.Plan }

pub spec fn Fixes.are_safe_on(self, board: Board) -> Bool {
  cuts.keeps_joins(board.circuit, @cuts.nodes())
    and bridges.each_carries_one_signal(board.circuit, @bridges.links())
    and @bridges.ends_are_on_copper(board)
}

pub fn suggest(board: Board, found: Faults, shorts: [Short], breaks: [Break]) -> Fixes {
  claim result.are_safe_on(board)

  Fixes { cuts: suggest_cuts(board, shorts), bridges: bridges.suggest(board, found, breaks) }
}

pub fn suggest_cuts(board: Board, shorts: [Short]) -> cuts.Plan {
  cuts.suggest(board.circuit, shorts, cut_efforts(board), Solder(board))
}

// The user may make any of the suggested changes, in any order, and skip the rest. That never
// separates pins that were correctly joined, never joins signals that were apart, and never brings
// back a short that the cuts have mended.
pub proof fn any_choice_is_safe(
  circuit: Circuit,
  all_cuts: [Node],
  all_bridges: [Link],
  made_cuts: [Node],
  made_bridges: [Link],
) {
  require cuts.keeps_joins(circuit, all_cuts), bridges.each_carries_one_signal(circuit, all_bridges)
  require every cut in made_cuts { all_cuts.has(cut) }
  require every bridge in made_bridges { all_bridges.has(bridge) }
  claim every a in circuit.pins {
    every b in circuit.pins {
      before = is_joined(circuit.links, [], a.node, b.node)
      after = is_joined(circuit.links + made_bridges, made_cuts, a.node, b.node)
      if a.signal == b.signal { after or not before } else { before or not after }
    }
  }

  claim every a in circuit.pins {
    every b in circuit.pins {
      if a.signal != b.signal and not is_joined(circuit.links, made_cuts, a.node, b.node) {
        not is_joined(circuit.links + made_bridges, made_cuts, a.node, b.node)
      }
    }
  }

  more_metal_keeps_joins(circuit.links, all_cuts, circuit.links + made_bridges, made_cuts)
  more_metal_keeps_joins(circuit.links, made_cuts, circuit.links, [])
  bridges_join_no_signals(circuit, all_bridges, made_bridges, made_cuts)
}

// Whatever is cut, even where the report didn't say to, signals that are then apart stay apart
// when any of the bridges are added.
pub proof fn bridges_join_no_signals(
  circuit: Circuit,
  all_bridges: [Link],
  made_bridges: [Link],
  any_cuts: [Node],
) {
  require bridges.each_carries_one_signal(circuit, all_bridges)
  require every bridge in made_bridges { all_bridges.has(bridge) }
  claim every a in circuit.pins {
    every b in circuit.pins {
      if a.signal != b.signal and not is_joined(circuit.links, any_cuts, a.node, b.node) {
        not is_joined(circuit.links + made_bridges, any_cuts, a.node, b.node)
      }
    }
  }

  if made_bridges.last() is some(last) {
    earlier = made_bridges[..made_bridges.size - 1]
    all_links = circuit.links + all_bridges
    bridges_join_no_signals(circuit, all_bridges, earlier, any_cuts)
    more_metal_keeps_joins(circuit.links + earlier, any_cuts, all_links, [])
    link_joins_its_ends(all_links, [], last)
    joins_both_ways(all_links, [])
    joins_chain(all_links, [])
    prove (circuit.links + made_bridges)[..circuit.links.size + earlier.size]
      == circuit.links + earlier
  }
}

fn cut_efforts(board: Board) -> List<Effort?> {
  List.filled_by(board.circuit.node_count, node => match board.metal(node) {
    :wire(_) => Effort.wire
    :copper(at) if board.copper[at] is :horizontal | :vertical => Effort.track
    :copper(_) => Effort.other_copper
    :loose_leg(_) => none
  })
}
