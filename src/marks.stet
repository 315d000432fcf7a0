// What's pointed out on the picture.
import ./board { Board }
import ./circuit { Node }
import ./drawing { Point }
import ./faults { Break, Short }
import ./fixes { Fixes }
import ./leaks

// If a cell has several signs, the last of these is shown.
pub table Sign | symbol: Char | topic: Str | meaning: Str {
  break        | '?'          | "break"    | "a pin of a broken net"
  short        | '!'          | "short"    | "the path of a short"
  cut          | '%'          | "short"    | "a place to cut"
  bridge       | '*'          | "break"    | "an end of a new bridge"
}

// `number` says which short or break it's about, counting from 1.
pub data Mark { at: Point, sign: Sign, number: Int }

pub fn of_shorts(board: Board, shorts: [Short]) -> List<Mark> {
  var marks = List<Mark>()
  for index, path in leaks.find(board.circuit, shorts) {
    for node in path {
      for at in points_of(board, node) { marks.push(Mark { at, sign: :short, number: index + 1 }) }
    }
  }

  marks
}

pub fn of_breaks(board: Board, breaks: [Break]) -> List<Mark> {
  var marks = List<Mark>()
  for index, fault in breaks {
    for pin in fault.pins.flat_map(piece => piece) {
      marks.push(Mark { at: board.parts.legs[pin].at, sign: :break, number: index + 1 })
    }
  }

  marks
}

pub fn of_fixes(board: Board, fixes: Fixes) -> List<Mark> {
  var marks = List<Mark>()
  for cut in fixes.cuts.cuts {
    for at in points_of(board, cut.node) {
      marks.push(Mark { at, sign: :cut, number: cut.short + 1 })
    }
  }

  for bridge in fixes.bridges.bridges {
    for end in [bridge.from, bridge.to] {
      marks.push(Mark { at: end.at, sign: :bridge, number: bridge.break_index + 1 })
    }
  }

  marks
}

fn points_of(board: Board, node: Node) -> List<Point> {
  match board.metal(node) {
    :copper(at) => [at]
    :wire(wire) => [wire.ends[0], wire.ends[1]]
    :loose_leg(leg) => [leg.at]
  }
}
