// What's pointed out on the picture.
import ./board { Board }
import ./drawing { Point }
import ./faults { Break, Short }
import ./leaks

// If a cell has several signs, the last of these is shown.
pub table Sign | symbol: Char | topic: Str | meaning: Str {
  gap          | '?'          | "break"    | "a pin of a broken net"
  short        | '!'          | "short"    | "the path of a short"
}

// `number` says which short or break it's about, counting from 1.
pub data Mark { at: Point, sign: Sign, number: Int }

pub fn of_shorts(board: Board, shorts: [Short]) -> List<Mark> {
  var marks = List<Mark>()
  for index, path in leaks.find(board.circuit, shorts) {
    for node in path {
      if board.metal(node) is :copper(at) {
        marks.push(Mark { at, sign: :short, number: index + 1 })
      }
    }
  }

  marks
}

pub fn of_breaks(board: Board, breaks: [Break]) -> List<Mark> {
  var marks = List<Mark>()
  for index, gap in breaks {
    for pin in gap.pins.flat_map(piece => piece) {
      marks.push(Mark { at: board.parts.legs[pin].at, sign: :gap, number: index + 1 })
    }
  }

  marks
}
