import ./board
import ./faults
import ./sketch { sketch }

// Draws each mark's number where it is, from above, with slashes between the rows.
fn numbers(marks: [Mark], height: Int, width: Int) -> Text {
  var rows: List<List<Text>> = List.filled(height, List.filled(width, "."))
  for mark in marks { rows[mark.at.row - 1][mark.at.column] = "{mark.number}" }
  rows.map(row => row.join("")).join("/")
}

fn shorts_on(above: Str, below: Str, key: Str, nets: Str) -> List<Mark> {
  drawn = board.read(sketch(above, below, key, nets))
  of_shorts(drawn, faults.find(drawn.circuit).list_shorts(drawn.circuit))
}

test "only the shortest path of a short is marked" {
  marks = shorts_on("A..A./...../B...B", "#####/.#..#/#####", "A: a b/B: c d", "A: a b/B: c d")
  expect numbers(marks, 3, 5) == "1..../1..../1...."
}

test "a path reaches each signal of a short, and each short has its number" {
  expect numbers(shorts_on("P.P.P./P.P...", "------/...---", "P: a b c d e", ""), 2, 6)
    == "11111./222..."
}

test "a short through a wire is marked at the wire's ends, and not along it" {
  expect numbers(shorts_on("P1--1P", "o-..-o", "P: a b/1: wire", ""), 1, 6) == "11..11"
}

test "each pin of a broken net is marked" {
  drawn = board.read(sketch("PP.P.P", "o.o.##", "P: a b c d", "A: a b c"))
  marks = of_breaks(drawn, faults.find(drawn.circuit).list_breaks(drawn.circuit))
  expect numbers(marks, 1, 6) == "11.1.."
}
