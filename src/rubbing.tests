import ./board
import ./sketch { lettered, overdrawn, sketch }

// The drawings are as `lettered` takes them, and get a hole in a row above. Each % of `parts` is a
// cut, and the cuts are made in reading order.
fn planned(parts: Str, copper: Str) -> List<List<Point>> {
  drawn = board.read(lettered("@/{parts}", "@/{copper}"))
  cuts: List<Node> = drawn.above.cells.filter_map((at, symbol) => {
    if symbol != '%' { return none }
    drawn.copper.position(at) else panic("a cut is in copper")
  })

  plan(drawn, cuts).values()
}

// The copper, with a * for each cell of a track that goes.
fn rubbed(parts: Str, copper: Str) -> Text {
  cells = planned(parts, copper).flat_map(track => track)
  overdrawn(copper, cells.map(at => (at.row - 1, at.column, '*')))
}

test rubbed {
  "A.%..B", "o----o"                                   => "o****o"

  // Only the cut's own cell goes.
  "A%B", "o-o"                                         => "o-o"
  "A.%.B", "o-#-o"                                     => "o-#-o"

  // A leg or a wire's end stops it, whether or not a correct join goes by way of that cell.
  "A.A.%.B", "o-----o"                                 => "o--***o"
  "A.%.B.B", "o-----o"                                 => "o***--o"
  "A.%.B/...../....B", "o---+/....|/....o"             => "o***+/....|/....o"
  "A.1.%.B/......./A1.....", "o-----o/......./o#....." => "o--***o/......./o#....."
  "C.A.%.B", "o-----o"                                 => "o--***o"
  "A.1.%.B/......./1......", "o-----o/......./o......" => "o--***o/......./o......"
  "A.1.%.B/......./1......", "o-----o/......./......." => "o--***o/......./......."
  "A.A.C.D.%B", "o--------o"                           => "o------**o"

  // A branch stops it if a correct join does.
  "A...%.B/......./..A....", "o-----o/..|..../..o...." => "o--***o/..|..../..o...."
  "..A..../......./....%.B/......./..A....", "..o..../..|..../------o/..|..../..o...." =>
    "..o..../..|..../---***o/..|..../..o...."

  // Otherwise it goes on.
  "A...%.B/.......", "o-----o/..|...."                 => "o*****o/..|...."
  "A...%.B/......./..A....", "o-----o/|.|..../+-o...." => "o*****o/|.|..../+-o...."
  "A.......%B/........../..A.......", "o--------o/..|.|.|.../..o......." =>
    "o--******o/..|.|.|.../..o......."

  // Either track could go, but not both.
  "....%.B/A.A..../....%.C", "+-----o/o.|..../+-----o" => "******o/o.|..../+--***o"

  // The + joined three cells before the cuts, so it isn't a bend.
  "A%..%B/..%.../..C...", "o-+--o/..|.../..o..."       => "o-+**o/..|.../..o..."
}

test "a track with two cuts is given once, from its first end in reading order" {
  expect planned("A%.%C/..B..", "o---o/..|..")
    == [[1, 2, 3].map(column => Point { row: 1, column })]
}

test "a ring's cells are given once" {
  [ring] = planned(".%./...", "+-+/+-+") else panic("there's one track")
  expect ring.size == 6 and Set.of(ring).size == 6
}

test "a ring is rubbed out both ways round, as far as a leg" {
  expect rubbed("A%./...", "+-+/+-+") == "+**/***"
}

test "a leg between two cuts parts their tracks" {
  expect planned("A.%B%.C", "o-----o").map(track => track.map(at => at.column)) == [[1, 2], [4, 5]]
}

test "the end of a wire that's taken out doesn't stop it, even if the wire is listed later" {
  drawn = board.read(sketch("P.1...P/1......", "o-----o/......o", "P: a b/1: wire"))
  cut = drawn.copper.position(Point { row: 1, column: 4 }) else panic("the cut is in copper")
  expect plan(drawn, [cut, drawn.wire_node(0)])[cut].size == 5
}
