import ./board
import ./parts { Wire }

fn with_cell(line: Str, column: Int) -> Text { redrawn(line, Map.of_pairs([(column, '+')])) }

test with_cell {
  "o-o  ; note \r\n", 1 => "o+o  ; note \r\n"
  "o-o;note", 2         => "o-+;note"
  "Ω─Ω\n", 2            => "Ω─+\n"
  "o\n", 3              => "o  +\n"
  "\r\n", 1             => " +\r\n"
  "o    \n", 2          => "o +  \n"
  "o   ; note\n", 2     => "o + ; note\n"
  "o   ; note\n", 3     => "o  +; note\n"
  "o   ; note\n", 4     => "o   + ; note\n"
  "o;a;b", 3            => "o  + ;a;b"
  "o\t\t\t; note\n", 2  => "o +\t; note\n"
  "o\r\r\n", 2          => "o +\r\n"
}

const drawings = "\u{feff}[parts]\n@Pé.éP \r\n; a comment\n[copper]\n\n o-+-o@\n[nets]\n"

test "a cut is made where its cell was drawn, from below" {
  file = "{drawings}[key]\nP: a b\né: wire"
  expect apply(file, board.read(file), [:cut(Point { row: 0, column: 2 }, [])])
    == file.replace("o-+-o", "o-+.o")
}

test "a wire that's taken out loses its ends and its line, wherever that is" {
  (key, left) = each(
    (" é : wire ; a slip\r\n; kept\nP: a b", "; kept\nP: a b"),
    ("P: a b\r\né: wire", "P: a b\r\n"),
  )

  file = "{drawings}[key]\n{key}"
  drawn = board.read(file)
  expect apply(file, drawn, [:wire_out(drawn.parts.wires[0], [])])
    == "{drawings.replace("é", ".")}[key]\n{left}"
}

test "new wires follow the last entry that's left, and their lines end like the file's own" {
  (key, changed) = each(
    ("é: wire\nP: a b ; c\r\n; d\n", "P: a b ; c\r\n1: wire\r\n2: wire\r\n; d\n"),
    ("P: a b\n\né: wire\n", "P: a b\n1: wire\n2: wire\n\n"),
    ("é: wire\r\nP: a b", "P: a b\r\n1: wire\r\n2: wire"),
  )

  file = "{drawings}[key]\n{key}"
  drawn = board.read(file)
  old_wire = drawn.parts.wires[0]
  added = ['1', '2'].map(symbol => Change.wire(0, Wire { ..old_wire, symbol }))
  expect apply(file, drawn, [Change.wire_out(old_wire, [])] + added)
    == "{drawings.replace("é", "2")}[key]\n{changed}"
}
