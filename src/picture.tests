import ./board
import ./sketch { sketch }

fn picture_of(file: Str, side: Side, marks: [Mark] = []) -> Text {
  drawn = board.read(file)
  draw(drawn, Frame.around(drawn), side, marks)
}

fn sample() -> Text {
  sketch("R==R......./.1-1...UU..", "##.....o|.o/##oo..-o|o-", "R: a b/U: c d/1: wire")
}

test "from above, the parts are as drawn and the copper is mirrored" {
  expect picture_of(sample(), :above) == """
    Seen from ABOVE, the parts side, with the copper showing through.

                         1 1
       1 2 3 4 5 6 7 8 9 0 1
    1  @ . . . . . . . . . .
    2  R : | R . . . . . ###
    3  --1 | 1-- . . U U-###
    """
}

test "from below, the copper is as drawn and the columns count down" {
  expect picture_of(sample(), :below) == """
    Seen from BELOW, the copper side, with the legs showing through.

       1 1
       1 0 9 8 7 6 5 4 3 2 1
    1  . . . . . . . . . . @
    2  ### . . . . . R | : R
    3  ###-U U . . --1 | 1--
    """
}

test "the picture takes in copper that lies beyond the parts drawing" {
  expect picture_of("[parts]\n@\n[copper]\n  #\n @\n#\n[key]\n[nets]", :above)
    .ends_with("   1 2 3\n1  # . .\n2  . @ .\n3  . . #")
}

test "a mark stays with its cell on either side, and the margin says what it's about" {
  file = sketch("P..", "o-o", "P: a")
  at = Point { row: 1, column: 0 }
  marks = [Mark { at, sign: :short, number: 2 }, Mark { at, sign: :break, number: 1 }]
  ending = "  <- short 2, break 1\n\n   ! follows the path of a short"
  expect picture_of(file, :above, marks).ends_with("2  P!--o {ending}")
  expect picture_of(file, :below, marks).ends_with("2  o---P!{ending}")
}
