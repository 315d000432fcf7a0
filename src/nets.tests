import unicode
import ./drawing { Point }
import ./source { Mistake }

// The board has the pins a, b, c and d.
fn nets_of(lines: [Str]) -> Nets {
  at = Point { row: 0, column: 0 }
  legs = ["a", "b", "c", "d"].map(name => Leg { name, symbol: 'R', at })
  read(lines.map(text => Line { number: 1, text }), legs)
}

test "a net may go on over several lines" {
  expect nets_of(["GND: d", "VCC: b c", "GND: a"]).leg_signals == [0, 1, 1, 0]
}

test "each pin that no net lists is a signal of its own, even if a net has its name" {
  nets = nets_of(["a: b c"])
  expect nets.leg_signals == [1, 0, 0, 2]
  expect nets.signals[1] == Signal { name: "a", is_unused: true }
}

test "a net lists known pins, and a pin is listed once" {
  expect nets_of(["GND: e"]) fails Mistake { message: "there's no pin e in [key]", .. }
  expect nets_of(["GND: a", "VCC: a"]) fails Mistake { message: "a is already in the net GND", .. }
}

test "no space or invisible character beside a net's name makes it another net" {
  for code in 0..0x11_0000 {
    unseen = Char.of(u32(code)) else continue
    if not unseen.is_space() and not unicode.is_default_ignorable(unseen) { continue }
    lines = ["GND: a b", "{unseen}GND: c", "GND{unseen}: d"]
    if unseen != '\t' and unseen.is_unsafe_to_print() {
      expect nets_of(lines) fails Mistake { message: "a name has a control character in it", .. }
    } else {
      expect nets_of(lines).signals == [Signal { name: "GND" }]
    }
  }
}

test "an accented letter is the same in a net's name, however it was typed" {
  for code in 0xc0..0x500 {
    letter = Char.of(u32(code)) else panic("these are all characters")
    expect nets_of(["V{letter}: a b", "{unicode.nfd("V{letter}")}: c d"]).signals.size == 1
  }

  expect nets_of(["É: a", "E: b", "é: c", "e: d"]).signals.size == 4
}
