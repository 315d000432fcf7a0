import ./drawing { Point }
import ./source { Mistake }

// The board has the pins a, b, c and d.
fn nets_of(lines: [Str]) -> Nets {
  at = Point { row: 0, column: 0 }
  legs = ["a", "b", "c", "d"].map(name => Leg { name, symbol: 'R', at })
  read(lines.map(text => Line { number: 1, text }), legs)
}

test "a net may go on over several lines" {
  expect nets_of(["GND: d", "VCC: b c", "GND: a"]).leg_signals == [0, 1, 1, 0]
}

test "each pin that no net lists is a signal of its own, even if a net has its name" {
  nets = nets_of(["a: b c"])
  expect nets.leg_signals == [1, 0, 0, 2]
  expect nets.signals[1] == Signal { name: "a", is_unused: true }
}

test "a net lists known pins, and a pin is listed once" {
  expect nets_of(["GND: e"]) fails Mistake { message: "there's no pin e in [key]", .. }
  expect nets_of(["GND: a", "VCC: a"]) fails Mistake { message: "a is already in the net GND", .. }
}
