// Checks that a changed board is no worse than it was. Pins are matched by their numbers.
import ./board { Board }
import ./circuit { Circuit, is_joined }
import ./faults { keys_that_disagree }

spec fn has_same_pins(before: Circuit, after: Circuit) -> Bool {
  before.pins.size == after.pins.size
    and every a in 0..before.pins.size { before.pins[a].signal == after.pins[a].signal }
}

spec fn joins_pins(circuit: Circuit, a: Int, b: Int) -> Bool {
  is_joined(circuit.links, [], circuit.pins[a].node, circuit.pins[b].node)
}

pub spec fn keeps_correct_joins(before: Circuit, after: Circuit) -> Bool {
  has_same_pins(before, after) and every a, a_pin in before.pins {
    every b, b_pin in before.pins {
      if a_pin.signal == b_pin.signal and joins_pins(before, a, b) { joins_pins(after, a, b) }
    }
  }
}

pub spec fn keeps_signals_apart(before: Circuit, after: Circuit) -> Bool {
  has_same_pins(before, after) and every a, a_pin in before.pins {
    every b, b_pin in before.pins {
      if a_pin.signal != b_pin.signal and joins_pins(after, a, b) { joins_pins(before, a, b) }
    }
  }
}

pub spec fn keeps_legs_on_copper(before: Board, after: Board) -> Bool {
  before.parts.legs.size == after.parts.legs.size and every pin, leg in before.parts.legs {
    if before.copper.has(leg.at) { after.copper.has(after.parts.legs[pin].at) }
  }
}

pub fn loses_a_join(before: Circuit, after: Circuit) -> Bool {
  claim result or keeps_correct_joins(before, after)

  pins = compare(before, after) else return true
  not keys_that_disagree(pins.map(pin => ((pin.signal, pin.before), pin.after))).is_empty()
}

// A short that's there before may stay, but it may not take in another pin.
pub fn joins_signals(before: Circuit, after: Circuit) -> Bool {
  claim result or keeps_signals_apart(before, after)

  pins = compare(before, after) else return true
  shorted = keys_that_disagree(pins.map(pin => (pin.after, pin.signal)))
  merged = keys_that_disagree(pins.map(pin => (pin.after, pin.before)))
  pins.any(pin => shorted.has(pin.after) and merged.has(pin.after))
}

pub fn bares_a_leg(before: Board, after: Board) -> Bool {
  claim result != keeps_legs_on_copper(before, after)

  if before.parts.legs.size != after.parts.legs.size { return true }
  for pin, leg in before.parts.legs {
    if before.copper.has(leg.at) and not after.copper.has(after.parts.legs[pin].at) { return true }
  }

  false
}

// A pin's signal, and its group on each of the boards.
data Compared { signal: Size, before: Size, after: Size }

// Returns none if the boards don't have the same pins.
fn compare(before: Circuit, after: Circuit) -> List<Compared>? {
  if before.pins.map(pin => pin.signal) != after.pins.map(pin => pin.signal) { return none }
  groups_before = before.trace([])
  groups_after = after.trace([])
  List.filled_by(before.pins.size, pin => Compared {
    signal: before.pins[pin].signal,
    before: groups_before[before.pins[pin].node],
    after: groups_after[after.pins[pin].node],
  })
}
