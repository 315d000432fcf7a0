// Compares what a circuit joins with what it's meant to join.
import ./circuit { Circuit, is_joined }

pub data Faults {
  groups: List<Size>,  // the group of each node
  shorts: Set<Size>,   // the groups that hold more than one signal
  breaks: Set<Size>,   // the signals that lie in more than one group
}

pub fn Faults.is_empty(self) -> Bool { @shorts.is_empty() and @breaks.is_empty() }

// Whether the circuit joins the pins that it should, and no others.
pub spec fn matches_its_nets(circuit: Circuit) -> Bool {
  every a in circuit.pins {
    every b in circuit.pins {
      is_joined(circuit.links, [], a.node, b.node) == (a.signal == b.signal)
    }
  }
}

pub fn find(circuit: Circuit) -> Faults {
  claim result.groups == circuit.trace([])

  // A pin is in a short exactly if it's joined to a pin of another signal.
  claim every pin in circuit.pins {
    result.shorts.has(result.groups[pin.node]) == any other in circuit.pins {
      other.signal != pin.signal and is_joined(circuit.links, [], pin.node, other.node)
    }
  }

  // A pin is in a break exactly if it isn't joined to some pin of its own signal.
  claim every pin in circuit.pins {
    result.breaks.has(pin.signal) == any other in circuit.pins {
      other.signal == pin.signal and not is_joined(circuit.links, [], pin.node, other.node)
    }
  }

  claim result.is_empty() == matches_its_nets(circuit)

  groups = circuit.trace([])
  shorts = keys_that_disagree(circuit.pins.map(pin => (groups[pin.node], pin.signal)))
  breaks = keys_that_disagree(circuit.pins.map(pin => (pin.signal, groups[pin.node])))
  Faults { groups, shorts, breaks }
}

// Returns the keys that are paired with more than one value.
pub fn keys_that_disagree<K: Key + Plain>(pairs: [(K, Size)]) -> Set<K> {
  claim every a in pairs {
    result.has(a.0) == any b in pairs { b.0 == a.0 and b.1 != a.1 }
  }

  claim every key in result {
    any a in pairs { a.0 == key }
  }

  var first_values = Map<K, Size>(), keys = Set<K>()
  for at, (key, value) in pairs {
    invariant every k, v in first_values {
      any a in pairs[..at] { a.0 == k and a.1 == v }
    }

    invariant every a in pairs[..at] {
      first_values.get(a.0) is some(first) and (first == a.1 or keys.has(a.0))
    }

    invariant every k in keys {
      first_values.get(k) is some(first) and any a in pairs[..at] { a.0 == k and a.1 != first }
    }

    if first_values.get_or_insert(key, value) != value { keys.add(key) }
  }

  keys
}

// The pins of a group that holds several signals, with a list for each signal.
pub data Short { group: Size, pins: List<List<Size>> }

// The pins of a signal that lies in several groups, with a list for each group.
pub data Break { signal: Size, pins: List<List<Size>> }

pub fn Faults.list_shorts(self, circuit: Circuit) -> List<Short> {
  by_group = pin_numbers(circuit).group_by(pin => @groups[circuit.pins[pin].node])
  by_group.filter((group, _) => @shorts.has(group)).map((group, pins) => {
    Short { group, pins: pins.group_by(pin => circuit.pins[pin].signal).values() }
  })
}

pub fn Faults.list_breaks(self, circuit: Circuit) -> List<Break> {
  by_signal = pin_numbers(circuit).group_by(pin => circuit.pins[pin].signal)
  @breaks.keys().sorted().map(signal => {
    Break {
      signal,
      pins: by_signal[signal].group_by(pin => @groups[circuit.pins[pin].node]).values(),
    }
  })
}

fn pin_numbers(circuit: Circuit) -> List<Size> { List.filled_by(circuit.pins.size, pin => pin) }
