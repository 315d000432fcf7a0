// The intended connections.
import ./parts { Leg }
import ./source
import ./source { Line }

// A net, or a pin that's in none. Such a pin is meant to be joined to nothing.
pub data Signal { name: Text, is_unused: Bool = false }

pub data Nets {
  signals: List<Signal>,
  leg_signals: List<Size>,  // the signal of each leg
}

// Lines with the same name are one net.
pub fn read(lines: [Line], legs: [Leg]) -> Nets {
  leg_names = Set.of(legs.map(leg => leg.name))
  var numbers = Map<Text, Size>(), pin_signals = Map<Text, Size>()
  for entry in source.entries(lines, "GND: J1.2 R1.1") {
    signal = numbers.get_or_insert(entry.name, numbers.size)
    for pin in entry.words {
      if not leg_names.has(pin) { fail entry.mistake("there's no pin {pin} in [key]") }
      if pin_signals.get(pin) is some(earlier) {
        fail entry.mistake("{pin} is already in the net {numbers.key_at(earlier)}")
      }

      pin_signals[pin] = signal
    }
  }

  var signals = numbers.map((name, _) => Signal { name })
  for leg in legs {
    if pin_signals.has(leg.name) { continue }
    pin_signals[leg.name] = signals.size
    signals.push(Signal { name: leg.name, is_unused: true })
  }

  Nets { signals, leg_signals: legs.map(leg => pin_signals[leg.name]) }
}
