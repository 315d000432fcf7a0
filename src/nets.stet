// The intended connections.
import unicode
import ./parts { Leg }
import ./source
import ./source { Entry, Line }

// A net, or a pin that's in none. Such a pin is meant to be joined to nothing.
pub data Signal { name: Text, is_unused: Bool = false }

pub data Nets {
  signals: List<Signal>,  // the nets in the order that [nets] first has them, then the unused pins
  leg_signals: List<Size>,  // the signal of each leg
}

// In Turkish, the capital of i is İ, and I is the capital of ı.
type Alphabet = usual | turkish

pub fn entries(lines: [Line]) -> List<Entry> {
  // Names that are alike but for their case are spelled alike, and so are one net.
  claim if succeeds {
    every a in result {
      every b in result {
        every alphabet: Alphabet {
          if without_case(a.name, alphabet) == without_case(b.name, alphabet) { a.name == b.name }
        }
      }
    }
  }

  typed = source.entries(lines, "GND: J1.2 R1.1")
  listed = typed.map(entry => Entry { ..entry, name: as_seen(entry.name) })
  var firsts = Map<(Alphabet, Text), Size>()
  for at, entry in listed {
    invariant every _, first in firsts { first < at }
    invariant every done in listed[..at] {
      every alphabet: Alphabet {
        firsts.get((alphabet, without_case(done.name, alphabet))) is some(first)
          and listed[first].name == done.name
      }
    }

    for alphabet in [Alphabet.usual, Alphabet.turkish] {
      first = listed[firsts.get_or_insert((alphabet, without_case(entry.name, alphabet)), at)]
      if entry.name != first.name {
        clash = "{entry.name} differs only in case from {first.name} on line {first.line}"
        fail entry.mistake("{clash}. Spell them alike, or rename one")
      }
    }
  }

  listed
}

// Leaves out differences that don't show, which would split a net in two and so hide its break.
fn as_seen(name: Str) -> Text {
  visible = unicode.split_where(name, unicode.is_default_ignorable).join("")
  unicode.nfc(unicode.words(visible).join(" "))
}

// It goes letter for letter, so ß isn't ss. Accents are taken off their letters first, since some
// only combine with one case. They're kept as they are, though Unicode folds one to an iota.
fn without_case(name: Str, alphabet: Alphabet) -> Text {
  var letters = unicode.nfd(name)
  if alphabet == :turkish { letters = letters.replace("I", "ı").replace("ı\u{307}", "i") }
  Text.from_chars(letters.char_list().map(symbol => {
    if unicode.category(symbol) == :nonspacing_mark { symbol } else { unicode.fold_char(symbol) }
  }))
}

// Whether two pins are listed under the same name, on one line or on two.
pub spec fn share_a_net(listed: [Entry], a: Str, b: Str) -> Bool {
  any first in listed {
    any second in listed {
      first.name == second.name and first.words.has(a) and second.words.has(b)
    }
  }
}

// Lines with the same name are one net.
pub fn read(lines: [Line], legs: [Leg]) -> Nets {
  claim if succeeds {
    entries(lines) returns listed and every a, a_leg in legs {
      every b, b_leg in legs {
        (result.leg_signals[a] == result.leg_signals[b])
          == (a_leg.name == b_leg.name or share_a_net(listed, a_leg.name, b_leg.name))
      }
    }
  }

  leg_names = Set.of(legs.map(leg => leg.name))
  listed = entries(lines)
  var numbers = Map<Text, Size>(), pin_signals = Map<Text, Size>()
  for at, entry in listed {
    invariant every name, number in numbers { numbers.position(name) == number }
    invariant every done in listed[..at] {
      numbers.get(done.name) is some(number)
        and every pin in done.words { pin_signals.get(pin) == number }
    }

    invariant every pin, number in pin_signals {
      number < numbers.size and any done in listed[..at] { done.words.has(pin) }
    }

    signal = numbers.get_or_insert(entry.name, numbers.size)
    for word, pin in entry.words {
      invariant every done in listed[..at] {
        numbers.get(done.name) is some(number)
          and every name in done.words { pin_signals.get(name) == number }
      }

      invariant every name in entry.words[..word] { pin_signals.get(name) == signal }
      invariant every name, number in pin_signals {
        number < numbers.size and any done in listed[..at + 1] { done.words.has(name) }
      }

      if not leg_names.has(pin) { fail entry.mistake("there's no pin {pin} in [key]") }
      if pin_signals.get(pin) is some(earlier) {
        fail entry.mistake("{pin} is already in the net {numbers.key_at(earlier)}")
      }

      pin_signals[pin] = signal
    }
  }

  prove every a, a_signal in pin_signals {
    every b, b_signal in pin_signals { (a_signal == b_signal) == share_a_net(listed, a, b) }
  }

  var signals = numbers.map((name, _) => Signal { name })
  for leg in legs {
    invariant every _, number in pin_signals { number < signals.size }
    invariant every done in listed {
      every pin in done.words { pin_signals.has(pin) }
    }

    invariant every a, a_signal in pin_signals {
      every b, b_signal in pin_signals {
        (a_signal == b_signal) == (a == b or share_a_net(listed, a, b))
      }
    }

    if pin_signals.has(leg.name) { continue }
    pin_signals[leg.name] = signals.size
    signals.push(Signal { name: leg.name, is_unused: true })
  }

  Nets { signals, leg_signals: legs.map(leg => pin_signals[leg.name]) }
}
