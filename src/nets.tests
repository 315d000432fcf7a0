import unicode
import ./drawing { Point }
import ./source { Mistake }

// The board has the pins a, b, c and d.
fn nets_of(lines: [Str]) -> Nets {
  at = Point { row: 0, column: 0 }
  legs = ["a", "b", "c", "d"].map(name => Leg { name, symbol: 'R', at })
  read(List.filled_by(lines.size, index => Line { number: index + 1, text: lines[index] }), legs)
}

test "a net may go on over several lines" {
  expect nets_of(["GND: d", "VCC: b c", "GND: a"]).leg_signals == [0, 1, 1, 0]
}

test "each pin that no net lists is a signal of its own, even if a net has its name" {
  nets = nets_of(["a: b c"])
  expect nets.leg_signals == [1, 0, 0, 2]
  expect nets.signals[1] == Signal { name: "a", is_unused: true }
}

test "a net lists known pins, and a pin is listed once" {
  expect nets_of(["GND: e"]) fails Mistake { message: "there's no pin e in [key]", .. }
  expect nets_of(["GND: a", "VCC: a"]) fails Mistake { message: "a is already in the net GND", .. }
}

test "no space or invisible character beside a net's name makes it another net" {
  for code in 0..0x11_0000 {
    unseen = Char.of(u32(code)) else continue
    if not unseen.is_space() and not unicode.is_default_ignorable(unseen) { continue }
    lines = ["GND: a b", "{unseen}GND: c", "GND{unseen}: d"]
    if unseen != '\t' and unseen.is_unsafe_to_print() {
      expect nets_of(lines) fails Mistake { message: "a name has a control character in it", .. }
    } else {
      expect nets_of(lines).signals == [Signal { name: "GND" }]
    }
  }
}

test "an accented letter is the same in a net's name, however it was typed" {
  for code in 0xc0..0x500 {
    letter = Char.of(u32(code)) else panic("these are all characters")
    expect nets_of(["V{letter}: a b", "{unicode.nfd("V{letter}")}: c d"]).signals.size == 1
  }

  expect nets_of(["É: a b", "E: c d"]).signals.size == 2
  expect nets_of(["É: a", "E: b", "é: c", "e: d"]) fails Mistake { line: 3, .. }
}

test "names that differ in more than the case of each letter are two nets" {
  (a, b) = each(("É", "e"), ("Straße", "STRASSE"), ("ﬁ", "FI"), ("ᾳ", "ΑΙ"), ("İ", "I"), ("i", "ı"))
  expect nets_of(["{a}: a b", "{b}: c d"]).signals.size == 2
}

test "a net's name may differ only in case from an unused pin's" {
  expect nets_of(["A: b c"]).signals.size == 3
}

// Whether the two names are refused for their case.
fn clash(a: Str, b: Str) -> Bool {
  _ = nets_of(["{a}: a", "{b}: b"]) catch mistake {
    return mistake.message.contains("differs only in case")
  }

  false
}

test "two cases of any letter clash, however they're typed and whatever accent follows" {
  accent = each("", "\u{301}", "\u{307}", "\u{30c}", "\u{345}")
  for code in 0..0x2_0000 {
    letter = Char.of(u32(code)) else continue
    if not unicode.is_upper(letter) and not unicode.is_lower(letter) { continue }

    if letter == '\u{345}' { continue }  // The iota that's written under a letter is an accent.
    for other in [unicode.lower_char(letter), unicode.upper_char(letter)] {
      (a, b) = ("V{letter}{accent}", "V{other}{accent}")
      if a == b { continue }
      expect clash(a, b) and clash(unicode.nfd(a), b) and clash(a, unicode.nfd(b))
      expect clash("\u{a0}{a}", "{b}\u{200b}")
    }
  }
}

// Those with the same `word` differ at most in case, and with the same `seen`, not even in that.
table Spelling  | typed: Str        | seen: Str | word: Int {
  upper         | "ÉA"              | "ÉA"      | 1
  upper_in_bits | "E\u{ad}\u{301}A" | "ÉA"      | 1
  mixed         | "Éa"              | "Éa"      | 1
  lower         | "e\u{301}a"       | "éa"      | 1
  plain_upper   | "EA"              | "EA"      | 2
  plain_lower   | "ea\u{a0}"        | "ea"      | 2
}

test "of any four names, the first that clashes is refused, with the first line that it clashes with" {
  all = Spelling.all
  names = [each(all), each(all), each(all), each(all)]
  lines = List.filled_by(4, at => "{names[at].typed}: {"abcd"[at..at + 1]}")
  for later, name in names {
    earlier = names[..later].find_where(
      other => other.word == name.word and other.seen != name.seen
    ) else continue
    said = "{name.seen} differs only in case from {names[earlier].seen} on line {earlier + 1}"
    expect nets_of(lines.map(line => line[..])) fails Mistake {
      message: "{said}. Spell them alike, or rename one",
      line: later + 1,
      ..,
    }

    return
  }

  expect nets_of(lines.map(line => line[..])).signals.size
    == Set.of(names.map(name => name.word)).size
}

test "a Turkish name clashes with its Turkish capitals" {
  expect clash("GİRİŞ", "giriş") and clash("KIRMIZI", "Kırmızı") and clash("çıkış_iki", "ÇIKIŞ_İKİ")
}
