// An ending that differs from its header in capitals is said to, in every alphabet.

import random
import unicode
import ../endings { check }
import ./helpers { sentences }

test "a Turkish word in capitals is said to differ in those" {
  expect sentences("if ışık:\n    x\nend if IŞIK", :named) == [
    `Line 3: "end if IŞIK" sounds like "if ışık", on line 1, but differs in capitals.`,
    `Line 1: "if ışık" is still open when the file ends. Its ending probably belongs after line 2.`,
  ]
}

fn expect_differs_in(label: Str, header: Str, difference: Str) {
  expect check("if {header}:\nend if {label}", :named).first()?.text()
    == "Line 2: \"end if {label}\" sounds like \"if {header}\", on line 1, but differs in {difference}."
}

test "each letter of every alphabet differs in capitals from its other cases, in any word" {
  for point in 0x41..0x20000 {
    char = Char.of(u32(point)) else continue
    letter = "{char}"
    for other in [unicode.upper(letter), unicode.lower(letter), "{unicode.title_char(char)}"] {
      if other == letter { continue }

      for (start, end) in [("", ""), ("a", "B"), ("\"\u{DF}", " x\"")] {
        expect_differs_in(start + letter + end, start + other + end, "capitals")
        expect_differs_in(start + other + end, start + letter + end, "capitals")
      }
    }
  }
}

// Each is a small letter and its capital, in some language.
const capitals: List<(Text, Text)> = [
  ("s", "S"),
  ("\u{DF}", "SS"),
  ("\u{DF}", "\u{1E9E}"),
  ("i", "I"),
  ("\u{131}", "I"),
  ("i", "\u{130}"),
  ("i", "I\u{307}"),
  ("i\u{307}", "\u{130}"),
  ("\u{3C3}", "\u{3A3}"),
  ("\u{3C2}", "\u{3A3}"),
  ("\u{FB01}", "FI"),
  ("\u{1F0}", "J\u{30C}"),
  ("\u{1C6}", "\u{1C5}"),
  ("\u{E9}", "\u{C9}"),
]

// Each is one sound, typed in two ways that aren't just capitals.
const typings: List<(Text, Text)> = [
  ("\u{DF}", "ss"),
  ("\u{1E9E}", "SS"),
  ("i", "\u{131}"),
  ("I", "\u{130}"),
  ("\u{131}", "\u{130}"),
  ("\u{3C3}", "\u{3C2}"),
  ("\u{FB01}", "fi"),
  ("\u{C9}", "e\u{301}"),
  ("\u{130}", "I\u{307}"),
]

test "an ending differs in capitals just if that's all, whichever letters they are" (seed: Int) {
  var rng = random.new(seed), label = "X", header = "x"
  for _ in 0..=rng.below(6) {
    (small, capital) = capitals[rng.below(capitals.size)]
    after = ["", "", "", "_", " ", "\u{301}", "\u{307}", "\u{323}\u{307}"][rng.below(8)]
    label.add("{if rng.chance(0.5) { small } else { capital }}{after}")
    header.add("{if rng.chance(0.5) { small } else { capital }}{after}")
  }

  expect_differs_in("{label}y", "{header}y", "capitals")
  expect_differs_in("{label}y_z", "{header}y z", "capitals and punctuation")

  (one, another) = typings[rng.below(typings.size)]
  expect_differs_in("{label}y{one}", "{header}y{another}", "how its letters are typed")
  expect_differs_in("{another}{label}y", "{one}{header}y", "how its letters are typed")
}
