import ../endings { check }

fn difference(label: Str, header: Str) -> Difference? {
  [first, ..] = check("{header}:\nend {label}", :named) else panic("it should be refused")
  :unknown_ending(unknown) = first.kind else panic("{first}")
  unknown.sounds_like?.difference
}

test difference {
  "Loop", "loop, over rows"                 => :capitals
  "if A+b", "if a + B"                      => :capitals
  "CAF\u{C9}", "caf\u{E9}"                  => :capitals
  "STRASSE", "stra\u{DF}e"                  => :capitals
  "ΟΔΟΣ", "οδος"                            => :capitals
  "IŞIK", "ışık"                            => :capitals
  "İşlem", "işlem"                          => :capitals
  "I\u{307}s\u{327}lem", "is\u{327}lem"     => :capitals
  "STRASSE_nr", "stra\u{DF}e_nr"            => :capitals
  "STRA\u{1E9E}E", "stra\u{DF}e"            => :capitals
  `"GRÖSSE in cm"`, `"Größe in cm"`         => :capitals
  "\u{535}\u{582}", "\u{587}"               => :capitals
  "πρωτε\u{3AA}\u{301}νη", "πρωτε\u{390}νη" => :capitals
  "STRASSE nr", "stra\u{DF}e_nr"            => :capitals_and_punctuation
  "işik", "ışık"                            => :typing
  "İŞİK", "IŞIK"                            => :typing
  "Strasse", "stra\u{DF}e"                  => :typing
  "row", "row_count"                        => :punctuation
  "if a < b", "if a > b and C"              => :punctuation
  `on "a b"`, `on "a  b"`                   => :punctuation
  "Row count", "row_count"                  => :capitals_and_punctuation
  "row\u{200E}", "row"                      => :typing
  "\u{FB01}le", "file"                      => :typing
  "strasse", "stra\u{DF}e"                  => :typing
  "\u{B5}s", "\u{3BC}s"                     => :typing
  "\u{2126}", "\u{3A9}"                     => :typing
  "Cafe\u{301}.", "caf\u{E9}"               => :typing
  "Ro", "row"                               => none
  "Row count", "row"                        => none
  "cafe", "caf\u{E9}"                       => none
  "a \u{2264} b", "a\u{2264}b"              => none
  "-", "+"                                  => none
}
