// Checks that the library agrees with the plain reader of model.tests, for the tests that draw
// files.

import ../endings { Form, check_with, outline_with, to_indented_with, to_named_with }
import ./label_model
import ./language { rules_of }
import ./model { Program }

// In each form, the source is refused at one of its lines, or else survives a round trip.
pub fn expect_converted_or_refused(source: Str, pairs: [(Text, Text)] = []) {
  rules = rules_of(pairs)
  for form in Form.all {
    expect_model_agrees(source, form, pairs)

    problems = check_with(source, form, rules)
    expect problems.all(problem => 1 <= problem.line <= source.count("\n") + 1)
    if not problems.is_empty() { continue }

    indented = if form == :indented { "{source}" } else { to_indented_with(source, rules) }
    expect to_indented_with(to_named_with(indented, rules), rules) == indented
  }
}

// The model has to accept the same files, and find each word and comment in the same blocks before
// and after a conversion.
pub fn expect_model_agrees(source: Str, form: Form, pairs: [(Text, Text)] = []) {
  rules = rules_of(pairs)
  expected = read_plainly(source, form, pairs)
  expect check_with(source, form, rules).is_empty() == (expected is not none)
  original = expected else return

  indented = if form == :indented { "{source}" } else { to_indented_with(source, rules) }
  expect model.read_indented(indented, pairs)?.items == original.items

  named = model.read_named(to_named_with(indented, rules), pairs)
    else panic("the written endings don't match")
  expect named.items == original.items

  long_headers = outline_with(indented, :indented, rules)
    .filter(block => not label_model.fits(block.header))
    .map(block => model.words_in(block.header))
  expect_distinct_labels(named.endings, long_headers)
}

fn read_plainly(source: Str, form: Form, pairs: [(Text, Text)]) -> Program? {
  match form {
    :indented => model.read_indented(source, pairs)
    :named => model.read_named(source, pairs)
  }
}

// The labels of the long headers may have been cut to fit.
fn expect_distinct_labels(endings: [model.Ending], long_headers: [List<Text>]) {
  for at, inner in endings {
    expect not inner.label.is_empty()

    // No other chain in the file would take a shortened label for its whole header.
    if inner.label != inner.inside.last() {
      expect endings.all(other => other.inside.last() != inner.label)
    }

    for level, header in inner.inside[..inner.inside.size - 1] {
      outer = endings[at..].first_where(ending => ending.inside.size == level + 1)
        else panic("each block has an ending")
      inner_header = inner.inside[inner.inside.size - 1]
      if inner_header == header { continue }

      expect inner.label != outer.label
      expect outer.label == header or inner_header.first_items(outer.label.size) != outer.label
      if not long_headers.has(inner_header) {
        expect_heard_apart(inner.label, inner_header, header)
      }

      if not long_headers.has(header) { expect_heard_apart(outer.label, header, inner_header) }
      if model.sound(inner_header) != model.sound(header) {
        expect model.sound(inner.label) != model.sound(outer.label)
      }
    }
  }
}

// A label reaches its header's first word that sounds different, or is whole if there's none.
fn expect_heard_apart(label: [Text], header: [Text], other_header: [Text]) {
  (sound, other) = (model.sound(header), model.sound(other_header))
  for at, word in sound {
    if other.get(at) != word {
      expect model.sound(label).size > at
      return
    }
  }

  expect label == header
}
