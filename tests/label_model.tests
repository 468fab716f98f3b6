// A slow, plain way to cut usual labels to fit, written from README.md and NOTES.md. Like
// model.tests, it uses none of the library's code.

import unicode
import ./model { is_in_name, is_outside_brackets, split_parts, words_in }

// A chain as the plain version sees it, with the label that it has so far.
pub data Plain { header: Text, depth: Size, usual: Text, cut: Text = "" }

// Returns the label that each chain is written with.
pub fn cut_labels(chains: [Plain]) -> List<Text> {
  plain =
    chains.map(chain => Plain { ..chain, cut: fitted(chain.usual, stopping_places(chain.usual)) })
  cuts = List.filled_by(plain.size, at => fitted(plain[at].usual, allowed_places(plain, at)))

  headers = plain.map(chain => words_in(chain.header))
  moved = List.filled_by(plain.size, at => {
    usual = plain[at].usual
    Plain { ..plain[at], cut: past_headers(usual, cuts[at], stopping_places(usual), headers) }
  })

  List.filled_by(plain.size, at => {
    if moved[at].cut == cuts[at] { return cuts[at] }
    past_headers(plain[at].usual, cuts[at], allowed_places(moved, at), headers)
  })
}

fn clash(outer: Plain, inner: Plain) -> Bool {
  outer_words = words_in(outer.cut)
  if outer.cut != outer.header and words_in(inner.header).starts_with(outer_words) { return true }

  if words_in(inner.cut) == words_in(outer.header) { return true }
  sound(outer.header) != sound(inner.header)
    and (sound(outer.cut) == sound(inner.cut)
      or sound(outer.cut) == sound(inner.header)
      or sound(inner.cut) == sound(outer.header))
}

// The chains around this one or inside it that have another header.
fn rivals_of(plain: [Plain], at: Size) -> List<Size> {
  var found = List<Size>()
  for other in 0..plain.size {
    (outer, inner) = (min(at, other), max(at, other))
    is_nested = plain[outer + 1..inner + 1].all(chain => chain.depth > plain[outer].depth)
    if is_nested and plain[at].header != plain[other].header { found.push(other) }
  }

  found
}

// A label's stopping places. If it clashes, only those that sound different count.
fn allowed_places(plain: [Plain], at: Size) -> List<Text> {
  rivals = rivals_of(plain, at)
  has_clash = rivals.any(other => clash(plain[min(at, other)], plain[max(at, other)]))
  stopping_places(plain[at].usual).filter(place => {
    not (has_clash and rivals.any(other => sound(plain[other].header).starts_with(sound(place))))
  })
}

// The starts of a label that it could be cut back to, shortest first.
fn stopping_places(label: Str) -> List<Text> {
  var places = List<Text>(), start = ""
  for part in split_parts(label) else panic("it has no unclosed string") {
    start.add(part)
    is_outside = is_outside_brackets(words_in(start))
    is_whole_thing = is_in_name(part.char_list()[0]) or part[0] is '"' | ')' | ']' | '}'
    goes_on = label.get(start.size) is some(' ' | ',' | '(' | '[' | '{')
    if is_outside and is_whole_thing and goes_on { places.push(start) }
  }

  places
}

// A label that's too long is cut to the last of these places that fits, or else the first.
fn fitted(label: Str, places: [Text]) -> Text {
  if fits(label) { return label }
  places.last_where(place => fits(place)) else places.first() else "{label}"
}

// A cut that's one of the headers goes on to the next of these places that isn't, if there is one.
fn past_headers(label: Str, cut: Str, places: [Text], headers: [List<Text>]) -> Text {
  places.first_where(place => place.size >= cut.size and not headers.has(words_in(place)))
    else "{label}"
}

pub fn fits(label: Str) -> Bool { unicode.grapheme_count("end {label}") <= 40 }

pub fn sound(text: Str) -> List<Text> { model.sound(words_in(text)) }
