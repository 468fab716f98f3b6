// How the lines of a refused file paired up, which both guesses at its mistakes start from.

import ./lines { Line }
import ./matching { Mismatch }

// Each number is a position in the list of lines.
pub data Pairing {
  // The mismatch of each header, ending or branch that has no partner.
  unpaired: Map<Size, Mismatch>,
  // For each line, the first header of the chain that it's directly in, continues or closes.
  owners: List<Size?>,
}

// Goes through the file again as it was read when these mismatches were found.
pub fn Pairing.new(all_lines: [Line], mismatches: [Mismatch]) -> Pairing {
  claim every mismatch in mismatches {
    result.unpaired.get(mismatch.position()) is some(found)
      and mismatches.has(found)
      and found.position() == mismatch.position()
  }

  unpaired = Map.of(mismatches, mismatch => (mismatch.position(), mismatch))

  var owners = List<Size?>(), open = List<Size>()
  for at, line in all_lines {
    is_paired = line.kind is :branch | :ending and not unpaired.has(at)
    while is_paired
        and open.last() is some(inner)
        and unpaired.get(inner) == :left_open(inner, at) {
      _ = open.pop()
    }

    owners.push(open.last())
    if line.kind == :header { open.push(at) }
    if line.kind == :ending and is_paired { _ = open.pop() }
  }

  Pairing { unpaired, owners }
}
