// Why no selection is missed.

part of combine

spec fn position(selection: Selection) -> Int {
  claim 0 <= result < 54

  27 * Int(selection.newest_polarity)
    + 9 * digit(selection.held_polarities[2])
    + 3 * digit(selection.held_polarities[1])
    + digit(selection.held_polarities[0])
}

spec fn digit(part: Polarity?) -> Int {
  if part is some(polarity) { 1 + Int(polarity) } else { 0 }
}

proof fn is_listed(selection: Selection) { claim selections[position(selection)] == selection }
