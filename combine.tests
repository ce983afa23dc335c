import ./channel { Link, keeping, unmarked }

const link = Link { capacity: 12 }

fn entries(frames: [List<i8>]) -> List<Entry<i8>> { frames.map(items => Entry { items, age: 0 }) }

fn best(newest: [i8], held: [List<i8>]) -> Reading? {
  best_reading(newest, entries(held), link.capacity)
}

test "confidences are added exactly, from the weakest to the strongest" {
  selection = Selection {
    newest_polarity: :inverted,
    held_polarities: [:inverted, :inverted, :inverted],
  }

  held = entries([[-128, 127, 127], [-128, 127, -127], [-128, 127, 0]])
  expect add_up(selection, [-128, 127, 1], held).map(sum => sum.total) == [512, -508, -1]
}

test "two halves make a message, in any polarities, with their markers or without" {
  (earlier, later) = (each(Polarity.all), each(Polarity.all))
  first = each(link.front("a", earlier), unmarked(link.front("a", earlier)))
  (second, filled) = each((link.back("a", later), 158), (unmarked(link.back("a", later)), 222))
  expect best(second, []) is none
  expect best(second, [first]) == Reading {
    selection: Selection { newest_polarity: later, held_polarities: [earlier, none, none] },
    bytes: copy "a".bytes,
    repairs: Repairs { corrected: 0, filled },
  }
}

test "a frame isn't added in the opposite polarity to its marker's" {
  inverted_marker = link.clean("a", :inverted)[..64]
  expect best(link.back("a"), [inverted_marker + link.front("a")[64..]]) is none
  expect best(inverted_marker + link.back("a")[64..], [link.front("a")]) is none
}

// It takes all three of these to make the message.
fn third(number: Size) -> List<i8> {
  keeping(link.clean("a"), 64 + 57 * number, 64 + 57 * (number + 1))
}

// Says which of the held frames the best reading takes.
fn taken(newest: [i8], held: [List<i8>]) -> List<Bool>? {
  best(newest, held).map(reading => reading.selection.held_polarities.map(part => part is not none))
}

test "selections are ranked by the fewest corrections before the fewest frames" {
  // It's unsure wherever the two messages differ, so it fits both.
  rival = link.clean("b").map(value => value.sign() * 127)
  var newest = third(2)
  for at, value in rival {
    if newest[at].sign() != value.sign() { newest[at] = newest[at].sign() }
  }

  expect best(newest, [rival])?.bytes == "b".bytes
  expect taken(newest, [third(0), third(1), rival]) == [true, true, false]
}

test "selections are ranked by the fewest frames before the most recent ones" {
  expect taken(third(2), [link.clean("a"), third(0), third(1)]) == [true, false, false]
}

test "of selections with as many corrections and frames, the most recent is taken" {
  expect taken(link.front("a"), [link.back("a"), link.back("a"), link.back("a")])
    == [false, false, true]
  expect taken(link.front("a"), [link.back("a"), link.back("a"), link.front("a")])
    == [false, true, false]
  expect taken(third(2), [third(0), third(0), third(1)]) == [false, true, true]
  expect taken(third(2), [third(0), third(1), third(1)]) == [true, false, true]
}

// Two values of a marker are too few to be recognized, and don't count toward a fit.
test "of selections that tie with the same frames, the one with the newest upright is taken" {
  var newest = keeping(link.clean("a"), 0, 0)
  newest[2..].fill(0)
  newest[0] *= -1
  expect best(newest, [link.clean("a")])?.selection.newest_polarity == :upright
  newest[1] *= -1
  expect best(newest, [link.clean("a")])?.selection.newest_polarity == :inverted
}

test "selections that tie on all else have the held frames upright, the most recent first" {
  pairs = selections.filter(
    it => it.newest_polarity is :upright and it.has(0) and it.has(1) and not it.has(2)
  )
  expect pairs.map(it => (it.held_polarities[1] == :upright, it.held_polarities[0] == :upright))
    == [(true, true), (true, false), (false, true), (false, false)]
}
