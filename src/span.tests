test "a bar starts as the fewest plain notes" {
  expect of_bar(0, 4).map(span => span.value) == [1]
  expect of_bar(0, 3).map(span => span.value) == [2, 4]
  expect of_bar(0, 7).map(span => span.value) == [1, 2, 4]
}

test "a triplet's bracket opens on its first note and closes on its last" {
  beat = of_bar(0, 1)[0]
  first = beat.part(0, 3)
  notes = [first.part(0, 2), first.part(1, 2), beat.part(1, 3), beat.part(2, 3).part(2, 3)]
  expect notes.map(note => (note.value, note.opens, note.closes))
    == [(16, 1, 0), (16, 0, 0), (8, 0, 0), (16, 0, 2)]
}

test "a triplet across beats marks every note inside it" {
  half = of_bar(0, 2)[0]
  index = each(0..3)
  expect half.part(index, 3).is_in_long_triplet
    and half.part(index, 3).part(1, 2).is_in_long_triplet
  expect not half.part(0, 2).part(index, 3).is_in_long_triplet
}

test "nothing but the length of a 64th note stops a division" {
  var pending = of_bar(0, 4)
  while pending.pop() is some(span) {
    for parts in 2..=3 {
      expect span.can_divide(parts) == (span.ticks * 16 >= beat_ticks * parts)
      if span.can_divide(parts) { pending.push(span.part(0, parts)) }
    }
  }
}
