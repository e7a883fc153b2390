import ./sheet { printed_columns, printed_lengths }

// The lengths of these spans with dots, if the one at `rest_at` is the only rest.
fn dotted_lengths(spans: [span.Span], rest_at: Int) -> Text {
  var draft = notation.Draft(beat_ticks)
  for at, part in spans {
    draft.add(part, if at == rest_at { 0 } else { 1 })
  }

  printed_columns(spell(draft.notes, true))
}

// Divides the first of three parts in two.
fn uneven_triplet(whole: span.Span) -> List<span.Span> {
  [whole.part(0, 3).part(0, 2), whole.part(0, 3).part(1, 2), whole.part(1, 3), whole.part(2, 3)]
}

test "a dot may cross the groups of a bar, but not a bar line" {
  expect printed_lengths([0], 3, has_dots: true) == ["2.", "2."]
  expect printed_lengths([0], 7, has_dots: true) == ["1. 4r", "1. 4r"]
  expect printed_lengths([0, 900], 1, has_dots: true) == ["4 | 8r 8", "4 | 8r 8"]
}

test "a dot may go on a triplet's first note, but never reaches across a bracket" {
  beat = span.of_bar(0, 1)[0]
  (first, second) = (beat.part(0, 2), beat.part(1, 2))
  triplet = List.filled_by(3, at => first.part(at, 3))
  middle = beat.part(1, 3)
  expect dotted_lengths([beat.part(0, 3), middle.part(0, 2), middle.part(1, 2), beat.part(2, 3)], 1)
    == "3[8. 16 8]"

  expect dotted_lengths([first] + List.filled_by(3, at => second.part(at, 3)), 1)
    == "8 3[16r 16 16]"
  sixteenth = second.part(0, 2)
  expect dotted_lengths(
    triplet + [sixteenth.part(0, 2), sixteenth.part(1, 2), second.part(1, 2)],
    3,
  ) == "3[16 16 16] 32r 32 16"
  expect dotted_lengths(triplet + uneven_triplet(second), 3) == "3[16 16 16] 3[32r 32 16 16]"
}
