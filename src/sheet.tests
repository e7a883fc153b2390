import ./helpers { on_steady_beats, taps }
import ./recording { Hit }

test "a bar shows its beats, triplets, rests, flams and pads" {
  heard = on_steady_beats(taps([0, 20, 400, 600]) + [Hit { time: 600_000, pad: "kick" }], 2)
  half = span.of_bar(0, 2)[0]
  var draft = notation.Draft(half.ticks)
  for index, count in [2, 0, 1] { draft.add(half.part(0, 2).part(index, 3), count) }
  draft.add(half.part(1, 2), 2)

  expect staff(heard, Bar { notes: draft.notes }) == """
    beat      1           2
    length  3[8   8r  8]  4
    kick      .   .   .   x
    snare     x2  .   x   x

    """
}

test milliseconds {
  0      => "0.0"
  49     => "0.0"
  50     => "0.1"
  99_960 => "100.0"
}
