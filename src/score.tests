import ./fixed_grid
import ./helpers { on_steady_beats, taps }

test "early and late hits both count, and the weight prices the clutter" {
  heard = on_steady_beats(taps([0, 200, 400, 600]))
  total = of(heard, fixed_grid.write(heard).bars[..1])  // 16 16 16r 16 4 2r
  expect total == Score { error: 100_000, clutter: 12, triplets: 0 }
  expect total.combined(0) == 100_000 and total.combined(10) == 220_000
}

test "short notes, brackets, and nested or long triplets add clutter" {
  half = span.of_bar(0, 2)[0]
  beat = half.part(0, 2)
  sixteenth = beat.part(1, 2).part(1, 2)
  expect clutter_of(half) == 2 and clutter_of(sixteenth) == 2
  expect clutter_of(sixteenth.part(0, 2)) == 3 and clutter_of(sixteenth.part(0, 2).part(0, 2)) == 4
  expect [0, 1, 2].map(index => clutter_of(beat.part(index, 3))) == [3, 2, 2]
  expect [0, 1, 2].map(index => clutter_of(half.part(index, 3))) == [4, 3, 3]
  expect [0, 1, 2].map(index => clutter_of(beat.part(0, 3).part(index, 3))) == [6, 4, 4]
}

test "several pads on one note are free, but a repeated pad isn't" {
  heard = on_steady_beats(["snare", "kick", "snare"].map(pad => Hit { time: 0, pad }))
  whole = span.of_bar(0, 4)[0]
  expect of_note(heard, Note { span: whole, first: 0, end: 2 }).clutter == 2
  expect of_note(heard, Note { span: whole, first: 0, end: 3 }).clutter == 5
}
