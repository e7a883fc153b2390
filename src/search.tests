import ./fixed_grid
import ./helpers {
  Pulse, SmallMeter, SmallWeight, Strokes, on_beats, on_steady_beats, played, rhythm, taps,
}

// A beat is 600 ms.
fn searched(times: [Int], meter: span.Meter = 4, weight: Weight = 10) -> Text {
  rhythm(write(on_steady_beats(taps(times), meter), weight))
}

test "triplets are found inside a beat, across beats and across the bar" {
  expect searched([0, 200, 400, 600]) == "[8 8 8] 4 2r"
  expect searched([0, 400, 600, 1000], 2) == "[8 8r 8] [8 8r 8]"
  expect searched([0, 300, 400, 500], 1) == "8 [16 16 16]"
  expect searched([0, 400, 800, 1200]) == "[4 4 4] 2"
  expect searched([0, 800, 1600]) == "[2 2 2]"
}

test "a triplet's notes can be divided again" {
  expect searched([0, 200, 300, 400], 1) == "[8 16 16 8]"
  expect searched([0, 200, 400, 467, 533], 2) == "[8 8 [16 16 16]] 4r"
}

test "loose straight playing gets no triplets, and nor does a waltz" {
  expect searched([0, 322, 585, 768, 890, 1035, 1220]) == "8 8 16 16 16 16 2"
  expect searched([0, 600, 1200], 3) == "4 4 4"
}

test "an early downbeat is written in the next bar" {
  expect searched([0, 600, 1170, 1800], 2) == "4 4 | 4 4"
}

test "a flam shares a note, but a fast double doesn't" {
  expect searched([0, 25, 600], 2) == "4+ 4"
  expect searched([0, 75, 150, 300], 1) == "32 32 16 8"
}

test "a triplet that only ties isn't written" {
  // The triplet saves 60 ms, and adds a note and a bracket, which are 3 points.
  expect searched([0, 380], 1, 19) == "[8 8r 8]"
  expect searched([0, 380], 1, 20) == "8 8"
}

test "the new version never scores worse, and with a triplet it scores better" (
  strokes: Strokes,
  pulse: Pulse,
  meter: SmallMeter,
  weight: SmallWeight,
) {
  hits = played(strokes)
  heard = on_beats(hits, pulse.beats(hits, meter), meter)
  snapped = score.of(heard, fixed_grid.write(heard).bars)
  found = score.of(heard, write(heard, weight).bars)
  expect found.combined(weight) <= snapped.combined(weight)
  expect found.triplets == 0 or found.combined(weight) < snapped.combined(weight)
}

// The tick at which each hit is written.
fn placed(times: [Int], meter: span.Meter, weight: Weight) -> List<Int> {
  notes = write(on_steady_beats(taps(times), meter), weight).bars.flat_map(bar => bar.notes)
  notes.flat_map(note => List.filled(note.end - note.first, Int(note.span.start)))
}

test "wherever the last hit falls, it's written as it would be if more were played later" {
  meter = each(1, 3, 4)
  weight = each(0, 10, 30, 1000)
  for last in 0..=600 * meter by 15 {
    expect placed([0, last], meter, weight) == placed([0, last, 1800 * meter], meter, weight)[..2]
  }
}
