import ./helpers { Stroke, on_steady_beats, played, rhythm, taps }

fn snapped(times: [Int]) -> Text { rhythm(write(on_steady_beats(taps(times)))) }

test snapped {
  [0]                       => "1"
  [0, 610, 890, 1200, 1650] => "4 8 8 8 16r 16 4r"
  [0, 200, 400, 600]        => "16 16 16r 16 4 2r"
  [0, 30, 2380]             => "1+ | 1"
}

test "each hit is written once, just where the C module put it" (
  strokes: List<Stroke>,
  meter: span.Meter,
) {
  heard = Performance(played(strokes), meter, none)
  notes = write(heard).bars.flat_map(bar => bar.notes)
  expect notes.flat_map(note => List.filled(note.end - note.first, Int(note.span.start)))
    == heard.slots.map(slot => slot * slot_ticks)
}
