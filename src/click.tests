fn at(bpm: Str) -> ClickTempo { ClickTempo.read(bpm) else panic("{bpm} isn't a tempo") }

test "a tempo is printed with no trailing zeros among its decimals" {
  expect ["20", "100.00", "92.50", "92.05", "399.99", "400.0"].map(bpm => "{at(bpm)}")
    == ["20", "100", "92.5", "92.05", "399.99", "400"]
}

test "a beat that's halfway between two microseconds is on the later, even counting back" {
  // A beat is 292,968.75 microseconds.
  click = Click { tempo: at("204.8"), downbeat: 0 }
  expect [-2, -1, 0, 1, 2].map(beat => click.beat_time(beat))
    == [-585_937, -292_969, 0, 292_969, 585_938]
}

test "a whole day's beats don't drift" {
  beats = Click { tempo: at("92.5"), downbeat: 0 }.beats(0, 86_400_000_000, 4, 0)
  expect beats.size == 133_201 and beats[133_200] == 86_400_000_000
}

// The times are in milliseconds, and a beat is 400 of them.
fn downbeat_ms(times: [Int]) -> Int {
  Int(placed_among(times.map(time => time * 1000), at("150")).downbeat / 1000)
}

test downbeat_ms {
  [70]                                  => 70
  [0, 430, 830]                         => 30   // One sloppy hit is outvoted,
  [0, 400, 845]                         => 0    // wherever it is.
  [0, 410, 820, 1230]                   => 10   // Of two middle values, the one nearer
  [0, 390, 780, 1170]                   => -10  // to zero is used, on either side.
  [0, 130, 230, 330, 630]               => 0    // Hits between the beats have no say.
  [0, 350, 750]                         => -50  // Halfway to a beat counts as on it,
  [0, 450, 850]                         => 0    // and halfway past it doesn't.
  [0, 440, 840, 1260, 1660, 2060, 2460] => 40   // It's moved only once.
}

test median {
  [10, -10]        => -10  // The lower is used if they're equally near to zero.
  [-20, 5, 30, -9] => 5
}

test "bar 1 holds the quarter of a beat that's nearest to the first hit" {
  click = Click { tempo: at("150"), downbeat: 0 }
  (hit, bar_line) = each((-50_001, -800_000), (-50_000, 0), (749_999, 0), (750_000, 800_000))
  expect click.beats(hit, hit, 2, 4)[0] == bar_line
}

test "exact, even notes leave the downbeat on the first of them, at any click" (tempo: ClickTempo) {
  click = Click { tempo, downbeat: 0 }
  for parts in 1..=8 {
    for count in 1..=4 * parts + 1 {
      times = List.filled_by(count, at => click.beat_time(at) / parts)
      expect placed_among(times, tempo).downbeat.abs() <= 1
    }
  }
}
