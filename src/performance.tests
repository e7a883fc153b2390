import ./helpers { on_beats, on_steady_beats, taps }

test "one spare bar follows the bar that the last hit was played in" {
  expect on_steady_beats(taps([0])).bar_count == 2
  expect on_steady_beats(taps([0, 2399])).bar_count == 2
  expect on_steady_beats(taps([0, 2400])).bar_count == 3
}

test "ticks follow the beats as the tempo changes" {
  OldModule.find_beats.answer_next([0, 600_000, 1_000_000])
  heard = Performance(taps([0]), 1, none)
  expect [0, 144, 432, 648, 864].map(tick => heard.time_at(tick))
    == [0, 200_000, 600_000, 800_000, 1_000_000]
}

test "beats that are missing, repeated, late or too few are refused" {
  wrong: List<List<Int>> = [[], [0, 9000, 9000], [1, 9000, 18_000], [0, 5000, 9000]]
  OldModule.find_beats.answer_next(wrong[each(0..4)])
  expect Performance(taps([0, 5]), 1, none) fails :bad_beats
}

test "slots that are missing, out of order or off the grid are refused" {
  wrong: List<List<Int>> = [[0], [0, 0, 0], [1, 0], [-1, 0], [0, 5]]
  OldModule.snap.answer_next(wrong[each(0..5)])
  expect Performance(taps([0, 5]), 1, none) fails :bad_slots
}

test "only a hit's nearest slot is accepted, and halfway goes to the later one" {
  (time, nearest) = each((74, 0), (75, 1), (224, 1), (225, 2), (524, 3), (525, 4))
  slot = each(0..=4)
  OldModule.snap.answer_next([0, slot])
  if slot == nearest {
    expect on_steady_beats(taps([0, time])).slots == [0, slot]
  } else {
    expect on_steady_beats(taps([0, time])) fails :bad_slots
  }
}

test "the C module and the check agree to the microsecond, when a beat doesn't divide by four" {
  // The slots fall at 0, 150,000, 300,001, 450,002 and 600,003.
  times = [0, 74_999, 75_000, 225_000, 225_001, 375_001, 375_002, 525_002, 525_003]
  hits = times.map(time => Hit { time, pad: "snare" })
  expect on_beats(hits, [0, 600_003, 1_200_000], 1).slots == [0, 0, 1, 1, 2, 2, 3, 3, 4]
}

test "the C module's real answers pass, whatever is played" (
  times: List<u16>,
  meter: Meter,
  tempo: Tempo?,
) {
  hits = taps([0] + times.map(time => Int(time)).sorted())
  heard = Performance(hits, meter, tempo)
  expect heard.time_at(heard.bar_count * heard.bar_ticks()) > hits[hits.size - 1].time
}

// From hits that are almost together to a pause of a minute.
table Pause | micros: Int {
  flam      | 1
  roll      | 137
  groove    | 4999
  silence   | 250_001
}

test "the C module's real answers pass at any microsecond, among flams, rolls and silences" (
  gaps: List<(u8, Pause)>,
  meter: Meter,
  tempo: Tempo?,
) {
  var hits = taps([0]), time = 0
  for (count, pause) in gaps {
    time += Int(count) * pause.micros
    hits.push(Hit { time, pad: "snare" })
  }

  expect Performance(hits, meter, tempo) succeeds
}

test "the C module is asked the same, however late in the recording a take starts" {
  heard = Performance(taps([80_000_000, 80_000_500]), 1, 120)
  expect OldModule.find_beats.calls[0].args.times == [0, 500_000]
  expect heard.time_at(0) == 80_000_000_000 and heard.slots == [0, 4]
}

test "the C module isn't told of the pickup, even of a hit at the same instant as beat one" {
  heard = Performance(taps([0, 150, 150, 750]), 1, 100, 2)
  expect OldModule.find_beats.calls[0].args.times == [0, 600_000]
  expect heard.slots == [3, 4, 4, 8]
}

test "a pickup adds the fewest whole bars that reach back to its first hit" {
  (beat_one, bars) = each((0, 0), (1, 1), (1_200_000, 1), (1_200_001, 2), (10_000_000, 9))
  heard = Performance(taps([0]) + [Hit { time: beat_one, pad: "kick" }], 2, 100, 1)
  expect heard.time_at(0) == beat_one - bars * 1_200_000 and heard.slots[1] == bars * 8
}
