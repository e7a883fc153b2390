import ./helpers { taps }

fn sizes(micros: [Int]) -> List<Int> {
  split(micros.map(time => Hit { time, pad: "snare" })).map(played => Int(played.size))
}

test sizes {
  []                                     => []
  [0]                                    => [1]
  [0, 10_000_000, 20_000_000]            => [3]
  [0, 10_000_001, 20_000_002]            => [1, 1, 1]
  [0, 0, 10_000_001, 10_000_001]         => [2, 2]
  [0, 1, 86_399_999_999, 86_400_000_000] => [2, 2]
}

test "a hit on any pad ends the silence" {
  hits = taps([0]) + [Hit { time: 8_000_000, pad: "kick" }] + taps([16_000])
  expect split(hits) == [hits]
}
