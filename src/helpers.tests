import ./old_module { OldModule }
import ./performance { Performance }
import ./recording { Hit }
import ./span { Meter }

// Hits on a snare, at these times in milliseconds.
pub fn taps(times: [Int]) -> List<Hit> {
  times.map(time => Hit { time: time * 1000, pad: "snare" })
}

// Hears the hits against a beat of exactly 600 ms, in place of the one that the C module would
// find.
pub fn on_steady_beats(take hits: List<Hit>, meter: Meter = 4) -> Performance {
  beat_count = hits[hits.size - 1].time / 600_000 + 2 + meter
  OldModule.find_beats.answer_next(List.filled_by(beat_count, beat => beat * 600_000))
  Performance(hits, meter, none)
}
