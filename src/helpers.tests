import ./notation { Notation }
import ./old_module { OldModule }
import ./performance { Performance }
import ./recording { Hit }
import ./span { Meter }

// Hits on a snare, at these times in milliseconds.
pub fn taps(times: [Int]) -> List<Hit> {
  times.map(time => Hit { time: time * 1000, pad: "snare" })
}

// Hears the hits against a beat of exactly 600 ms, in place of the one that the C module would
// find.
pub fn on_steady_beats(take hits: List<Hit>, meter: Meter = 4) -> Performance {
  beat_count = hits[hits.size - 1].time / 600_000 + 2 + meter
  OldModule.find_beats.answer_next(List.filled_by(beat_count, beat => beat * 600_000))
  Performance(hits, meter, none)
}

// The lengths on one line, with r after a rest, a + for each extra hit, and triplets in brackets.
pub fn rhythm(written: Notation) -> Text {
  bars = written.bars.map(bar => bar.notes.map(note => {
    hits = if note.first == note.end { "r" } else { "+".repeat(note.end - note.first - 1) }
    "{"[".repeat(note.span.opens)}{note.span.value}{hits}{"]".repeat(note.span.closes)}"
  }))

  bars.map(notes => notes.join(" ")).join(" | ")
}

pub type Pad = hat | kick | snare
pub type Gap = Int where 0 <= it <= 40

// A generated hit. Gaps of 25 ms put many hits right on a division of the beat, or right between
// two.
pub data Stroke { gap: Gap, pad: Pad }

pub type Strokes = List<Stroke> where it.size <= 24
pub type SmallWeight = Int where 0 <= it <= 100
pub type SmallMeter = Int where 1 <= it <= 7

pub fn played(strokes: [Stroke]) -> List<Hit> {
  var hits = taps([0]), time = 0
  for stroke in strokes {
    time += stroke.gap * 25_000
    hits.push(Hit { time, pad: stroke.pad.name })
  }

  hits
}
