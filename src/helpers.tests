import random
import ./notation { Notation }
import ./old_module { OldModule }
import ./performance { Performance, Pickup }
import ./recording { Hit }
import ./span { Meter }

// Hits on a snare, at these times in milliseconds.
pub fn taps(times: [Int]) -> List<Hit> {
  times.map(time => Hit { time: time * 1000, pad: "snare" })
}

// Hears the hits against these beats, in place of those that the C module would find.
pub fn on_beats(
  take hits: List<Hit>,
  take beats: List<Int>,
  meter: Meter,
  pickup: Pickup = 0,
) -> Performance {
  OldModule.find_beats.answer_next(beats)
  Performance(hits, meter, none, pickup)
}

// The beat is exactly 600 ms.
pub fn on_steady_beats(take hits: List<Hit>, meter: Meter = 4) -> Performance {
  beats = beats_lasting([600_000], hits, meter)
  on_beats(hits, beats, meter)
}

// Repeats the periods until the beats cover the hits, with two bars to spare.
fn beats_lasting(periods: [Period], hits: [Hit], meter: Meter) -> List<Int> {
  var beats: List<Int> = [0]
  while beats.size < 2 * meter or beats[beats.size - 2 * meter] <= hits[hits.size - 1].time {
    beats.push(beats[beats.size - 1] + periods[beats.size % periods.size])
  }

  beats
}

// The lengths on one line, with r after a rest, a + for each extra hit, and triplets in brackets.
// It stops after the last bar that has a hit.
pub fn rhythm(written: Notation) -> Text {
  bars = written.bars[..written.used_bar_count()].map(bar => bar.notes.map(note => {
    hits = if note.is_rest() { "r" } else { "+".repeat(note.end - note.first - 1) }
    "{"[".repeat(note.span.opens)}{note.span.value}{hits}{"]".repeat(note.span.closes)}"
  }))

  bars.map(notes => notes.join(" ")).join(" | ")
}

pub type Pad = hat | kick | snare
pub type Gap = Int where 0 <= it <= 40

pub type Slip = Int where 0 <= it < 25_000

// A generated hit. Gaps of 25 ms put many hits right on a division of the beat, or right between
// two. A slip makes one late by any number of microseconds.
pub data Stroke { gap: Gap, slip: Slip?, pad: Pad }

pub type Strokes = List<Stroke> where it.size <= 24
pub type SmallWeight = Int where 0 <= it <= 100
pub type SmallPickup = Int where 0 <= it <= 5
pub type SmallMeter = Int where 1 <= it <= 7

pub fn played(strokes: [Stroke]) -> List<Hit> {
  var hits = taps([0]), time = 0
  for stroke in strokes {
    time += stroke.gap * 25_000
    hits.push(Hit { time: time + (stroke.slip else 0), pad: stroke.pad.name })
  }

  hits.sorted_by(hit => hit.time)
}

// Busy playing with no rhythm, at about eight hits a second.
pub fn flurry(seed: Int, count: Size) -> List<Hit> {
  var rng = random.new(seed)
  played(List.filled_by(count, _ => {
    Stroke { gap: rng.below(11), slip: rng.below(25_000), pad: Pad.all[rng.below(3)] }
  }))
}

// How long a beat lasts, in microseconds.
pub type Period = Int where 100_000 <= it <= 3_000_000
pub type Periods = List<Period> where it.size > 0

// Where a generated performance gets its beats.
pub type Pulse = steady | uneven(Periods) | found

pub fn Pulse.beats(self, hits: [Hit], meter: Meter) -> List<Int> {
  match self {
    :steady => beats_lasting([600_000], hits, meter)
    :uneven(periods) => beats_lasting(periods, hits, meter)
    :found => OldModule.find_beats(hits.map(hit => Int(hit.time)), none, 2 * meter)
  }
}
