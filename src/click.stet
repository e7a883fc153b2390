// A metronome. Each beat is worked out from the downbeat, and not from the beat before it, so that
// rounding never adds up. Times are in microseconds, on the hits' clock.
import ./span { Meter, beat_slots }

type Hundredths = Int where 2000 <= it <= 40_000

// Beats a minute, from 20 to 400.
pub data ClickTempo { hundredths: Hundredths }

pub ClickTempo is Shown {
  fn text(self) -> Text {
    "{@hundredths / 100}.{(@hundredths % 100).zero_pad(2)}".without_trailing_zeros()
  }
}

pub ClickTempo is FromText {
  misfit = "has to be from 20 to 400, with at most two decimals"

  fn read(text: Str) -> ClickTempo? {
    (whole, after_point) = text.cut('.')
    decimals = after_point else "0"
    if not (1 <= decimals.size <= 2) { return none }
    hundredths = try (whole + decimals.pad_end(2, '0')).parse_digits(10)
    ClickTempo { hundredths: try Hundredths.of(hundredths) }
  }
}

// A beat lasts this long, divided by the tempo's hundredths.
const hundred_minutes = 100 * 60 * 1_000_000

// Its beats, and their slots, count from 0 at the downbeat, and are negative before it. The
// downbeat may be further from the hits than an Int can say.
pub data Click { tempo: ClickTempo, downbeat: i128 }

// Puts the downbeat on the first of these times, and then moves it by how late the hits on beats
// typically are. That makes up for a first hit that's up to about an eighth of a beat out.
pub fn placed_among(times: [Int], tempo: ClickTempo) -> Click {
  trial = Click { tempo, downbeat: times[0] }
  latenesses = times.filter_map(time => {
    slot = trial.nearest_slot(time)
    if slot % beat_slots == 0 { time - trial.slot_time(slot) } else { none }
  })

  Click { tempo, downbeat: trial.downbeat + median(latenesses) }
}

// Of two middle values, it's the one nearer to zero, or the lower if they're equally near.
fn median(values: [Int]) -> Int {
  claim is_middle(result, values)

  // The downbeat moves no further than the hits call for.
  claim every other: Int {
    if is_middle(other, values) { (result.abs(), result) <= (other.abs(), other) }
  }

  sorted = values.sorted()
  lower = sorted[(values.size - 1) / 2]
  upper = sorted[values.size / 2]
  prove every other: Int {
    if is_middle(other, values) { other == lower or other == upper }
  } by {
    middle_is_central(other, values, sorted)
  }

  if upper.abs() < lower.abs() { upper } else { lower }
}

// It's one of the values, and no more than half of them are on either side of it.
spec fn is_middle(value: Int, values: [Int]) -> Bool {
  values.has(value)
    and 2 * values.count(other => other < value) <= values.size
    and 2 * values.count(other => other > value) <= values.size
}

// A value outside the two in the center has more than half of the others on one side.
proof fn middle_is_central(value: Int, values: [Int], sorted: [Int]) {
  require sorted.is_sorted() and is_permutation(sorted, values) and is_middle(value, values)
  claim value == sorted[(sorted.size - 1) / 2] or value == sorted[sorted.size / 2]

  spec lower = (sorted.size - 1) / 2
  spec upper = sorted.size / 2
  prove if value < sorted[lower] {
    sorted[lower..].count(other => other > value) == sorted.size - lower
  }

  prove if value > sorted[upper] {
    sorted[..upper + 1].count(other => other < value) == upper + 1
  }
}

// Returns the beats from the bar that holds the first hit's nearest slot, ending with `spare_beats`
// that follow the last hit.
pub fn Click.beats(
  self,
  first_hit: Int,
  last_hit: Int,
  meter: Meter,
  spare_beats: Size,
) -> List<Int> {
  claim @has_beats(result, first_hit, meter)
  claim result.is_sorted() and result.size > spare_beats
  claim if spare_beats > 0 { last_hit < result[result.size - spare_beats] }

  first = @nearest_slot(first_hit).floor_div(beat_slots * meter) * meter

  // Even the last hit may be a little before the first beat.
  last = max(@beat_at(last_hit), first)
  List.filled_by(last - first + 1 + spare_beats, index => @beat_time(first + index))
}

// These are the click's beats, with none left out, from the start of the bar that holds the first
// hit's nearest slot.
pub spec fn Click.has_beats(self, beats: [Int], first_hit: Int, meter: Meter) -> Bool {
  opaque
  any slot: Int {
    first = slot.floor_div(beat_slots * meter) * meter
    @is_nearest_slot(slot, first_hit)
      and every index, time in beats { @is_beat(first + index, time) }
  }
}

// The time is within half a microsecond of `beat` * 60 / tempo seconds from the downbeat, and is
// the later of two that are. Nothing here is rounded.
spec fn Click.is_beat(self, beat: Int, time: Int) -> Bool {
  scale = @tempo.hundredths
  drift = (time - @downbeat) * scale - beat * 60 * 1_000_000 * 100
  -scale < 2 * drift <= scale
}

spec fn Click.exact_beat_time(self, beat: Int) -> Int {
  opaque

  claim @is_beat(beat, result)

  @downbeat + (2 * beat * 6_000_000_000 + @tempo.hundredths).floor_div(2 * @tempo.hundredths)
}

spec fn Click.exact_slot_time(self, slot: Int) -> Int {
  beat = slot.floor_div(beat_slots)
  start = @exact_beat_time(beat)
  start + (@exact_beat_time(beat + 1) - start) * slot.floor_mod(beat_slots) / beat_slots
}

// The slot before this one is no nearer to the time, and the one after it is further.
spec fn Click.is_nearest_slot(self, slot: Int, time: Int) -> Bool {
  lateness = time - @exact_slot_time(slot)
  -lateness <= time - @exact_slot_time(slot - 1) and lateness < @exact_slot_time(slot + 1) - time
}

// It's rounded to a microsecond, halfway to the later.
fn Click.beat_time(self, beat: Int) -> Int {
  claim result == @exact_beat_time(beat)

  hundredths = @tempo.hundredths
  Int(@downbeat + (2 * i128(beat) * hundred_minutes + hundredths).floor_div(2 * hundredths))
}

// The last beat that's no later than this time.
fn Click.beat_at(self, time: Int) -> Int {
  claim @exact_beat_time(result) <= time < @exact_beat_time(result + 1)

  hundredths = @tempo.hundredths
  Int(((2 * (time - @downbeat) + 1) * hundredths - 1).floor_div(2 * hundred_minutes))
}

// It's rounded down, as it is when a page's hits are snapped.
fn Click.slot_time(self, slot: Int) -> Int {
  claim result == @exact_slot_time(slot)

  beat = slot.floor_div(beat_slots)
  start = @beat_time(beat)
  start + (@beat_time(beat + 1) - start) * slot.floor_mod(beat_slots) / beat_slots
}

// Halfway goes to the later.
fn Click.nearest_slot(self, time: Int) -> Int {
  claim @is_nearest_slot(result, time)

  var slot = beat_slots * @beat_at(time)
  while 2 * time >= @slot_time(slot) + @slot_time(slot + 1) {
    invariant 2 * time >= @exact_slot_time(slot - 1) + @exact_slot_time(slot)

    slot += 1
  }

  slot
}
