// One take, with what the old module makes of it. The module's answers are checked here, so that
// the rest of the program can rely on them.
import ./click { Click, ClickTempo }
import ./old_module { OldModule, Tempo }
import ./recording { Hit, HitTime, in_played_order }
import ./span { Meter, beat_slots, beat_ticks, slot_ticks }
import ./takes { Take }

// How many of a take's hits come before beat one.
pub type Pickup = Int where 0 <= it <= 1000

pub table Problem | message: Str {
  bad_beats       | "the C module found beats that are out of order or don't cover the hits"
  bad_slots       | "the C module lost, reordered or misplaced a hit"
}

pub type Performance {
  pub readonly hits: List<Hit>,
  pub readonly meter: Meter,
  pub readonly click: Click?,     // where the beats came from, unless the old module found them
  pub readonly bar_count: Size,   // including a spare one, for a downbeat that's played early
  pub readonly slots: List<Int>,  // where the old module snapped each hit
  beats: List<Int>,               // in microseconds, at least as far as the last bar line
}
  claim in_played_order(@hits)
  claim @slots.size == @hits.size > 0 and @bar_count > 0
  claim every hit in @hits {
    hit.time < exact_time_among(@beats, (@bar_count - 1) * @bar_ticks())
  }
  claim every slot in @slots { 0 <= slot * slot_ticks < @bar_count * @bar_ticks() }
  claim every i, slot in @slots { snaps_to(@beats, @hits[i].time, slot * slot_ticks) }
  claim if @click is some(played_to) { played_to.has_beats(@beats, @hits[0].time, @meter) }
  claim @slots.is_sorted() and @beats.is_sorted() and @bar_count * @meter < @beats.size

// The hit after the pickup is on a bar line, and the first hit was played in the first bar.
pub spec fn Performance.has_pickup(self, pickup: Int) -> Bool {
  beat_one = @hits.get(pickup) else @hits[0]
  (any bar in 0..@bar_count { @beats[bar * @meter] == beat_one.time })
    and @beats[0] <= @hits[0].time < @beats[@meter]
}

pub fn Performance.new(
  take hits: Take,
  meter: Meter,
  tempo: Tempo?,
  pickup: Pickup = 0,
) -> Performance {
  claim if succeeds { result.hits == old hits and result.meter == meter }
  claim if succeeds { result.has_pickup(pickup) and result.click is none }

  times = times_of(hits)
  on_beat_one = pickup_size(hits, pickup)

  found = found_beats(times[on_beat_one..], tempo, spare_beat_count(meter))
  earlier = pickup_beats(times[0], found[0], found[1] - found[0], meter)
  spec pickup_bars = earlier.size / meter
  heard = snapped(hits, meter, none, earlier + found)

  // Beat one starts the first bar after the pickup's.
  prove 0 <= pickup_bars < heard.bar_count
    and heard.beats[pickup_bars * meter] == heard.hits[on_beat_one].time
  prove heard.beats[0] <= heard.hits[0].time < heard.beats[meter]
  heard
}

// Takes the beats from a click, and doesn't look for them in the playing.
pub fn Performance.to_click(
  take hits: Take,
  meter: Meter,
  tempo: ClickTempo,
  downbeat: i128?,
  pickup: Pickup,
) -> Performance {
  claim if succeeds { result.hits == old hits and result.meter == meter }
  claim if succeeds {
    result.click is some(used)
      and used.tempo == tempo
      and if downbeat is some(given) { used.downbeat == given }
  }

  times = times_of(hits)
  placed = match downbeat {
    some(given) => Click { tempo, downbeat: given }
    none => click.placed_among(times[pickup_size(hits, pickup)..], tempo)
  }

  beats = placed.beats(times[0], times[times.size - 1], meter, spare_beat_count(meter))
  snapped(hits, meter, placed, beats)
}

fn times_of(hits: [Hit]) -> List<Int> { hits.map(hit => hit.time) }

// A take that would be all pickup, such as a tap to check the pads, has none.
fn pickup_size(hits: [Hit], pickup: Pickup) -> Size {
  if hits.size > pickup { pickup } else { 0 }
}

// How many beats have to follow the last hit, to finish its bar and the spare one after it.
fn spare_beat_count(meter: Meter) -> Size { 2 * meter }

// The beats have to end with the spare ones.
fn snapped(take hits: Take, meter: Meter, source: Click?, take beats: List<Int>) -> Performance {
  proved require beats.is_sorted() and beats.size > spare_beat_count(meter)
  proved require hits[hits.size - 1].time < beats[beats.size - spare_beat_count(meter)]
  proved require if source is some(played_to) { played_to.has_beats(beats, hits[0].time, meter) }

  closing_beat = beats.size - spare_beat_count(meter)
  slots = OldModule.snap(times_of(hits), beats)
  if slots.size != hits.size
      or not slots.is_sorted()
      or not slots.all(slot => 0 <= slot <= closing_beat * beat_slots)
      or not (every i, slot in slots { is_nearest_slot(beats, hits[i].time, slot) }) {
    fail Problem.bad_slots
  }

  bar_count = closing_beat.ceil_div(meter) + 1
  proof bar_line_is_no_earlier(beats, closing_beat, bar_count - 1, meter)
  Performance { hits, meter, click: source, bar_count, slots, beats }
}

// Counts back from beat one, by the fewest whole bars that reach the first hit.
fn pickup_beats(first_hit: Int, beat_one: Int, period: Int, meter: Meter) -> List<Int> {
  require first_hit <= beat_one and period > 0
  claim result.size % meter == 0
  claim (result.size - meter) * period < beat_one - first_hit <= result.size * period
  claim every beat, time in result { time == beat_one - (result.size - beat) * period }

  count = (beat_one - first_hit).ceil_div(meter * period) * meter
  List.filled_by(count, beat => beat_one - (count - beat) * period)
}

// The module's rounding depends on how large the times are, so its clock starts at the first of
// them. Then the beats don't depend on what came earlier in the recording.
fn found_beats(times: [Int], tempo: Tempo?, spare_beats: Size) -> List<Int> {
  claim if succeeds { are_usable(result, result.size - spare_beats, times) }

  start = times[0]
  elapsed = times.map(time => time - start)
  beats = OldModule.find_beats(elapsed, tempo, spare_beats)
  if not are_usable(beats, beats.size - spare_beats, elapsed) { fail Problem.bad_beats }

  beats.map(beat => start + beat)
}

// The beats have to rise from the first hit, and the closing one has to follow the last hit.
fn are_usable(beats: [Int], closing_beat: Int, times: [Int]) -> Bool {
  closing_beat > 0
    and beats[0] == times[0]
    and beats[closing_beat] > times[times.size - 1]
    and every i in 1..beats.size { beats[i - 1] < beats[i] }
}

// The search only puts hits on their nearest notes. If the old module could put one elsewhere, it
// could split a flam for free, and score better than the search.
fn is_nearest_slot(beats: [Int], time: HitTime, slot: Int) -> Bool {
  claim result == snaps_to(beats, time, slot * slot_ticks)

  tick = slot * slot_ticks
  slot_time = time_among(beats, tick)
  (slot == 0 or 2 * time >= time_among(beats, tick - slot_ticks) + slot_time)
    and 2 * time < slot_time + time_among(beats, tick + slot_ticks)
}

// The slot before this tick is no nearer to the time, and the one after it is further.
spec fn snaps_to(beats: [Int], time: Int, tick: Int) -> Bool {
  lateness = time - exact_time_among(beats, tick)
  (tick == 0 or -lateness <= time - exact_time_among(beats, tick - slot_ticks))
    and lateness < exact_time_among(beats, tick + slot_ticks) - time
}

pub fn Performance.bar_ticks(self) -> Size { @meter * beat_ticks }

pub spec fn Performance.end_tick(self) -> Int { @bar_count * @bar_ticks() }

// When a tick falls, in microseconds. Each beat's ticks are evenly spaced.
pub spec fn Performance.exact_time_at(self, tick: Int) -> Int { exact_time_among(@beats, tick) }

spec fn exact_time_among(beats: [Int], tick: Int) -> Int {
  opaque
  earlier = beats.get(tick / beat_ticks) else 0
  later = beats.get(tick / beat_ticks + 1) else earlier
  earlier + (later - earlier) * (tick % beat_ticks) / beat_ticks
}

pub fn Performance.time_at(self, tick: Size) -> Int {
  claim result == @exact_time_at(tick)

  time_among(@beats, tick)
}

fn time_among(beats: [Int], tick: Size) -> Int {
  claim result == exact_time_among(beats, tick)

  beat = tick / beat_ticks
  offset = tick % beat_ticks
  if offset == 0 { return beats[beat] }
  beats[beat] + (beats[beat + 1] - beats[beat]) * offset / beat_ticks
}

pub proof fn later_tick_is_no_earlier(heard: Performance, tick: Int, later: Int) {
  require 0 <= tick <= later <= heard.end_tick()
  claim heard.exact_time_at(tick) <= heard.exact_time_at(later)

  falls_in_its_beat(heard.beats, tick)
  falls_in_its_beat(heard.beats, later)
}

// No hit is left over after the last note.
pub proof fn spare_bar_follows_hits(heard: Performance, tick: Int) {
  require heard.end_tick() - heard.bar_ticks() <= tick <= heard.end_tick()
  claim every hit in heard.hits { hit.time < heard.exact_time_at(tick) }

  later_tick_is_no_earlier(heard, (heard.bar_count - 1) * heard.bar_ticks(), tick)
}

proof fn bar_line_is_no_earlier(beats: [Int], beat: Int, bar: Int, meter: Meter) {
  require beats.is_sorted() and 0 <= beat <= bar * meter < beats.size
  claim beats[beat] <= exact_time_among(beats, bar * (meter * beat_ticks))
}

proof fn falls_in_its_beat(beats: [Int], tick: Int) {
  require beats.is_sorted() and 0 <= tick and tick / beat_ticks < beats.size
  claim beats[tick / beat_ticks] <= exact_time_among(beats, tick)
  claim if beats.get(tick / beat_ticks + 1) is some(next) { exact_time_among(beats, tick) <= next }
}
