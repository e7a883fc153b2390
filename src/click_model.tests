// A slow, plain model of a click, for proofreading pages. It's written from README.md and NOTES.md,
// and has to stay apart from the code and the spec functions in click.stet.
import ./click { ClickTempo }
import ./recording { Hit }
import ./span { Meter }

// A slot is a quarter of a beat.
const slots_in_beat = 4

// Its slots count from 0 at the downbeat.
pub data ClickModel { tempo: ClickTempo, downbeat: Int }

fn ClickModel.slot_time(self, slot: Int) -> Int {
  [start, end] = [0, 1].map(step => {
    exact = (slot.floor_div(slots_in_beat) + step) * 60_000_000 * 100
    is_nearer_next = 2 * exact.floor_mod(@tempo.hundredths) >= @tempo.hundredths
    @downbeat + exact.floor_div(@tempo.hundredths) + if is_nearer_next { 1 } else { 0 }
  }) else panic("a beat has two ends")

  start + (end - start) * slot.floor_mod(slots_in_beat) / slots_in_beat
}

fn ClickModel.nearest_slot(self, time: Int) -> Int {
  guess = (time - @downbeat) * @tempo.hundredths / 1_500_000_000
  nearby = List.filled_by(7, step => guess + step - 3)
  nearby.min_by(slot => ((@slot_time(slot) - time).abs(), -slot)) else panic("there are seven")
}

// Where the hits after a take's pickup place its downbeat.
pub fn own_downbeat(tempo: ClickTempo, hits: [Hit]) -> Int {
  tried = ClickModel { tempo, downbeat: hits[0].time }
  var late = List<Int>()
  for hit in hits {
    slot = tried.nearest_slot(hit.time)
    if slot % slots_in_beat == 0 { late.push(hit.time - tried.slot_time(slot)) }
  }

  middles = late.filter(value => {
    2 * min(late.count(other => other <= value), late.count(other => other >= value)) >= late.size
  })

  median = middles.min_by(value => (value.abs(), value)) else panic("the first hit is on a beat")
  tried.downbeat + median
}

// The beats from the start of a take's bar 1, until more than two bars after its last hit.
pub fn ClickModel.beats(self, hits: [Hit], meter: Meter) -> List<Int> {
  slots_in_bar = slots_in_beat * meter
  first = @nearest_slot(hits[0].time).floor_div(slots_in_bar) * slots_in_bar
  last = @nearest_slot(hits[hits.size - 1].time)
  count = (last - first) / slots_in_beat + 2 * meter + 2
  List.filled_by(count, beat => @slot_time(first + slots_in_beat * beat))
}
