// How early or late each hit was played, for the note that it's written on.
import ./notation { Bar, Notation, Note, hits_in }
import ./performance { Performance }
import ./recording { Hit }
import ./score { note_cost, total_cost }

// How many milliseconds a hit may be from its note, and still be on time.
pub type Tolerance = Int where 0 <= it <= 1000

pub table Verdict | sign: Str {
  early           | "-"
  on_time         | ""
  late            | "+"
}

// In microseconds. It's negative for an early hit.
pub fn lateness(heard: Performance, note: Note, hit: Hit) -> Int {
  hit.time - heard.time_at(note.span.start)
}

pub fn judge(lateness: Int, tolerance: Tolerance) -> Verdict {
  if lateness < -1000 * tolerance {
    :early
  } else if lateness > 1000 * tolerance {
    :late
  } else {
    :on_time
  }
}

// `bar` is the index of the bar that it's written in.
pub data TimedHit { pad: Text, lateness: Int, bar: Int }

// Its times are in microseconds.
pub data Row {
  hit_count: Int,
  early_count: Int,
  late_count: Int,
  total_lateness: Int,
  error: Int,
  worst: TimedHit,
}

pub data Report { by_pad: Map<Text, Row>, all_pads: Row }

pub fn report(heard: Performance, written: Notation, tolerance: Tolerance) -> Report {
  require written.hit_count == heard.hits.size

  // Every hit is counted once in its pad's row, and once for all pads.
  claim result.all_pads.hit_count == heard.hits.size
  claim every pad: Text {
    (result.by_pad.get(pad)?.hit_count else 0) == heard.hits.count(hit => hit.pad == pad)
  }

  // When clutter costs nothing, a score is just its error.
  claim result.all_pads.error == total_cost(heard, 0, written.all_notes()).combined

  hits = timed_hits(heard, written)
  groups = hits.group_by(hit => hit.pad)
  prove every pad: Text {
    (groups.get(pad)?.size else 0) == heard.hits.count(hit => hit.pad == pad)
  }

  var by_pad = Map<Text, Row>()
  for pad, played in groups { by_pad[pad] = add_up(played, tolerance) }

  Report { by_pad, all_pads: add_up(hits, tolerance) }
}

// Returns them in the order that they were played.
fn timed_hits(heard: Performance, written: Notation) -> List<TimedHit> {
  require written.hit_count == heard.hits.size
  claim result.map(hit => hit.pad) == heard.hits.map(hit => hit.pad)
  claim error_of(result) == total_cost(heard, 0, written.all_notes()).combined

  var timed = List<TimedHit>()
  for index, bar in written.bars {
    invariant timed.map(hit => hit.pad)
      == written.bars[..index].flat_map(done => hits_in(done.notes)).map(at => pad_at(heard, at))
    invariant error_of(timed)
      == total_cost(heard, 0, written.bars[..index].flat_map(done => done.notes)).combined

    timed.append(timed_in_bar(heard, bar, index))
  }

  timed
}

fn timed_in_bar(heard: Performance, bar: Bar, index: Int) -> List<TimedHit> {
  claim result.map(hit => hit.pad) == hits_in(bar.notes).map(at => pad_at(heard, at))
  claim error_of(result) == total_cost(heard, 0, bar.notes).combined

  bar.notes.flat_map(note => timed_on_note(heard, note, index))
}

fn timed_on_note(heard: Performance, note: Note, bar: Int) -> List<TimedHit> {
  claim result.map(hit => hit.pad) == range_list(note.first, note.end).map(at => pad_at(heard, at))
  claim error_of(result) == note_cost(heard, 0, note.span, note.first, note.end)

  hits = heard.hits[note.first..note.end]
  hits.map(hit => TimedHit { pad: hit.pad, lateness: lateness(heard, note, hit), bar })
}

spec fn pad_at(heard: Performance, at: Int) -> Text { heard.hits.get(at)?.pad else "" }

spec fn error_of(hits: [TimedHit]) -> Int { hits.sum(hit => max(hit.lateness, -hit.lateness)) }

fn add_up(hits: [TimedHit], tolerance: Tolerance) -> Row {
  Row {
    hit_count: hits.size,
    early_count: hits.count(hit => judge(hit.lateness, tolerance) is :early),
    late_count: hits.count(hit => judge(hit.lateness, tolerance) is :late),
    total_lateness: hits.sum(hit => hit.lateness),
    error: hits.sum(hit => hit.lateness.abs()),
    worst: hits.max_by(hit => hit.lateness.abs()) else panic("a row has at least one hit"),
  }
}
