// How early or late each hit was played, for the note that it's written on.
import ./notation { Notation, Note }
import ./performance { Performance }
import ./recording { Hit }

// How many milliseconds a hit may be from its note, and still be on time.
pub type Tolerance = Int where 0 <= it <= 1000

pub table Verdict | sign: Str {
  early           | "-"
  on_time         | ""
  late            | "+"
}

// In microseconds. It's negative for an early hit.
pub fn lateness(heard: Performance, note: Note, hit: Hit) -> Int {
  hit.time - heard.time_at(note.span.start)
}

pub fn judge(lateness: Int, tolerance: Tolerance) -> Verdict {
  if lateness < -1000 * tolerance {
    :early
  } else if lateness > 1000 * tolerance {
    :late
  } else {
    :on_time
  }
}

// `bar` is the index of the bar that it's written in.
pub data TimedHit { pad: Text, lateness: Int, bar: Int }

// Its times are in microseconds.
pub data Row {
  hit_count: Int,
  early_count: Int,
  late_count: Int,
  total_lateness: Int,
  error: Int,
  worst: TimedHit,
}

pub data Report { by_pad: Map<Text, Row>, all_pads: Row }

pub fn report(heard: Performance, written: Notation, tolerance: Tolerance) -> Report {
  hits = timed_hits(heard, written)
  var by_pad = Map<Text, Row>()
  for pad, played in hits.group_by(hit => hit.pad) { by_pad[pad] = add_up(played, tolerance) }

  Report { by_pad, all_pads: add_up(hits, tolerance) }
}

// Returns them in the order that they were played.
fn timed_hits(heard: Performance, written: Notation) -> List<TimedHit> {
  var timed = List<TimedHit>()
  for index, bar in written.bars {
    for note in bar.notes {
      for hit in heard.hits[note.first..note.end] {
        timed.push(TimedHit { pad: hit.pad, lateness: lateness(heard, note, hit), bar: index })
      }
    }
  }

  timed
}

fn add_up(hits: [TimedHit], tolerance: Tolerance) -> Row {
  Row {
    hit_count: hits.size,
    early_count: hits.count(hit => judge(hit.lateness, tolerance) is :early),
    late_count: hits.count(hit => judge(hit.lateness, tolerance) is :late),
    total_lateness: hits.sum(hit => hit.lateness),
    error: hits.sum(hit => hit.lateness.abs()),
    worst: hits.max_by(hit => hit.lateness.abs()) else panic("a row has at least one hit"),
  }
}
