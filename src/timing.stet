// How early or late each hit was played, for the note that it's written on.
import ./notation { Note }
import ./performance { Performance }
import ./recording { Hit }

// How many milliseconds a hit may be from its note, and still be on time.
pub type Tolerance = Int where 0 <= it <= 1000

pub table Verdict | sign: Str {
  early           | "-"
  on_time         | ""
  late            | "+"
}

// In microseconds. It's negative for an early hit.
pub fn lateness(heard: Performance, note: Note, hit: Hit) -> Int {
  hit.time - heard.time_at(note.span.start)
}

pub fn judge(lateness: Int, tolerance: Tolerance) -> Verdict {
  if lateness < -1000 * tolerance {
    :early
  } else if lateness > 1000 * tolerance {
    :late
  } else {
    :on_time
  }
}
