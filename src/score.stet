// The one measure that both versions are judged by. Lower is better.
import ./notation { Notation, Note }
import ./performance { Performance }
import ./recording { Hit }
import ./span { Span, beat_ticks }

// How many milliseconds of timing error are as bad as one point of clutter.
pub type Weight = Int where 0 <= it <= 10_000

pub data Score {
  error: Int = 0,  // microseconds between where hits were played and where they're written
  clutter: Int = 0,
  triplets: Int = 0,
}

// In microseconds.
pub fn Score.combined(self, weight: Weight) -> Int { @error + 1000 * weight * @clutter }

pub fn Score.plus(self, other: Score) -> Score {
  Score {
    error: @error + other.error,
    clutter: @clutter + other.clutter,
    triplets: @triplets + other.triplets,
  }
}

pub fn of(heard: Performance, written: Notation) -> Score {
  of_notes(heard, written.bars.flat_map(bar => bar.notes))
}

pub fn of_notes(heard: Performance, notes: [Note]) -> Score {
  var total = Score {}
  for note in notes { total = total.plus(of_note(heard, note)) }
  total
}

pub fn of_note(heard: Performance, note: Note) -> Score {
  hits = heard.hits[note.first..note.end]
  written_time = heard.time_at(note.span.start)
  Score {
    error: hits.sum(hit => (hit.time - written_time).abs()),
    clutter: clutter_of(note.span) + 3 * stacked_count(hits),
    triplets: note.span.opens,
  }
}

// Two points for the note or rest itself, and one for each thing that makes it harder to read.
fn clutter_of(span: Span) -> Int {
  var points = 2 + span.opens
  if span.ticks <= beat_ticks / 8 { points += 1 }   // a 32nd note
  if span.ticks <= beat_ticks / 12 { points += 1 }  // a 32nd note in a triplet
  if span.nesting > 1 { points += 1 }

  // Without this, one bracket over a whole bar of shuffle would beat a bracket on each beat.
  if span.is_in_long_triplet { points += 1 }
  points
}

// How many of a note's hits repeat a pad, as the second stroke of a flam does.
fn stacked_count(hits: [Hit]) -> Int {
  if hits.size < 2 { return 0 }
  hits.size - Set.of(hits.map(hit => hit.pad)).size
}
