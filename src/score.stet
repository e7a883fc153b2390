// The one measure that both versions are judged by. Lower is better.
import ./notation { Bar, Note }
import ./performance { Performance }
import ./recording { Hit }
import ./span { Span, beat_ticks }

// How many milliseconds of timing error are as bad as one point of clutter.
pub type Weight = Int where 0 <= it <= 10_000

pub data Score {
  error: Int = 0,  // microseconds between where hits were played and where they're written
  clutter: Int = 0,
  triplets: Int = 0,
}

// In microseconds.
pub fn Score.combined(self, weight: Weight) -> Int { @error + 1000 * weight * @clutter }

pub fn Score.plus(self, other: Score) -> Score {
  Score {
    error: @error + other.error,
    clutter: @clutter + other.clutter,
    triplets: @triplets + other.triplets,
  }
}

pub fn of(heard: Performance, bars: [Bar]) -> Score {
  claim every weight: Weight {
    result.cost(weight) == total_cost(heard, weight, bars.flat_map(bar => bar.notes))
  }

  of_notes(heard, bars.flat_map(bar => bar.notes))
}

pub fn of_notes(heard: Performance, notes: [Note]) -> Score {
  claim every weight: Weight { result.cost(weight) == total_cost(heard, weight, notes) }

  var total = Score {}
  for note in notes { total = total.plus(of_note(heard, note)) }

  total
}

pub fn of_note(heard: Performance, note: Note) -> Score {
  claim result.triplets == note.span.opens
  claim every weight: Weight {
    result.cost(weight).combined == note_cost(heard, weight, note.span, note.first, note.end)
  }

  hits = heard.hits[note.first..note.end]
  written_time = heard.time_at(note.span.start)
  Score {
    error: hits.sum(hit => (hit.time - written_time).abs()),
    clutter: clutter_of(note.span) + 3 * stacked_count(hits),
    triplets: note.span.opens,
  }
}

// Two points for the note or rest itself, and one for each thing that makes it harder to read.
fn clutter_of(span: Span) -> Int {
  var points = 2 + span.opens
  if span.ticks <= beat_ticks / 8 { points += 1 }   // a 32nd note
  if span.ticks <= beat_ticks / 12 { points += 1 }  // a 32nd note in a triplet
  if span.nesting > 1 { points += 1 }

  // Without this, one bracket over a whole bar of shuffle would beat a bracket on each beat.
  if span.is_in_long_triplet { points += 1 }
  points
}

// How many of a note's hits repeat a pad, as the second stroke of a flam does.
fn stacked_count(hits: [Hit]) -> Int {
  claim result == repeats_in(hits)

  var pads = Set<Text>()
  for at, hit in hits {
    invariant every pad: Text {
      pads.has(pad) == hits[..at].any(earlier => earlier.pad == pad)
    }

    invariant at - pads.size == repeats_in(hits[..at])

    pads.add(hit.pad)
  }

  hits.size - pads.size
}

// What the search makes as low as it can: first the combined score, and then the triplets.
pub spec data Cost { combined: Int, triplets: Int }

pub spec fn Score.cost(self, weight: Weight) -> Cost {
  Cost { combined: @error + 1000 * weight * @clutter, triplets: @triplets }
}

// The measure in exact arithmetic, for claims.
pub spec fn note_cost(heard: Performance, weight: Weight, span: Span, first: Int, end: Int) -> Int {
  opaque
  if not (0 <= first <= end <= heard.hits.size) { return 0 }
  hits = heard.hits[first..end]
  written_time = heard.exact_time_at(span.start)
  error = hits.sum(hit => max(hit.time - written_time, written_time - hit.time))
  hardships = [
    8 * span.ticks <= beat_ticks,
    12 * span.ticks <= beat_ticks,
    span.nesting > 1,
    span.is_in_long_triplet,
  ]
  clutter = 2 + span.opens + hardships.count_of(true) + 3 * repeats_in(hits)
  error + 1000 * weight * clutter
}

spec fn repeats_in(hits: [Hit]) -> Int {
  last = hits.last() else return 0
  earlier = hits[..hits.size - 1]
  repeats_in(earlier) + if earlier.any(hit => hit.pad == last.pad) { 1 } else { 0 }
}

pub spec fn total_cost(heard: Performance, weight: Weight, notes: [Note]) -> Cost {
  Cost {
    combined: notes.sum(note => note_cost(heard, weight, note.span, note.first, note.end)),
    triplets: notes.sum(note => note.span.opens),
  }
}
