// Spells a note and the rest after it as one dotted note. This comes after the divisions have been
// chosen, and scores and timing never see it.
import ./notation { Note }
import ./span { beat_ticks }

// A note or a rest as it's printed.
pub data Column { note: Note, is_dotted: Bool = false }

// It's given just one bar's notes, so that no dot can reach across a bar line.
pub fn spell(notes: [Note], has_dots: Bool) -> List<Column> {
  var columns = List<Column>()
  for at, note in notes {
    if has_dots and at > 0 and takes_in(notes[at - 1], note) {
      columns[columns.size - 1].is_dotted = true
    } else {
      columns.push(Column { note })
    }
  }

  columns
}

fn takes_in(note: Note, next: Note) -> Bool {
  // Otherwise a dot would move time into a triplet or out of one.
  is_in_same_triplets = note.span.closes == 0 and next.span.opens == 0 and next.span.closes == 0
  hides_beat = next.span.start % beat_ticks == 0 and note.span.start % beat_ticks != 0
  note.first != note.end
    and next.first == next.end
    and next.span.value == 2 * note.span.value
    and is_in_same_triplets
    and not hides_beat
}
