// Spells a note and the rest after it as one dotted note. This comes after the divisions have been
// chosen, and scores and timing never see it.
import ./notation { Note }
import ./span { beat_ticks }

// A note or a rest as it's printed.
pub data Column { note: Note, is_dotted: Bool = false }

// It's given just one bar's notes, so that no dot can reach across a bar line.
pub fn spell(notes: [Note], has_dots: Bool) -> List<Column> {
  // Spelling its dots out again gives the same lengths, brackets and hits, in the same order.
  claim result.flat_map(column => spelled_out(column)) == notes.map(note => symbol_of(note))

  // No hit moves, and no rest is dotted.
  claim result.map(column => column.note).filter(note => not note.is_rest())
    == notes.filter(note => not note.is_rest())
  claim every column in result {
    if column.is_dotted { not column.note.is_rest() }
  }

  claim if not has_dots { result == notes.map(note => Column { note }) }

  var columns = List<Column>()
  for at, note in notes {
    invariant columns.flat_map(column => spelled_out(column))
      == notes[..at].map(done => symbol_of(done))
    invariant if at > 0 and not notes[at - 1].is_rest() {
      columns.last() == Column { note: notes[at - 1] }
    }

    if has_dots and at > 0 and takes_in(notes[at - 1], note) {
      columns[columns.size - 1].is_dotted = true
    } else {
      columns.push(Column { note })
    }
  }

  columns
}

fn takes_in(note: Note, next: Note) -> Bool {
  // Otherwise a dot would move time into a triplet or out of one.
  is_in_same_triplets = note.span.closes == 0 and next.span.opens == 0 and next.span.closes == 0
  hides_beat = next.span.start % beat_ticks == 0 and note.span.start % beat_ticks != 0
  not note.is_rest()
    and next.is_rest()
    and next.span.value == 2 * note.span.value
    and is_in_same_triplets
    and not hides_beat
}

// All that the page says of a note or a rest that has no dot.
spec data Symbol { opens: Int, value: Int, closes: Int, hits: List<Int> }

spec fn symbol_of(note: Note) -> Symbol {
  Symbol {
    opens: note.span.opens,
    value: note.span.value,
    closes: note.span.closes,
    hits: range_list(note.first, note.end),
  }
}

// A dot stands for a rest of the next shorter value, inside all of its note's brackets.
spec fn spelled_out(column: Column) -> [Symbol] {
  plain = symbol_of(column.note)
  if not column.is_dotted { return [plain] }
  [
    Symbol { ..plain, closes: 0 },
    Symbol { opens: 0, value: 2 * plain.value, closes: plain.closes, hits: [] },
  ]
}
