// Someone who counts through a bar from just its written lengths and brackets. The score trusts
// what a span says of its own place, so the reader refuses one that doesn't match the count. Only
// claims use this.
import ./notation { Note }
import ./span { Span, beat_ticks }

pub spec data Reader {
  tick: Int,
  brackets: List<Int>,  // the tick at which each open one began, outermost first
  is_long: Bool,        // whether the notes so far in those said that they're in a long triplet
}

// A reader who is outside any bracket, as at a bar line.
pub spec fn at(tick: Int) -> Reader? { Reader { tick, brackets: [], is_long: false } }

pub spec fn after_all(reader: Reader?, notes: [Note]) -> Reader? {
  last = notes.last() else return reader
  after_one(after_all(reader, notes[..notes.size - 1]), last.span)
}

// Returns none if this note or an earlier one was refused.
pub spec fn after_one(before: Reader?, span: Span) -> Reader? {
  opaque
  reader = try before
  brackets = reader.brackets + range_list(0, span.opens).map(_ => reader.tick)
  if span.start != reader.tick or span.nesting != brackets.size { return none }

  // Each bracket takes the time of one note, so it holds a whole triplet.
  end = reader.tick + span.ticks
  still_open = brackets.size - span.closes
  if not every depth in still_open..brackets.size { is_one_note(end - brackets[depth], depth) } {
    return none
  }

  // The notes in the outermost bracket have to agree on whether it's long, and its end settles
  // that.
  is_long = span.is_in_long_triplet
  if reader.brackets.size > 0 and is_long != reader.is_long { return none }
  if still_open == 0 and is_long != (brackets.size > 0 and end - brackets[0] > beat_ticks) {
    return none
  }

  Reader { tick: end, brackets: brackets[..still_open], is_long: still_open > 0 and is_long }
}

// Whether a single note lasts this long, inside `depth` brackets.
spec fn is_one_note(ticks: Int, depth: Int) -> Bool {
  depth >= 0 and any value in [1, 2, 4, 8, 16, 32, 64] {
    ticks * value * 3.power(depth) == 4 * beat_ticks * 2.power(depth)
  }
}

// Dividing a note leaves the reader just where the note would have.
pub proof fn halves_read_as_one(reader: Reader?, span: Span) {
  require span.can_divide(2)
  claim after_one(after_one(reader, span.part(0, 2)), span.part(1, 2)) == after_one(reader, span)
}

pub proof fn triplet_reads_as_one(reader: Reader?, span: Span) {
  require span.can_divide(3)
  claim after_one(after_one(after_one(reader, span.part(0, 3)), span.part(1, 3)), span.part(2, 3))
    == after_one(reader, span)
}

pub proof fn plain_note_is_read(span: Span) {
  require span.nesting == 0 and not span.is_in_long_triplet
  claim after_one(at(span.start), span) == at(span.start + span.ticks)
}
