// The old version: each hit is written where the C module snapped it.
import ./notation { Draft, Notation, ticks_in }
import ./performance { Performance, slot_ticks }
import ./reader
import ./span { Span }

pub fn write(heard: Performance) -> Notation {
  claim result.hit_count == heard.hits.size
  claim result.bar_ticks == heard.meter * span.beat_ticks and result.bars.size == heard.bar_count

  var draft = Draft(heard.bar_ticks())
  for bar in 0..heard.bar_count {
    // Each bar starts empty, with no earlier hit left over.
    invariant draft.notes.is_empty()
      and is_placed_before(draft, heard.slots, bar * heard.bar_ticks())
    invariant draft.finished_count() == bar

    start = bar * heard.bar_ticks()
    groups = span.of_bar(start, heard.meter)
    for at, group in groups {
      // The bar so far is as long as the groups that are done.
      invariant ticks_in(draft.notes) == groups[..at].sum(done => done.ticks)
        and is_placed_before(draft, heard.slots, start + ticks_in(draft.notes))
      invariant draft.finished_count() == bar
        and draft.reading() == reader.at(start + ticks_in(draft.notes))

      proof reader.plain_note_is_read(group)
      write_span(edit draft, heard.slots, group)
    }

    draft.end_bar()
  }

  draft.finish()
}

// Halves the span only as far as its hits need, so that the old version isn't charged for rests
// that nobody would write.
fn write_span(edit draft: Draft, slots: [Int], span: Span) {
  require draft.hit_count <= slots.size
  claim draft.bar_ticks == old draft.bar_ticks
  claim ticks_in(draft.notes) == ticks_in(old draft.notes) + span.ticks
  claim draft.hit_count <= slots.size
  claim is_placed_before(draft, slots, span.end())
  claim draft.finished_count() == (old draft).finished_count()
  claim draft.reading() == reader.after_one((old draft).reading(), span) by {
    if span.can_divide(2) { reader.halves_read_as_one((old draft).reading(), span) }
  }

  waiting = slots[draft.hit_count..]
  count = waiting.find_where(slot => slot * slot_ticks >= span.end()) else waiting.size
  if waiting[..count].all(slot => slot * slot_ticks == span.start) {
    draft.add(span, count)
  } else {
    write_span(edit draft, slots, span.part(0, 2))
    write_span(edit draft, slots, span.part(1, 2))
  }
}

// The next hit that's waiting, if there is one, isn't due before this tick.
spec fn is_placed_before(draft: Draft, slots: [Int], tick: Int) -> Bool {
  draft.hit_count >= slots.size or slots[draft.hit_count] * slot_ticks >= tick
}
