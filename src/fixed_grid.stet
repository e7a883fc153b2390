// The old version: each hit is written where the C module snapped it.
import ./notation { Draft, Notation, ticks_in }
import ./performance { Performance, slot_ticks }
import ./span { Span }

pub fn write(heard: Performance) -> Notation {
  claim result.hit_count == heard.hits.size
  claim result.bar_ticks == heard.meter * span.beat_ticks

  var draft = Draft(heard.bar_ticks())
  for bar in 0..heard.bar_count {
    for group in span.of_bar(bar * heard.bar_ticks(), heard.meter) {
      write_span(edit draft, heard.slots, group)
    }

    draft.end_bar()
  }

  draft.finish()
}

// Halves the span only as far as its hits need, so that the old version isn't charged for rests
// that nobody would write.
fn write_span(edit draft: Draft, slots: [Int], span: Span) {
  require draft.hit_count <= slots.size
  claim draft.bar_ticks == old draft.bar_ticks
  claim ticks_in(draft.notes) == ticks_in(old draft.notes) + span.ticks
  claim draft.hit_count <= slots.size
  claim draft.hit_count == slots.size or slots[draft.hit_count] * slot_ticks >= span.end()

  waiting = slots[draft.hit_count..]
  count = waiting.find_where(slot => slot * slot_ticks >= span.end()) else waiting.size
  if waiting[..count].all(slot => slot * slot_ticks == span.start) {
    draft.add(span, count)
  } else {
    write_span(edit draft, slots, span.part(0, 2))
    write_span(edit draft, slots, span.part(1, 2))
  }
}
