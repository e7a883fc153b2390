// The old version: each hit is written where the C module snapped it.
import ./notation { Draft, Notation, ticks_in }
import ./performance { Performance, later_tick_is_no_earlier }
import ./plan { Rival, end_of_nearest, follow, follow_all, follow_bars }
import ./reader
import ./score { Weight, total_cost }
import ./span { Span, slot_ticks }

pub fn write(heard: Performance) -> Notation {
  claim terminates
  claim result.hit_count == heard.hits.size
  claim result.bar_ticks == heard.meter * span.beat_ticks and result.bars.size == heard.bar_count

  // It costs just what one of the search's rivals does.
  claim every weight: Weight {
    total_cost(heard, weight, result.all_notes())
      == follow_bars(heard, weight, :snapped, heard.bar_count).cost
  }

  var draft = Draft(heard.bar_ticks())
  for bar in 0..heard.bar_count {
    // Each bar starts empty, with no earlier hit left over.
    invariant draft.notes.is_empty()
      and are_due_before(heard, draft.hit_count, bar * heard.bar_ticks())
    invariant draft.finished_count() == bar
    invariant every weight: Weight {
      as_rival(heard, weight, draft) == follow_bars(heard, weight, :snapped, bar)
    }

    start = bar * heard.bar_ticks()
    groups = span.of_bar(start, heard.meter)
    for at, group in groups {
      // The bar so far is as long as the groups that are done.
      invariant ticks_in(draft.notes) == groups[..at].sum(done => done.ticks)
        and are_due_before(heard, draft.hit_count, start + ticks_in(draft.notes))
      invariant draft.finished_count() == bar
        and draft.reading() == reader.at(start + ticks_in(draft.notes))
      invariant (start + ticks_in(draft.notes)) % slot_ticks == 0
      invariant every weight: Weight {
        earlier_bars = follow_bars(heard, weight, :snapped, bar)
        as_rival(heard, weight, draft)
          == follow_all(heard, weight, :snapped, earlier_bars, groups[..at])
      }

      proof reader.plain_note_is_read(group)
      write_span(edit draft, heard, group)
    }

    draft.end_bar()
  }

  draft.finish()
}

// Halves the span only as far as its hits need, so that the old version isn't charged for rests
// that nobody would write.
fn write_span(edit draft: Draft, heard: Performance, span: Span) {
  proved require is_on_grid(heard, span) and are_due_before(heard, draft.hit_count, span.start)
  decreases span.ticks
  claim draft.bar_ticks == old draft.bar_ticks
  claim ticks_in(draft.notes) == ticks_in(old draft.notes) + span.ticks
  claim are_due_before(heard, draft.hit_count, span.end())
  claim draft.finished_count() == (old draft).finished_count()
  claim draft.reading() == reader.after_one((old draft).reading(), span)
  claim every weight: Weight {
    as_rival(heard, weight, draft)
      == follow(heard, weight, :snapped, as_rival(heard, weight, old draft), span)
  }

  waiting = heard.slots[draft.hit_count..]
  count = waiting.find_where(slot => slot * slot_ticks >= span.end()) else waiting.size
  if waiting[..count].all(slot => slot * slot_ticks == span.start) {
    proof snapped_hits_are_nearest(heard, span, draft.hit_count, draft.hit_count + count)
    draft.add(span, count)
  } else {
    prove span.ticks % (2 * slot_ticks) == 0
    proof reader.halves_read_as_one(draft.reading(), span)
    write_span(edit draft, heard, span.part(0, 2))
    write_span(edit draft, heard, span.part(1, 2))
  }
}

// The first `count` hits are snapped to before this tick, and the others aren't.
spec fn are_due_before(heard: Performance, count: Int, tick: Int) -> Bool {
  0 <= count <= heard.slots.size
    and every i, slot in heard.slots { (i < count) == (slot * slot_ticks < tick) }
}

spec fn is_on_grid(heard: Performance, span: Span) -> Bool {
  span.start % slot_ticks == 0
    and span.nesting == 0
    and span.ticks >= slot_ticks
    and span.end() <= heard.end_tick()
}

spec fn as_rival(heard: Performance, weight: Weight, draft: Draft) -> Rival {
  Rival { hit_count: draft.hit_count, cost: total_cost(heard, weight, draft.all_notes()) }
}

// A hit's nearest slot is also its nearest note, so the search would give this note the same hits.
proof fn snapped_hits_are_nearest(heard: Performance, span: Span, first: Int, end: Int) {
  require is_on_grid(heard, span) and plan.parts_in(heard, :snapped, span) == 1
  require are_due_before(heard, first, span.start) and are_due_before(heard, end, span.end())
  claim end_of_nearest(heard, first, span) == end

  spec twice_middle = heard.exact_time_at(span.start) + heard.exact_time_at(span.end())

  // The note's own hits come before its middle.
  prove every i in first..end { 2 * heard.hits[i].time < twice_middle } by {
    later_tick_is_no_earlier(heard, span.start + slot_ticks, span.end())
  }

  if end < heard.hits.size {
    spec tick = heard.slots[end] * slot_ticks
    later_tick_is_no_earlier(heard, span.start, tick - slot_ticks)
    later_tick_is_no_earlier(heard, span.end(), tick)

    // The next hit doesn't.
    prove 2 * heard.hits[end].time >= twice_middle
  }
}
