// Written music. Both versions are built through a Draft, which can't lose or repeat a hit, and
// can't end a bar that's too short, too long or wrongly bracketed.
import ./reader { Reader }
import ./span { Span }

// It holds its take's hits first..end.
pub data Note { span: Span, first: Size, end: Size }

pub fn Note.is_rest(self) -> Bool {
  // Other claims call this too, so it has its own: a rest holds no hits.
  claim result == (@first <= @end and hits_in([self]).is_empty())

  @first == @end
}

pub data Bar { notes: List<Note> }

pub type Notation {
  pub readonly bars: List<Bar>,
  pub readonly bar_ticks: Size,
  pub readonly hit_count: Size,
}
  // Read from left to right, it has every hit once, in the take's order.
  claim @bars.flat_map(bar => hits_in(bar.notes)) == range_list(0, @hit_count)
  claim every bar in @bars { ticks_in(bar.notes) == @bar_ticks }

  // Each note starts where the lengths before it end, and is in just the triplets that the brackets
  // show. No bracket crosses a bar line.
  claim every index, bar in @bars { reads_right(bar.notes, index, @bar_ticks) }

pub spec fn Notation.all_notes(self) -> [Note] { @bars.flat_map(bar => bar.notes) }

// How many bars there are, up to the last that has a hit.
pub fn Notation.used_bar_count(self) -> Size {
  claim result <= @bars.size
  claim every bar in @bars[result..] {
    every note in bar.notes { note.is_rest() }
  }

  last = @bars.find_last_where(bar => bar.notes.any(note => not note.is_rest())) else return 0
  last + 1
}

pub spec fn hits_in(notes: [Note]) -> [Int] {
  notes.flat_map(note => range_list(note.first, note.end))
}

pub spec fn ticks_in(notes: [Note]) -> Int { notes.sum(note => note.span.ticks) }

spec fn reads_right(notes: [Note], bar: Int, bar_ticks: Int) -> Bool {
  reader.after_all(reader.at(bar * bar_ticks), notes) == reader.at((bar + 1) * bar_ticks)
}

// A linked list, so that copying a draft doesn't copy the bars that it has finished.
type Finished = nothing | after(Frozen<Finished>, Bar)

spec fn listed(finished: Finished) -> [Bar] {
  match finished {
    :nothing => []
    :after(earlier, bar) => listed(earlier) + [bar]
  }
}

// A notation that's being written, from left to right.
pub type Draft {
  pub readonly bar_ticks: Size,
  finished: Frozen<Finished>,
  pub readonly notes: List<Note> = [],  // those of the unfinished bar
  pub readonly hit_count: Size = 0,
}
  claim listed(@finished).flat_map(bar => hits_in(bar.notes)) + hits_in(@notes)
    == range_list(0, @hit_count)
  claim every bar in listed(@finished) { ticks_in(bar.notes) == @bar_ticks }
  claim every index, bar in listed(@finished) { reads_right(bar.notes, index, @bar_ticks) }

pub spec fn Draft.finished_count(self) -> Int { listed(@finished).size }

// Where a reader is at the end of the draft.
pub spec fn Draft.reading(self) -> Reader? {
  reader.after_all(reader.at(@finished_count() * @bar_ticks), @notes)
}

pub spec fn Draft.all_notes(self) -> [Note] {
  listed(@finished).flat_map(bar => bar.notes) + @notes
}

pub fn Draft.new(bar_ticks: Size) -> Draft {
  claim result.all_notes() == []

  Draft { bar_ticks, finished: Frozen.of(Finished.nothing) }
}

// Writes a note that holds the next `count` hits.
pub fn Draft.add(edit self, span: Span, count: Size) {
  claim @all_notes()
    == (old self).all_notes() + [Note { span, first: old @hit_count, end: @hit_count }]
  claim @reading() == reader.after_one((old self).reading(), span)

  @notes.push(Note { span, first: @hit_count, end: @hit_count + count })
  @hit_count += count
}

pub spec fn Draft.is_at_bar_line(self) -> Bool {
  ticks_in(@notes) == @bar_ticks and reads_right(@notes, @finished_count(), @bar_ticks)
}

pub fn Draft.end_bar(edit self) {
  proved require @is_at_bar_line()
  claim @finished_count() == (old self).finished_count() + 1
  claim @all_notes() == (old self).all_notes()

  @finished = Frozen.of(Finished.after(@finished, Bar { notes: @notes }))
  @notes.clear()
}

pub fn Draft.finish(self) -> Notation {
  proved require @notes.is_empty()
  claim result.all_notes() == @all_notes() and result.bars.size == @finished_count()

  var bars = List<Bar>(), rest = @finished
  while rest is :after(earlier, bar) {
    invariant listed(rest) + bars.reversed() == listed(@finished)

    bars.push(bar)
    rest = earlier
  }

  bars.reverse()
  Notation { bars, bar_ticks: @bar_ticks, hit_count: @hit_count }
}
