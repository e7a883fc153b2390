// Stretches of musical time, and their division into two or three.

// A beat is a quarter note. With this many ticks, every division down to the shortest note is
// exact.
pub const beat_ticks = 432
const whole_ticks = 4 * beat_ticks
const shortest_ticks = whole_ticks / 64
pub const max_tick = 1 << 56  // the largest Size

// A slot is a quarter of a beat, which is the step of the old module's grid.
pub const beat_slots = 4
pub const slot_ticks = beat_ticks / beat_slots

// Code and claims both count in slots, so they'd agree on a wrong length for one.
claim 4 * slot_ticks == beat_ticks and beat_slots * slot_ticks == beat_ticks

// The number of beats in a bar.
pub type Meter = Int where 1 <= it <= 32

pub type Parts = Int where 2 <= it <= 3

// The time that one note or rest takes, and how it's written.
pub type Span {
  pub readonly start: Size,  // in ticks from the first beat
  pub readonly ticks: Size,
  pub readonly value: Size,  // 4 for a quarter note, 8 for an eighth, and so on
  pub readonly nesting: Size = 0,  // how many triplets it's inside
  pub readonly opens: Size = 0,  // how many of those begin with it
  pub readonly closes: Size = 0,  // and how many end with it
  pub readonly is_in_long_triplet: Bool = false,  // whether any of them is longer than a beat
}
  // It lasts as long as it's written: 1/value of a whole note, times 2/3 for each triplet.
  claim @ticks * @value * 3.power(@nesting) == whole_ticks * 2.power(@nesting)
  claim @value is 1 | 2 | 4 | 8 | 16 | 32 | 64
  claim @nesting <= 3 and 2.power(@nesting) <= @value
  claim if @nesting == 0 {
    not @is_in_long_triplet
  } else {
    @is_in_long_triplet or @ticks <= beat_ticks
  }

  // These show that dividing it can't overflow.
  claim @start + @ticks <= max_tick and @ticks >= shortest_ticks and @ticks * @value <= whole_ticks
  claim @opens <= @nesting and @closes <= @nesting and @nesting < @value

// Cuts a bar into the fewest whole, half and quarter notes, which is where division starts.
pub fn of_bar(start: Size, meter: Meter) -> List<Span> {
  require start + meter * beat_ticks <= max_tick
  claim terminates
  claim result.sum(span => span.ticks) == meter * beat_ticks
  claim every i in 0..result.size {
    result[i].start == start + result[..i].sum(span => span.ticks)
  }

  // Whole notes come first, and then at most one half note and one quarter note.
  claim result.size == meter / 4 + meter % 4 / 2 + meter % 2
  claim every i, span in result {
    span.nesting == 0
      and not span.is_in_long_triplet
      and span.value
        == if i < meter / 4 { 1 } else if i < meter / 4 + meter % 4 / 2 { 2 } else { 4 }
  }

  var spans = List<Span>(), beat = 0
  while beat < meter {
    invariant spans.size <= beat <= meter
    invariant spans.size == beat / 4 + beat % 4 / 2 + beat % 2
    invariant beat % 4 == 0 or beat == meter or (beat % 4 == 2 and beat == meter - 1)

    beats = match meter - beat {
      1 => 1
      2 | 3 => 2
      else => 4
    }

    spans.push(Span {
      start: start + beat * beat_ticks,
      ticks: beats * beat_ticks,
      value: 4 / beats,
    })

    beat += beats
  }

  spans
}

pub fn Span.end(self) -> Size { @start + @ticks }

pub fn Span.can_divide(self, parts: Parts) -> Bool {
  // Nothing stops a division but that its parts would be shorter than a 64th note.
  claim result == (16 * @ticks >= parts * beat_ticks)

  @ticks % parts == 0 and @ticks / parts >= shortest_ticks
}

// Returns one of its equal parts. Three parts make a triplet.
pub fn Span.part(self, index: Size, parts: Parts) -> Span {
  require index < parts and @can_divide(parts)
  claim result.ticks * parts == @ticks and result.start == @start + index * result.ticks

  ticks = @ticks / parts
  triplets = if parts == 3 { 1 } else { 0 }
  Span {
    start: @start + index * ticks,
    ticks,
    value: 2 * @value,
    nesting: @nesting + triplets,
    opens: if index == 0 { @opens + triplets } else { 0 },
    closes: if index == parts - 1 { @closes + triplets } else { 0 },
    is_in_long_triplet: @is_in_long_triplet or (parts == 3 and @ticks > beat_ticks),
  }
}
