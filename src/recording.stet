// Reads a recording, which has a line such as `1.250 snare` for each hit.
import decimal

// This limits the whole recording, and not each take.
const max_micros = 24 * 60 * 60 * 1_000_000

// Microseconds since the recording's first hit.
pub type HitTime = Int where 0 <= it <= max_micros

pub data Hit { time: HitTime, pad: Text }

pub fn in_played_order(hits: [Hit]) -> Bool {
  every i in 1..hits.size { hits[i - 1].time <= hits[i].time }
}

// A time on the recording's own clock, written like a hit's.
pub data ClockTime { micros: Int }

type Seconds = Decimal(6)

pub ClockTime is Shown {
  fn text(self) -> Text { Seconds.units(@micros).text() }
}

pub ClockTime is FromText {
  misfit = "has to be a usable number of seconds"

  fn read(text: Str) -> ClockTime? { ClockTime { micros: try parse_micros(text) } }
}

// The hits' times count from `start`, which is the first hit's time if there is one.
pub data Recording { start: ClockTime, hits: List<Hit> }

pub table Problem | message: Str {
  not_a_hit       | "expected a time in seconds and a pad, such as `1.250 snare`"
  bad_time        | "the time isn't a usable number of seconds"
  bad_pad         | "the pad's name has a control character"
  bad_line_end    | "lines have to end with LF or CR LF"
  too_late        | "this hit is more than 24 hours after the first"
}

pub data BadLine { number: Int, problem: Problem }

// A hit as its line gives it, by a clock that may have started at any time.
data Entry { line_number: Int, micros: Int, pad: Text }

// Returns the hits in the order that they were played, whatever the order of the lines.
pub fn parse(text: Str) -> Recording {
  // Each pad has a hit for each line that names it.
  claim if succeeds {
    every pad: Text {
      result.hits.count(hit => hit.pad == pad) == text.lines().count(line => is_hit_on(line, pad))
    }
  }

  claim if succeeds { in_played_order(result.hits) }

  lines = text.lines()
  var entries = List<Entry>()
  for index, line in lines {
    invariant every pad: Text {
      entries.count(entry => entry.pad == pad) == lines[..index].count(done => is_hit_on(done, pad))
    }

    if has_line_break(line.trim()) { fail BadLine { number: index + 1, problem: :bad_line_end } }
    words = words_before_comment(line)
    if not words.is_empty() { entries.push(parse_entry(words, index + 1)) }
  }

  entries.sort_by_int(entry => entry.micros)
  start = ClockTime { micros: entries.first()?.micros else 0 }
  Recording { start, hits: since_first(entries) }
}

fn since_first(entries: [Entry]) -> List<Hit> {
  claim if succeeds {
    every pad: Text {
      result.count(hit => hit.pad == pad) == entries.count(entry => entry.pad == pad)
    }
  }

  entries.map(entry => entry.hit_since(entries[0].micros))
}

spec fn is_hit_on(line: Str, pad: Str) -> Bool {
  line.word_list() is [time, name, ..] and not time.starts_with("#") and name == pad.bytes
}

// An editor may start a new line at any of these, and a comment would hide the hit on it.
fn has_line_break(line: Str) -> Bool {
  line.chars.any(char => char is '\r' | '\u{b}' | '\u{c}' | '\u{85}' | '\u{2028}' | '\u{2029}')
}

// Only a # that begins a word starts a comment, so that tom#1 and tom#2 are different pads.
fn words_before_comment(line: Str) -> List<Str> {
  var words = line.words().list()
  if words.find_where(word => word.starts_with("#")) is some(at) { words.truncate(at) }
  words
}

fn parse_entry(words: [Str], number: Int) -> Entry {
  [seconds, pad] = words else fail BadLine { number, problem: :not_a_hit }
  micros = parse_micros(seconds) else fail BadLine { number, problem: :bad_time }
  if pad.chars.any(char => char.is_unsafe_to_print()) { fail BadLine { number, problem: :bad_pad } }

  Entry { line_number: number, micros, pad }
}

// Rounds the exact value that's written, and from halfway to the later microsecond. So moving a
// clock by whole microseconds moves all of its times alike, even across zero.
fn parse_micros(seconds: Str) -> Int? {
  written = try decimal.split(seconds)
  (digits, scale) = written.significant()
  extra_places = max(-scale - Seconds.places, 0)
  if extra_places > digits.size { return 0 }  // It's under a tenth of a microsecond.

  // The digits don't end with a zero, so just "5" is halfway.
  kept = digits[..digits.size - extra_places]
  extra = digits[kept.size..]
  whole = i128(try "0{kept}".to_u64())
  rounded = if written.is_negative { -whole - Int(extra > "5") } else { whole + Int(extra >= "5") }
  decimal.from_digits(rounded, scale + extra_places, Seconds.places)
}

fn Entry.hit_since(self, first_micros: Int) -> Hit {
  too_late = BadLine { number: @line_number, problem: :too_late }
  elapsed = @micros.checked_sub(first_micros) else fail too_late
  time = HitTime.of(elapsed) else fail too_late
  Hit { time, pad: @pad }
}
