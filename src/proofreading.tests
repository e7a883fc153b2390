// Reads whole pages back as README.md says to, with none of the program's code, and checks all that
// they say against what was played.
import ./click { ClickTempo }
import ./click_model { ClickModel, own_downbeat }
import ./helpers {
  Pad, Pulse, SmallMeter, SmallPickup, SmallWeight, Strokes, flurry, on_beats, played,
}
import ./performance { Performance, Pickup }
import ./recording { Hit }
import ./score { Weight }
import ./sheet { Settings, printed_page }
import ./span { Meter }
import ./timing { Tolerance }

// The reader counts in finer steps than the program does, so that it would notice a stray length.
const beat_steps = 6 * 6 * 6 * 6 * 6 * 6

// A note or a rest, as the row of lengths gives it.
data PrintedNote {
  start: Int,  // in steps from the bar line
  steps: Int,
  is_rest: Bool,
  opens: Int,
  depth: Int,
  is_in_long_triplet: Bool = false,
}

fn steps_of(value: Int, depth: Int) -> Int { 4 * beat_steps * 2.pow(depth) / 3.pow(depth) / value }

const note_values = [1, 2, 4, 8, 16, 32, 64]

fn read_lengths(cells: [Str], meter: Meter) -> List<PrintedNote> {
  var notes = List<PrintedNote>(), now = 0
  var brackets = List<Int>()  // the first note of each one that's open
  for cell in cells {
    value = cell.replace("3[", "").trim_chars("]").trim_suffix("r").trim_suffix(".").to_int()
      else panic("{cell} isn't a length")
    opens = cell.count("3[")
    brackets.grow_by(opens, notes.size)
    halves = if cell.has('.') { 3 } else { 2 }
    steps = steps_of(value, brackets.size) * halves / 2
    expect note_values.has(value) and steps >= steps_of(64, 0)
    notes.push(PrintedNote {
      start: now,
      steps,
      is_rest: cell.has('r'),
      opens,
      depth: brackets.size,
    })

    now += steps

    for _ in 0..cell.count("]") {
      first = brackets.pop() else panic("{cell} closes a bracket that isn't open")
      bracket_steps = now - notes[first].start
      expect note_values.any(plain => steps_of(plain, brackets.size) == bracket_steps)
      if bracket_steps > beat_steps {
        for edit note in notes[first..] { note.is_in_long_triplet = true }
      }
    }
  }

  expect brackets.is_empty() and now == meter * beat_steps
  notes
}

fn PrintedNote.clutter(self) -> Int {
  hardships = [
    @steps <= steps_of(32, 0),
    @steps <= steps_of(32, 1),
    @depth >= 2,
    @is_in_long_triplet,
  ]
  2 + @opens + hardships.count(applies => applies)
}

// Returns what a row has right above or below each note's number. It may have nothing else.
fn lined_up(line: Str, lengths: Str) -> List<Text> {
  var cells = List<Text>()
  numbers = lengths.replace("3[", "  ")
  for at in 1..numbers.size {
    if numbers[at - 1] == ' ' and numbers[at] != ' ' {
      cells.push(if at < line.size { line[at..].cut(' ').0 } else { "" })
    }
  }

  expect cells.filter(cell => cell != "").join(" ") == line.words().list()[1..].join(" ")
  cells
}

fn stroke_count(head: Str) -> Int {
  match head {
    "." => 0
    "x" => 1
    else => head.strip_prefix("x")?.to_int() else panic("{head} isn't a note")
  }
}

data Tally { error: Int = 0, clutter: Int = 0, triplets: Int = 0 }

fn shown(micros: Int) -> Text { ((F64(micros) / 100.0).round() / 10.0).to_fixed(1) }

// When a hit was played, and when and where it's written.
data Mark { pad: Text, time: Int, written_time: Int, bar_number: Int }

// Follows one version with the recording, and pairs each pad's marks with its hits in order.
data Listener {
  unheard: List<Hit>,
  beats: List<Int>,
  meter: Meter,
  weight: Weight,
  note_times: List<Int> = [],
  marks: List<Mark> = [],  // in the order that they're printed
}

// Written times are rounded down to a microsecond.
fn Listener.time_at(self, step: Int) -> Int {
  beat = step / beat_steps
  @beats[beat] + (@beats[beat + 1] - @beats[beat]) * (step % beat_steps) / beat_steps
}

fn Listener.read_bar(edit self, index: Int, bar: Str) -> Tally {
  lines = bar.lines()
  [heading, beat_row, lengths, ..] = lines else panic("{bar} isn't a bar")
  expect beat_row.starts_with("beat ") and lengths.starts_with("length ") and not lengths.has('.')
  notes = read_lengths(lengths.words().list()[1..], @meter)
  expect lined_up(beat_row, lengths) == notes.map(note => {
    if note.start % beat_steps == 0 { "{note.start / beat_steps + 1}" } else { "" }
  })

  var tally = Tally { clutter: notes.sum(note => note.clutter()), triplets: lengths.count("3[") }

  times = notes.map(note => @time_at(index * @meter * beat_steps + note.start))
  @note_times.extend(times)

  var is_silent = List.filled(notes.size, true), last_pad = ""
  for line in lines[3..] {
    pad = line.cut(' ').0
    counts = lined_up(line, lengths).map(head => stroke_count(head))
    expect last_pad < pad and counts.sum() > 0
    last_pad = pad

    for at, count in counts {
      for stroke in 0..count {
        next = @unheard.find_where(hit => hit.pad == pad) else panic("{pad} has an extra mark")
        time = Int(@unheard.remove(next).time)
        @marks.push(Mark { pad, time, written_time: times[at], bar_number: index + 1 })
        tally.error += (time - times[at]).abs()
        if stroke > 0 { tally.clutter += 3 }
        is_silent[at] = false
      }
    }
  }

  expect notes.map(note => note.is_rest) == is_silent
  expect heading == "bar {index + 1}, score {shown(tally.error + 1000 * @weight * tally.clutter)}"
  tally
}

// Puts the found beats on the take's clock, and adds a bar at a time until the first hit is in one.
fn counted_back(found: [Int], beat_one: Int, first_hit: Int, meter: Meter) -> List<Int> {
  var beats = found.map(beat => beat_one + beat)
  while beats[0] > first_hit {
    for _ in 0..meter { beats.insert(0, beats[0] - (found[1] - found[0])) }
  }

  beats
}

// A page's words, line by line.
fn words_of(page: Str) -> List<Text> { page.lines().map(line => line.words().list().join(" ")) }

fn shown_with_sign(micros: Int, count: Int) -> Text {
  tenths = micros.mul_div(1, 100 * count, :half_up) else panic("there are no hits")
  "{["-", "", "+"][tenths.sign() + 1]}{shown(100 * tenths.abs())}"
}

fn expected_timing(label: Str, marks: [Mark], tolerance: Tolerance) -> Text {
  in_order = marks.sorted_by(mark => mark.time)
  offsets = in_order.map(mark => mark.time - mark.written_time)
  var worst = 0
  for at, offset in offsets {
    if offset.abs() > offsets[worst].abs() { worst = at }
  }

  early = offsets.count(offset => -offset > 1000 * tolerance)
  late = offsets.count(offset => offset > 1000 * tolerance)
  "{label} {marks.size} {early} {late} {shown_with_sign(offsets.sum(), marks.size)} "
    + "{shown(offsets.sum(offset => offset.abs()))} {shown_with_sign(offsets[worst], 1)} "
    + "{in_order[worst].bar_number}"
}

// Asking for the timing adds the new version's signs and a table, and changes nothing else.
fn check_timing(plain: Str, timed: Str, tolerance: Tolerance, marks: [Mark]) {
  var expected = List<Text>(), is_new = false, next = 0
  for line in plain.lines() {
    if line.starts_with("== ") { is_new = line.starts_with("== new") }
    var words: List<Text> = line.words().map(word => Text(word))
    for edit word in words {
      if not (is_new and word.starts_with("x")) { continue }
      for _ in 0..stroke_count(word) {
        offset = marks[next].time - marks[next].written_time
        if offset.abs() > 1000 * tolerance {
          word.add(if offset < 0 { "-" } else { "+" })
        }

        next += 1
      }
    }

    expected.push(words.join(" "))
  }

  expected.extend(["", "== timing in ms: - is early and + is late ==", ""])
  expected.push("hits early late average error worst bar")
  for pad in Pad.all {
    own = marks.filter(mark => mark.pad == pad.name)
    if not own.is_empty() { expected.push(expected_timing(pad.name, own, tolerance)) }
  }

  expected.push(expected_timing("all pads", marks, tolerance))
  expect words_of(timed) == expected
}

// Asking for dots takes in the rests that README.md's "Dots" names, and changes nothing else.
fn check_dots(plain: Str, dotted: Str, meter: Meter) {
  before = plain.split_text("\n\n").list()
  after = dotted.split_text("\n\n").list()
  expect after.size == before.size
  for at, block in before {
    if block.starts_with("bar ") {
      check_dotted_bar(block.lines(), after[at].lines(), meter)
    } else {
      expect after[at] == block
    }
  }
}

fn check_dotted_bar(before: [Str], after: [Str], meter: Meter) {
  beats = lined_up(before[1], before[2])
  var lengths = List<Text>(), kept = List<Int>()
  for at, cell in before[2].words().list()[1..] {
    // A rest, a dotted note and the last note of a triplet aren't just numbers.
    value = lengths.last()?.replace("3[", "").to_int()
    if value is some(number)
        and cell.trim_chars("]") == "{2 * number}r"
        and (beats[at] == "" or beats[at - 1] != "") {
      lengths[lengths.size - 1].add(".{"]".repeat(cell.count("]"))}")
    } else {
      lengths.push(cell)
      kept.push(at)
    }
  }

  expect after.size == before.size and after[0] == before[0]
  expect after[2].words().list().join(" ") == "length {lengths.join(" ")}"
  for at in 1..before.size {
    if at == 2 { continue }
    cells = lined_up(before[at], before[2])
    expect after[at].cut(' ').0 == before[at].cut(' ').0
    expect lined_up(after[at], after[2]) == kept.map(index => cells[index])
  }

  // The bar and its brackets still add up, and every note starts where it did.
  expect note_starts(after[2], meter) == note_starts(before[2], meter)
}

fn note_starts(lengths: Str, meter: Meter) -> List<Int> {
  notes = read_lengths(lengths.words().list()[1..], meter)
  notes.filter(note => not note.is_rest).map(note => note.start)
}

// One take, and the options that its page is printed with.
data Trial { hits: List<Hit>, meter: Meter, weight: Weight, pickup: Pickup, tolerance: Tolerance }

fn Trial.after_pickup(self) -> [Hit] {
  @hits[if @pickup < @hits.size { @pickup } else { 0 }..]
}

// Prints both versions, and checks all that the page says against the hits and these beats. Returns
// its first line, and how many bars it has.
fn Trial.read_page(self, heard: Performance, beats: [Int]) -> (Text, Int) {
  with_timing = Settings { weight: @weight, tolerance: @tolerance }
  page = printed_page(heard, Settings { weight: @weight })
  timed = printed_page(heard, with_timing)
  check_dots(timed, printed_page(heard, Settings { ..with_timing, has_dots: true }), @meter)

  [title, snapped, searched, scores] =
    page.split_text("\n== ").list() else panic("expected two versions and their scores")

  var combined = List<Int>()
  for at, section in [snapped, searched] {
    name = ["old", "new"][at]
    expect section.starts_with("{name}: ")
    blocks = section.split_text("\n\n").list()
    bars = blocks[1..]
    expect title.starts_with("{@hits.size.with_noun("hit", "hits")} in {bars.size} bar")

    var listener = Listener { unheard: @hits, beats, meter: @meter, weight: @weight }
    var tallies = List<Tally>()
    for index, bar in bars { tallies.push(listener.read_bar(index, bar)) }
    expect listener.unheard.is_empty()

    // Each hit is on its nearest note, and halfway goes to the later. None belongs after the page.
    listener.note_times.push(beats[bars.size * @meter])
    for mark in listener.marks {
      expect listener.note_times.min_by(note => ((note - mark.time).abs(), -note))
        == mark.written_time
    }

    if name == "new" { check_timing(page, timed, @tolerance, listener.marks) }

    error = tallies.sum(tally => tally.error)
    clutter = tallies.sum(tally => tally.clutter)
    triplets = tallies.sum(tally => tally.triplets)
    combined.push(error + 1000 * @weight * clutter)
    expect scores.lines()[3 + at].words().list().join(" ")
      == "{name} {shown(error)} {clutter} {triplets} {shown(combined[at])}"
    expect combined[at] < combined[0] or (combined[at] == combined[0] and triplets == 0)
  }

  (title.trim(), searched.count("\nbar "))
}

fn Trial.proofread(self, pulse: Pulse) {
  rest = @after_pickup()
  found = pulse.beats(rest.map(hit => Hit { ..hit, time: hit.time - rest[0].time }), @meter)
  beats = counted_back(found, rest[0].time, @hits[0].time, @meter)
  (title, bar_count) = @read_page(on_beats(@hits, found, @meter, @pickup), beats)
  minutes = F64(beats[bar_count * @meter] - beats[0]) / 60e6
  expect title.contains("about {(F64(bar_count * @meter) / minutes).to_fixed(0)} beats")
}

fn Trial.proofread_to_click(self, tempo: ClickTempo, downbeat: Int?) {
  model = ClickModel { tempo, downbeat: downbeat else own_downbeat(tempo, @after_pickup()) }
  heard = Performance.to_click(@hits, @meter, tempo, downbeat.map(time => i128(time)), @pickup)
  (title, _) = @read_page(heard, model.beats(@hits, @meter))
  expect title.ends_with(", to a click of {F64(tempo.hundredths) / 100.0} beats a minute")
}

type SmallTolerance = Int where 0 <= it <= 60

test "the printed page has full bars and every hit, and earns its scores" (
  strokes: Strokes,
  pulse: Pulse,
  meter: SmallMeter,
  weight: SmallWeight,
  pickup: SmallPickup,
  tolerance: SmallTolerance,
) {
  Trial { hits: played(strokes), meter, weight, pickup, tolerance }.proofread(pulse)
}

test "a long, busy page reads back right, with the most ornate notation and the plainest" {
  pulse = each(Pulse.found, :uneven([410_003, 1_250_000, 777_777]))
  (meter, weight) = each((4, 0), (7, 1), (3, 10), (32, 30), (1, 10_000))
  trial = Trial { hits: flurry(meter, 300), meter, weight, pickup: each(0, 40), tolerance: 15 }
  trial.proofread(pulse)
}

test "a page that's played to a click has full bars and every hit, and earns its scores" (
  strokes: Strokes,
  tempo: ClickTempo,
  downbeat: i32?,
  meter: SmallMeter,
  weight: SmallWeight,
  pickup: SmallPickup,
  tolerance: SmallTolerance,
) {
  trial = Trial { hits: played(strokes), meter, weight, pickup, tolerance }
  trial.proofread_to_click(tempo, downbeat.map(time => Int(time)))
}

test "a long, loose page to a click reads back right, wherever its downbeat is" {
  (hundredths, meter, weight) =
    each((2000, 4, 0), (9250, 3, 10), (20_480, 7, 30), (39_999, 1, 1000))
  (downbeat, pickup) = each((none, 0), (none, 40), (some(1), 0), (some(-86_400_000_001), 0))
  trial = Trial { hits: flurry(meter, 300), meter, weight, pickup, tolerance: 15 }
  trial.proofread_to_click(ClickTempo { hundredths }, downbeat)
}
