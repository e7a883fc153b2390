import random

// Plays a bar four times. It has a digit for each even step, which is how many pads are hit.
fn play(bar: Str, beat_micros: Int) -> List<Int> {
  var times = List<Int>()
  for step, digit in bar.repeat(4).bytes {
    times.grow_by(Int(digit - '0'), step * 4 * beat_micros / bar.size)
  }

  times
}

const grooves: List<Text> = ["21212121", "201201201201", "211211211211", "2111211121112111"]

test "the beats of a rock groove, a shuffle, triplets and sixteenths are found" {
  bar = each(grooves)
  beat_micros = each(800_000, 600_000, 480_000)
  expect OldModule.find_beats(play(bar, beat_micros), none, 1)
    == List.filled_by(17, beat => beat * beat_micros)
}

test "a given tempo decides how even taps are grouped" {
  taps = play("111111111111", 600_000)
  expect OldModule.find_beats(taps, 100, 1)[1] == 600_000
  expect OldModule.find_beats(taps, 150, 1)[1] == 400_000
}

test "the beats follow a player who speeds up" {
  times = List.filled_by(64, beat => 600_000 * beat - 500 * beat * beat)
  beats = OldModule.find_beats(times, none, 1)
  for index, time in times { expect (beats[index] - time).abs() < 10_000 }
}

// Plays each beat in equal parts, while the tempo changes evenly over 800 beats.
fn ramp(first: Tempo, last: Tempo, parts: Int) -> List<Int> {
  var times = List<Int>(), now = 0
  for beat in 0..800 {
    period = 800 * 60_000_000 / (first * (800 - beat) + last * beat)
    for part in 0..parts { times.push(now + period * part / parts) }
    now += period
  }

  times
}

// Each beat that was played is found, to within a fiftieth of its length.
fn expect_followed(first: Tempo, last: Tempo, parts: Int) {
  times = ramp(first, last, parts)
  beats = OldModule.find_beats(times, first, 0)
  expect beats.size >= 799
  for beat in 1..799 {
    played = times[beat * parts]
    expect (beats[beat] - played).abs() < (played - times[(beat - 1) * parts]) / 50
  }
}

test "the beats follow an exercise that slowly doubles its tempo" { expect_followed(60, 120, 2) }

test "the beats follow a slow change between tempos from 40 to 200" {
  tempos: List<Tempo> = [40, 60, 100, 160, 200]
  expect_followed(each(tempos), each(tempos), each(1..=4))
}

test "the first hit after a long pause is on a beat" {
  beats = OldModule.find_beats([0, 500_000, 1_000_000, 9_200_000, 9_700_000], 120, 1)
  expect beats.last_items(4) == [8_500_000, 9_200_000, 9_700_000, 10_200_000]
}

test "a pause has to be longer than eight beats to move the beat" {
  expect OldModule.find_beats([0, 3_900_000], 120, 1).last_items(2) == [3_500_000, 4_000_000]
  expect OldModule.find_beats([0, 4_100_000], 120, 1).last_items(2) == [4_100_000, 4_600_000]
}

test "a lone hit gets the usual tempo, and as many spare beats as were asked for" {
  expect OldModule.find_beats([0], none, 2) == [0, 600_000, 1_200_000]
}

test "hits snap to the nearest quarter of their beat, which mangles a triplet" {
  expect OldModule.snap([0, 200, 400, 590, 900], [0, 600, 1000]) == [0, 1, 3, 4, 7]
  expect OldModule.snap([74, 75, 599], [0, 600]) == [0, 1, 4]
}

test "a tap to check the pads, long before the playing, doesn't spoil the guess" {
  groove = play("21212121", 750_000).map(time => time + 30_000_000)
  expect OldModule.find_beats([0] + groove, none, 1).last_items(17)
    == List.filled_by(17, beat => 30_000_000 + beat * 750_000)
}

test "however stray taps and false starts are spaced out, the playing after them gets its beats" {
  beat_micros = each(800_000, 600_000, 480_000)
  groove = play(each(grooves), beat_micros)
  false_start = groove.first_items(each(1, 3, 8))
  pause = each(7_100_000, 9_700_000, 19_000_000, 3_600_000_001)
  var times = List<Int>(), start = 0
  for _ in 0..each(1, 4) {
    times.append(false_start.map(time => start + time))
    start = times[times.size - 1] + pause
  }

  times.append(groove.map(time => start + time))
  expect OldModule.find_beats(times, none, 1).last_items(17)
    == List.filled_by(17, beat => start + beat * beat_micros)
}

test "a hit that ends a long pause just halfway between two beats is on a beat" {
  expect OldModule.find_beats([0, 7_000_000], 90, 1).has(7_000_000)
}

test "a hit that ends a long pause at any twelfth of a beat is on a beat, at any tempo" {
  for tempo in 20..=400 {
    for twelfths in 8 * 12 + 2..20 * 12 {
      time = twelfths * 5_000_000 / tempo
      expect OldModule.find_beats([0, time], tempo, 1).has(time)
    }
  }
}

// The shortest silence that's more than eight beats, to the nearest quarter of one.
fn shortest_long_pause(tempo: Tempo) -> Int { (65 * 60_000_000).ceil_div(8 * tempo) }

test "a silence is counted to the nearest quarter of a beat, and from halfway to the longer" {
  for tempo in 20..=400 {
    time = shortest_long_pause(tempo)
    expect OldModule.find_beats([0, time], tempo, 1).has(time)
    expect not OldModule.find_beats([0, time - 1], tempo, 1).has(time - 1)
  }
}

// Puts a hit on each of these twelfths of a beat, up to `looseness` microseconds early or late.
fn at_twelfths(twelfths: [Int], tempo: Int, looseness: Size = 0, seed: Int = 0) -> List<Int> {
  var rng = random.new(seed)
  twelfths.map(twelfth => twelfth * 5_000_000 / tempo + rng.below(2 * looseness + 1) - looseness)
}

// No beat is further than this from where it is at a steady tempo.
fn expect_steady(beats: [Int], tempo: Int, micros: Int) {
  for index, beat in beats { expect (beat - index * 60_000_000 / tempo).abs() <= micros }
}

test "no rest of up to eight beats moves the beats, wherever it ends, even in loose playing" {
  looseness = each(0, 5000)
  for tempo in 70..=120 {
    for rest in 1..=32 {
      // Two bars of eighths and the rest are followed by sixteenths.
      twelfths = List.filled_by(16, at => 6 * at) + List.filled_by(16, at => 90 + 3 * (rest + at))
      times = at_twelfths(twelfths, tempo, looseness, tempo * rest)
      expect_steady(OldModule.find_beats(times, tempo, 0), tempo, 1 + 4 * looseness)
    }
  }
}

// Repeats a bar, which is given by its hits' twelfths of a beat.
fn eight_bars(bar: [Int]) -> List<Int> {
  List.filled_by(8 * bar.size, at => 48 * (at / bar.size) + bar[at % bar.size])
}

const figures: List<List<Int>> = [
  [0, 24],                               // half notes
  [0, 12, 24, 36],                       // quarter notes
  [0, 18],                               // a Charleston
  [0, 9, 18, 30, 36],                    // a clave
  [0, 6, 18, 30, 42],                    // off-beats
  [0, 8, 12, 20, 24, 32, 36, 44],        // a shuffle
  [0, 3, 6, 9, 12, 18, 24, 27, 30, 36],  // sixteenths among eighths
]

// Every tempo that's within so many percent of this one.
fn near_to(tempo: Int, percent: Int = 8) -> List<Tempo> {
  List
    .filled_by(381, at => Tempo(20 + at))
    .filter(given => 100 * (given - tempo).abs() <= percent * tempo)
}

test "any tempo within 8% of the true one finds the beats of exact playing" {
  twelfths = eight_bars(each(figures))
  for tempo in 40..=200 {
    times = at_twelfths(twelfths, tempo)
    for given in near_to(tempo) {
      expect_steady(OldModule.find_beats(times, given, 0), tempo, 60_000_000 / tempo / 20)
    }
  }
}

test "any tempo within 8% of 100 finds the beats of exact or loose playing, even in whole notes" {
  twelfths = eight_bars(each(figures + [[0]]))
  looseness = each(0, 5000)
  for given in near_to(100) {
    times = at_twelfths(twelfths, 100, looseness, given)
    expect_steady(OldModule.find_beats(times, given, 0), 100, 30_000)
  }
}

test "loose sextuplets and quarter-note triplets need a tempo within 3%, and 32nds within 1%" {
  (notes, percent) = each((24, 3), (6, 3), (32, 1))  // the notes in a bar
  for tempo in 70..=120 {
    var rng = random.new(tempo)
    times = List.filled_by(4 * notes, at => at * 240_000_000 / (notes * tempo) + rng.below(10_000))
    for given in near_to(tempo, percent) {
      expect_steady(OldModule.find_beats(times, given, 0), tempo, 30_000)
    }
  }
}

// The first beat is as long as this tempo's. No hit may be near enough to its end to move it.
fn expect_started_from(times: [Int], tempo: Tempo) {
  expect (OldModule.find_beats(times, tempo, 2)[1] - 60_000_000 / tempo).abs() <= 1
}

test "evenly spaced sixteenths or triplets start from their true tempo, however plain at another" {
  gap = each(2..96)
  if gap % 3 != 0 and gap % 4 != 0 { return }
  for tempo in 20..=400 {
    expect_started_from(at_twelfths(List.filled_by(8, at => at * gap), tempo), tempo)
  }
}

type ShortGap = Int where 1 <= it <= 40

test "sixteenths mixed with triplets start from their true tempo, even in whole milliseconds" (
  tempo: Tempo,
  start: ShortGap,
  gaps: List<ShortGap>,
  is_in_milliseconds: Bool,
) {
  // The second beat is silent.
  var twelfths = List<Int>(), now = Int(start)
  for gap in [ShortGap(14)] + gaps + [ShortGap(1)] {
    while now % 3 != 0 and now % 4 != 0 { now += 1 }
    twelfths.push(now)
    now += gap
  }

  times = at_twelfths(twelfths, tempo)
    .map(time => if is_in_milliseconds { time - time % 1000 } else { time })
  expect_started_from(times.map(time => time - times[0]), tempo)
}

test "a take of two hits starts from the given tempo" (tempo: Tempo, milliseconds: u16) {
  expect_started_from([0, 2 * 60_000_000 / tempo + 1000 * Int(milliseconds)], tempo)
}

test "loose playing starts from its true tempo, even if it's syncopated or has a stray hit" {
  // The second beat is silent.
  twelfths = eight_bars(each(figures)).filter(twelfth => twelfth != 12)
  for tempo in 60..=160 {
    var times = at_twelfths(twelfths, tempo, 10_000, tempo)
    times[0] = 0
    expect_started_from(times, tempo)
    expect_started_from((times + [100_000_000 / tempo + 7000 * (tempo % 50)]).sorted(), tempo)
  }
}
