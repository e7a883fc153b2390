// Where a recording is cut into takes, and that neither another take nor the clock changes a page.
import decimal
import server/scenarios { CommandResult, run_command }
import /src/click { ClickTempo }
import /src/helpers { Pad, SmallMeter, SmallPickup, SmallWeight }
import /src/main { with_tool }
import /src/old_module { Tempo }
import /src/performance { Pickup }
import /src/recording { ClockTime }
import ./lines { line }
import ./pages { joined_takes, twin_page }

test "an exercise after a break is written at its own tempo, from beat one" with scenarios {
  slow = List.filled_by(17, eighth => line(eighth * 375_000, "pad"))
  fast = List.filled_by(17, eighth => line(16_300_000 + eighth * 250_000, "pad"))
  eighths = """
    bar 1, score 160.0
    beat    1     2     3     4
    length  8  8  8  8  8  8  8  8
    pad     x  x  x  x  x  x  x  x

    bar 2, score 160.0
    beat    1     2     3     4
    length  8  8  8  8  8  8  8  8
    pad     x  x  x  x  x  x  x  x

    bar 3, score 20.0
    beat    1
    length  1
    pad     x
    """

  first = twin_page("17 hits in 3 bars of 4/4, at about 80 beats a minute", 34, eighths)
  second = twin_page("17 hits in 3 bars of 4/4, at about 120 beats a minute", 34, eighths)
  with_tool(() => {
    expect run_command("", input: (slow + fast).join(""))
      == CommandResult { stdout: joined_takes([first, second]) }
  })
}

test "a silence of exactly 10 seconds is a rest, and a microsecond more is a break" with scenarios {
  first = twin_page("2 hits in 3 bars of 10/4, at about 120 beats a minute", 18, """
    bar 1, score 60.0
    beat    1  5   9
    length  1  1r  2r
    kick    x  .   .

    bar 2, score 60.0
    beat    1   5   9
    length  1r  1r  2r

    bar 3, score 60.0
    beat    1  5   9
    length  1  1r  2r
    kick    x  .   .
    """)
  second = twin_page("3 hits in 1 bar of 10/4, at about 120 beats a minute", 10, """
    bar 1, score 100.0
    beat    1  2  3   5   9
    length  4  4  2r  1r  2r
    kick    x  .  .   .   .
    snare   x  x  .   .   .
    """)
  with_tool(() => {
    input = "20.000001 snare\n0 kick\n10 kick\n20.500001 snare\n20.000001 kick\n"
    expect run_command("--bpm 120 --meter 10", input: input)
      == CommandResult { stdout: joined_takes([first, second]) }
  })
}

test "a silence is measured between times that have been rounded" with scenarios {
  with_tool(() => {
    expect run_command("", input: "-0.0000004 a\n10.0000004 a").stdout.starts_with("2 hits")
    expect run_command("", input: "0.0000004 a\n10.0000006 a").stdout.starts_with("=== take 1 of 2")
  })
}

fn lone_hit_bar(number: Int, row: Str) -> Text {
  "bar {number}, score 20.0\nbeat    1\nlength  1\n{row}"
}

const ten_second_title = "2 hits in 6 bars of 4/4, to a click of 120 beats a minute"

// The bars of a kick, and then a hit that's 10 seconds later, to a click of 120.
fn ten_second_bars(last_row: Str) -> Text {
  rests = List.filled_by(4, at => "bar {at + 2}, score 20.0\nbeat    1\nlength  1r")
  "{lone_hit_bar(1, "kick    x")}\n\n{rests.join("\n\n")}\n\n{lone_hit_bar(6, last_row)}"
}

test "10 seconds are a rest between times that end in half a microsecond" with scenarios {
  page = twin_page(ten_second_title, 12, ten_second_bars("kick    x"))
  with_tool(() => {
    expect run_command("--click 120", input: "0.0625625 kick\n10.0625625 kick\n")
      == CommandResult { stdout: page }
  })
}

test "10 seconds are a rest between half microseconds on either side of zero" with scenarios {
  first = twin_page(ten_second_title, 12, ten_second_bars("snare   x"))
  title = "1 hit in 1 bar of 4/4, to a click of 120 beats a minute"
  second = twin_page(title, 2, lone_hit_bar(1, "kick    x"))
  with_tool(() => {
    input = "-4.9999995 kick\n5.0000005 snare\n15.0000015 kick\n"
    expect run_command("--click 120", input: input)
      == CommandResult { stdout: joined_takes([first, second]) }
  })
}

// The silence before a hit, in microseconds.
type Silence = short(ShortSilence) | rest(RestSilence) | between_takes(BreakSilence)
type ShortSilence = Int where 0 <= it <= 700_000
type RestSilence = Int where 700_000 < it <= 10_000_000
type BreakSilence = Int where 10_000_000 < it <= 60_000_000
type Session = List<(Silence, Pad)> where it.size <= 16

fn Silence.micros(self) -> Int {
  match self {
    :short(micros) => micros
    :rest(micros) => micros
    :between_takes(micros) => micros
  }
}

// Leaves out the options that can't go with the others.
fn beat_options(tempo: Tempo?, click: ClickTempo?, downbeat: Int?, pickup: Pickup) -> Text {
  match (click, downbeat, tempo) {
    (some(bpm), some(micros), _) => "--click {bpm} --downbeat {ClockTime { micros }}"
    (some(bpm), none, _) => "--click {bpm} --pickup {pickup}"
    (none, _, some(bpm)) => "--bpm {bpm} --pickup {pickup}"
    (none, _, none) => "--pickup {pickup}"
  }
}

test "each take gets the page that it would get alone, whatever is played in the others" (
  session: Session,
  meter: SmallMeter,
  tempo: Tempo?,
  weight: SmallWeight,
  pickup: SmallPickup,
  click: ClickTempo?,
  downbeat: i32?,
  has_dots: Bool,
) with scenarios {
  // Each take is also recorded by itself, on a clock that starts with it.
  var whole = line(0, "kick"), alone: List<Text> = [line(0, "kick")], now = 0
  var starts: List<Int> = [0]
  for (silence, pad) in session {
    now += silence.micros()
    if silence is :between_takes(_) {
      starts.push(now)
      alone.push("")
    }

    whole.add(line(now, pad.name))
    alone[alone.size - 1].add(line(now - starts[starts.size - 1], pad.name))
  }

  options = "--meter {meter} --clutter {weight}{if has_dots { " --dots" } else { "" }}"
  with_tool(() => {
    var pages = List<Text>()
    for index, input in alone {
      beat_one = downbeat.map(time => time - starts[index])
      page =
        run_command("{options} {beat_options(tempo, click, beat_one, pickup)}", input: input).stdout
      expect page.starts_with("{input.lines().size.with_noun("hit", "hits")} in ")
      pages.push(page)
    }

    beats = beat_options(tempo, click, downbeat.map(time => Int(time)), pickup)
    expect run_command("{options} {beats}", input: whole)
      == CommandResult { stdout: joined_takes(pages) }
  })
}

type ClockShift = Int where -9_000_000_000_000_000_000 <= it <= 9_000_000_000_000_000_000

test "moving the clock by whole microseconds, along with any --downbeat, changes no page" (
  session: Session,
  shift: ClockShift,
  tempo: Tempo?,
  click: ClickTempo?,
  downbeat: i32?,
) with scenarios {
  // Every other time ends in half a microsecond, and so does the downbeat.
  var hits: List<(Int, Pad)> = [(5, :kick)], now = 0
  for index, (silence, pad) in session {
    now += silence.micros()
    hits.push((10 * now + 5 * (index % 2), pad))
  }

  with_tool(() => {
    pages = [0, Int(shift), -now / 2].map(micros => {
      tenths = 10 * i128(micros)
      lines = hits.map(((time, pad)) => "{decimal.text(tenths + time, 7)} {pad.name}\n")
      var options = "--timing 0 {beat_options(tempo, click, none, 0)}"
      if click is not none and downbeat is some(time) {
        options.add(" --downbeat {decimal.text(tenths + 10 * Int(time) + 5, 7)}")
      }

      run_command(options, input: lines.join(""))
    })

    expect pages[0].exit_code == 0 and pages[1] == pages[0] and pages[2] == pages[0]
  })
}
