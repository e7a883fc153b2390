// The tempo that a take starts from, when --bpm is given.
import server/scenarios { CommandResult, run_command }
import /src/main { with_tool }
import ./lines { line }
import ./pages { twin_page }

// Numbers so many copies of one bar, which has no error.
fn repeated_bars(count: Size, clutter: Int, bar: Str) -> Text {
  List.filled_by(count, at => "bar {at + 1}, score {10 * clutter}.0\n{bar}").join("\n\n")
}

// Plays these sixteenths of each bar, at 100 beats a minute.
fn four_bars(sixteenths: [Int], pad: Str) -> Text {
  var input = ""
  for bar in 0..4 {
    for sixteenth in sixteenths { input.add(line((16 * bar + sixteenth) * 150_000, pad)) }
  }

  input
}

test "a given tempo replaces the guess" with scenarios {
  with_tool(() => {
    expect run_command("--bpm 150 triplet.txt").stdout.lines()[0]
      == "5 hits in 1 bar of 4/4, at about 150 beats a minute"
  })
}

test "half notes are written at their own tempo, when --bpm is 7% too fast" with scenarios {
  bars = repeated_bars(8, 4, """
    beat    1  3
    length  2  2
    kick    x  .
    snare   .  x
    """)
  page = twin_page("16 hits in 8 bars of 4/4, at about 100 beats a minute", 32, bars)
  lines = List.filled_by(16, at => line(at * 1_200_000, if at % 2 == 0 { "kick" } else { "snare" }))
  with_tool(() => {
    expect run_command("--bpm 107", input: lines.join("")) == CommandResult { stdout: page }
  })
}

test "a clave is written at its own tempo, when --bpm is 6% too slow" with scenarios {
  bars = repeated_bars(4, 16, """
    beat    1           2      3      4
    length  8  16r  16  8r  8  8r  8  4
    clave   x  .    x   .   x  .   x  x
    """)
  page = twin_page("20 hits in 4 bars of 4/4, at about 100 beats a minute", 64, bars)
  with_tool(() => {
    expect run_command("--bpm 94", input: four_bars([0, 3, 6, 10, 12], "clave"))
      == CommandResult { stdout: page }
  })
}

test "syncopation that fits --bpm is written as syncopation" with scenarios {
  bars = repeated_bars(4, 16, """
    beat    1     2      3      4
    length  8  8  8r  8  8r  8  8r  8
    snare   x  x  .   x  .   x  .   x
    """)
  page = twin_page("20 hits in 4 bars of 4/4, at about 100 beats a minute", 64, bars)
  with_tool(() => {
    expect run_command("--bpm 100", input: four_bars([0, 2, 6, 10, 14], "snare"))
      == CommandResult { stdout: page }
  })
}
