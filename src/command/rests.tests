// Where the beats fall after a long rest, with no click.
import server/scenarios { CommandResult, run_command }
import /src/main { with_tool }
import ./lines { line }
import ./pages { twin_page }

// A rock beat's hits on one of its eighth notes.
fn rock_lines(eighth: Int, micros: Int) -> Text {
  drum = if eighth % 4 == 0 { "kick" } else { "snare" }
  line(micros, "hat") + if eighth % 2 == 0 { line(micros, drum) } else { "" }
}

const rock_bar = """
  beat    1     2     3     4
  length  8  8  8  8  8  8  8  8
  hat     x  x  x  x  x  x  x  x
  kick    x  .  .  .  x  .  .  .
  snare   .  .  x  .  .  .  x  .
  """

test "after a rest of eight beats, a pickup is still on its \"and\"" with scenarios {
  bars = """
    bar 1, score 160.7
    {rock_bar}

    bar 2, score 162.6
    {rock_bar}

    bar 3, score 20.0
    beat    1
    length  1r

    bar 4, score 80.5
    beat    1   3   4
    length  2r  4r  8r  8
    hat     .   .   .   x

    bar 5, score 162.3
    {rock_bar}

    bar 6, score 162.8
    {rock_bar}
    """
  title = "49 hits in 6 bars of 4/4, at about 85 beats a minute"

  // It's played at 85, and recorded to the nearest millisecond.
  var input = ""
  for eighth in 0..48 {
    if eighth < 16 or eighth > 30 {
      input.add(rock_lines(eighth, (eighth * 30_000 + 42) / 85 * 1000))
    }
  }

  with_tool(() => {
    expect run_command(each("", "--bpm 85"), input: input)
      == CommandResult { stdout: twin_page(title, 74, bars, error_ms: 8.9) }
  })
}

test "after a rest of eight beats and a quarter, the next hit is on a beat" with scenarios {
  page = twin_page("24 hits in 4 bars of 4/4, at about 102 beats a minute", 36, """
    bar 1, score 160.0
    {rock_bar}

    bar 2, score 20.0
    beat    1
    length  1r

    bar 3, score 20.0
    beat    1
    length  1r

    bar 4, score 160.0
    {rock_bar}
    """)
  first = List.filled_by(8, eighth => rock_lines(eighth, eighth * 300_000))
  second = List.filled_by(8, eighth => rock_lines(eighth, 7_050_000 + eighth * 300_000))
  with_tool(() => {
    expect run_command("", input: (first + second).join("")) == CommandResult { stdout: page }
  })
}
