// The command's main job, and --clutter. The tests of its other options, of takes and of refusals
// are in command/.
import server/scenarios { CommandResult, run_command }
import ./command/pages { twin_page }

const triplet = "0 snare\n0.2 snare\n0.4 snare\n0.6 snare\n0.6 kick\n"

pub fn with_tool(scene: fn()) {
  scenarios.run(main, autostart: false, files: [("triplet.txt", triplet)], scene)
}

pub const triplet_sheet = """
  5 hits in 1 bar of 2/4, at about 100 beats a minute

  == old: snapped to quarters of a beat ==

  bar 1, score 200.0
  beat    1                2
  length  16  16  16r  16  4
  kick    .   .   .    .   x
  snare   x   x   .    x   x

  == new: divided into twos and threes ==

  bar 1, score 90.0
  beat      1         2
  length  3[8  8  8]  4
  kick      .  .  .   x
  snare     x  x  x   x

  == score: error in ms + 10 * clutter, and lower is better ==

       error  clutter  triplets  score
  old  100.0       10         0  200.0
  new    0.0        9         1   90.0

  """

test "a recording is read from a file or from standard input" with scenarios {
  with_tool(() => {
    expect run_command("--meter 2 triplet.txt") == CommandResult { stdout: triplet_sheet }
    expect run_command("--meter 2", input: triplet).stdout == triplet_sheet
    expect run_command("--meter 2 -", input: "\u{feff}{triplet}").stdout == triplet_sheet
  })
}

test "a recording may have comments, tabs, exponents, repeats and lines out of order"
    with scenarios {
  page = twin_page("6 hits in 1 bar of 4/4, at about 100 beats a minute", 11, """
    bar 1, score 110.0
    beat    1  2  3   4
    length  4  4  4   4
    Snare   .  x  .   .
    kick    x  .  x2  .
    snare   .  x  .   .
    tom#2   .  .  .   x
    """)
  recorded = "# Tuesday, first try\r\n\r\n11.8 tom#2\r\n10 kick\r\n10.6\tsnare  # ghosted\r\n"
    + "10.6 Snare\r\n1.12e1 kick\r\n11.2 kick\r\n"
  with_tool(() => {
    scenarios.write_file("practice/tuesday.txt", recorded)
    expect run_command("--bpm 100 practice/tuesday.txt") == CommandResult { stdout: page }
  })
}

// The new version's bar and the table of scores, for a second hit that's 20 ms before a triplet's
// last note and 80 ms after an eighth.
fn swung_page(clutter: Int) -> Text {
  page = run_command("--meter 1 --bpm 100 --clutter {clutter}", input: "0 hat\n0.38 hat").stdout
  page.split_text("\n\n").list()[4..].join("\n\n")
}

test "--clutter decides whether a triplet is worth writing, and prices the scores" with scenarios {
  with_tool(() => {
    expect swung_page(19) == """
      bar 1, score 153.0
      beat      1
      length  3[8  8r  8]
      hat       x  .   x

      == score: error in ms + 19 * clutter, and lower is better ==

           error  clutter  triplets  score
      old   70.0        6         0  184.0
      new   20.0        7         1  153.0

      """

    // The triplet would only tie.
    expect swung_page(20) == """
      bar 1, score 160.0
      beat    1
      length  8  8
      hat     x  x

      == score: error in ms + 20 * clutter, and lower is better ==

           error  clutter  triplets  score
      old   70.0        6         0  190.0
      new   80.0        4         0  160.0

      """
  })
}

test "--clutter may be anything from 0 to 10,000" with scenarios {
  with_tool(() => {
    expect swung_page(0).starts_with("bar 1, score 5.0\n")  // a 32nd note at 375 ms

    // The hit is moved to the next beat.
    expect swung_page(10_000).ends_with("new  220.0        4         0  40220.0\n")
    expect run_command("--clutter 10001 triplet.txt").exit_code == 2
  })
}

test "a closing crash that's a little early is written on the downbeat" with scenarios {
  with_tool(() => {
    // The crash is due at 1.5 seconds.
    ending = "0 snare\n0.375 snare\n0.75 snare\n1.125 snare\n1.45 crash"
    page = run_command("--bpm 160", input: ending).stdout
    expect page.cut_text("twos and threes ==\n\n").1 == """
      bar 1, score 80.0
      beat    1  2  3  4
      length  4  4  4  4
      snare   x  x  x  x

      bar 2, score 70.0
      beat    1
      length  1
      crash   x

      == score: error in ms + 10 * clutter, and lower is better ==

           error  clutter  triplets  score
      old   43.8       14         0  183.8
      new   50.0       10         0  150.0

      """
  })
}

test "a triplet may span two beats, or sit inside another" with scenarios {
  page = """
    9 hits in 1 bar of 4/4, to a click of 60 beats a minute

    == old: snapped to quarters of a beat ==

    bar 1, score 722.2
    beat    1           2            3                4
    length  8  16r  16  16r  16  8r  16  16  16r  16  4
    kick    .  .    .   .    .   .   .   .   .    .   x
    snare   .  .    .   .    .   .   x   x   .    x2  x
    tom     x  .    x   .    x   .   .   .   .    .   .

    == new: divided into twos and threes ==

    bar 1, score 300.0
    beat      1           3                     4
    length  3[4  4  4]  3[8  8  3[16  16  16]]  4
    kick      .  .  .     .  .    .   .   .     x
    snare     .  .  .     x  x    x   x   x     .
    tom       x  x  x     .  .    .   .   .     .

    == score: error in ms + 10 * clutter, and lower is better ==

         error  clutter  triplets  score
    old  472.2       25         0  722.2
    new    0.0       30         3  300.0

    """

  with_tool(() => {
    input = "0 tom\n0.666667 tom\n1.333333 tom\n2 snare\n2.333333 snare\n"
      + "2.666667 snare\n2.777778 snare\n2.888889 snare\n3 kick\n"
    expect run_command("--click 60 --downbeat 0", input: input) == CommandResult { stdout: page }
  })
}
