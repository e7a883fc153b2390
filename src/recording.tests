test "times count from the first hit, and comments and blank lines are skipped" {
  expect parse("# warm-up\n\n10.5 tom#1\r\n  10.75\ttom#2  # late\n").hits
    == [Hit { time: 0, pad: "tom#1" }, Hit { time: 250_000, pad: "tom#2" }]
  expect parse("# nothing yet\n").hits.is_empty()
}

test "the clock may start anywhere" {
  expect parse("1799382070.000001 a\n1799382070.5 a").hits.map(hit => hit.time) == [0, 499_999]
  expect parse("-0.25 a\n0.30000000000000004 a").hits.map(hit => hit.time) == [0, 550_000]
  expect parse("7 a\n-0.25 a").start.micros == -250_000
}

test "times are rounded to the nearest microsecond" {
  expect parse("0 a\n0.0000014 a\n0.0000016 a\n1.001 a").hits.map(hit => hit.time)
    == [0, 1, 2, 1_001_000]
}

test "a pad's name is kept exactly" {
  expect parse("0 Snare\n1 snare\n2 cajón").hits.map(hit => hit.pad) == ["Snare", "snare", "cajón"]
}

test "a bad line is refused, with its number" {
  expect parse("0 a\n\n{each("1", "snare", "1 floor tom")}") fails BadLine {
    number: 3,
    problem: :not_a_hit,
  }

  expect parse("{each("soon", "1,5", "NaN", "inf", "1e300")} a") fails BadLine {
    number: 1,
    problem: :bad_time,
  }

  expect parse("0 a\u{1b}[2J") fails BadLine { number: 1, problem: :bad_pad }
}

test "a recording may last 24 hours and no longer" {
  expect parse("0 a\n86400 a").hits.size == 2
  expect parse("86400.000001 a\n0 a") fails BadLine { number: 1, problem: :too_late }
  expect parse("-9e12 a\n9e12 a") fails BadLine { number: 2, problem: :too_late }
}

type Pad = kick | snare

test "every line gives one hit, in order of time, even a repeated line" (lines: List<(u8, Pad)>) {
  hits = parse(lines.map(((seconds, pad)) => "{seconds} {pad.name}").join("\n")).hits
  played = lines.sorted_by(line => line.0)
  expect hits == played.map(((seconds, pad)) => {
    Hit { time: Int(seconds - played[0].0) * 1_000_000, pad: pad.name }
  })
}

test "a comment doesn't swallow the hits after a lone carriage return" {
  expect parse("0 kick # take one\r0.6 snare\r1.2 kick\r") fails BadLine {
    number: 1,
    problem: :bad_line_end,
  }
}

// What an editor may show as the end of a line.
table Ending   | text: Str {
  lf           | "\n"
  cr_lf        | "\r\n"
  cr_cr_lf     | "\r\r\n"
  cr           | "\r"
  vertical_tab | "\u{b}"
  form_feed    | "\u{c}"
  next_line    | "\u{85}"
  line         | "\u{2028}"
  paragraph    | "\u{2029}"
}

test "however the lines end, every hit is read or the recording is refused" {
  lines = List.filled_by(2, _ => (each("0 kick", "0 kick # loud", "# a note"), each(Ending.all)))
  text = lines.map(((line, ending)) => "{line}{ending.text}").join("") + "1 snare"
  recorded = parse(text) catch _ {
    expect lines.any(((_, ending)) => not ending.text.ends_with("\n"))
    return
  }

  expect recorded.hits.size == text.count("kick") + 1
}
