// drumscribe [--meter BEATS] [--bpm TEMPO | --click TEMPO [--downbeat SECONDS]] [--clutter MS]
//   [--pickup HITS] [--timing MS] [--dots] [FILE]
import cli
import io
import system
import ./click { ClickTempo }
import ./fixed_grid
import ./notation { Notation }
import ./old_module { Tempo }
import ./performance { Performance, Pickup }
import ./recording { ClockTime }
import ./score { Weight, total_cost }
import ./search
import ./sheet { Page, Settings }
import ./span { Meter }
import ./takes { Take }
import ./timing { Tolerance }

// Writes drum hits as notation. Each line of FILE or standard input is a hit, such as
// `1.250 snare`.
data Options {
  file: cli.FileOrDash?,
  meter: Meter = 4,       // the beats in a bar
  tempo: Tempo?,          // roughly the starting tempo, if the guess is wrong
  click: ClickTempo?,     // the exact tempo of the metronome that you played to
  downbeat: ClockTime?,   // a time in the recording when the click played beat one
  weight: Weight = 10,    // how much timing error is as bad as a point of clutter
  pickup: Pickup = 0,     // how many hits of each take come before beat one
  tolerance: Tolerance?,  // mark the hits that are more than this early or late
  has_dots: Bool,         // write dotted notes, so that `8 16r 16` becomes `8. 16`
}
  where click is none or tempo is none, "--click can't be given with --bpm",
    downbeat is none or click is not none, "--downbeat needs --click",
    downbeat is none or pickup == 0, "--downbeat can't be given with a --pickup above 0"

Options is cli.Cli {
  file as "FILE",
  meter as "--meter BEATS",
  tempo as "--bpm TEMPO",
  click as "--click TEMPO",
  downbeat as "--downbeat SECONDS",
  weight as "--clutter MS",
  pickup as "--pickup HITS",
  tolerance as "--timing MS",
  has_dots as "--dots"
}

fn read_input(file: cli.FileOrDash?) -> Text {
  path = file?.file()?.path()
  bytes = io.reader_or_stdin(path).read_all()
  bytes.into_text() else fail NotText {}
}

type NotText {}
type NoHits {}

fn run(options: Options) {
  // There's a page for each take of the hits that were read, under the options that were given.
  claim before sheet.text(pages, settings) {
    last recording.parse returned played
      and last takes.split returned all_takes
      and takes.are_takes_of(all_takes, played.hits)
      and pages.size == all_takes.size
      and settings.weight == options.weight
      and settings.tolerance == options.tolerance
      and settings.has_dots == options.has_dots
      and every index, page in pages {
        page.heard.hits == all_takes[index]
          and page.heard.meter == options.meter
          and has_right_beats(page.heard, played.start, options)
      }
  }

  claim before sheet.text(pages, settings) {
    every page in pages { is_well_written(page, settings.weight) }
  }

  claim before io.write_stdout(bytes) { last sheet.text returned text and bytes == text.bytes }
  claim if succeeds { io.write_stdout returned _ }

  recorded = recording.parse(read_input(options.file))
  if recorded.hits.is_empty() { fail NoHits {} }

  pages = takes.split(recorded.hits).map(played => write_page(played, recorded.start, options))
  settings = Settings {
    weight: options.weight,
    tolerance: options.tolerance,
    has_dots: options.has_dots,
  }

  io.write_stdout(sheet.text(pages, settings))
}

// It's given just one take's hits, so that no other take can change the page.
fn write_page(hits: Take, start: ClockTime, options: Options) -> Page {
  claim if succeeds {
    result.heard.hits == hits and result.heard.meter == options.meter
  }

  claim if succeeds { has_right_beats(result.heard, start, options) }
  claim if succeeds { is_well_written(result, options.weight) }

  downbeat = options.downbeat.map(time => i128(time.micros) - start.micros)
  heard = match options.click {
    some(tempo) => Performance.to_click(hits, options.meter, tempo, downbeat, options.pickup)
    none => Performance(hits, options.meter, options.tempo, options.pickup)
  }

  Page { heard, snapped: fixed_grid.write(heard), searched: search.write(heard, options.weight) }
}

// A Performance's own claims say that it keeps to its click.
spec fn has_right_beats(heard: Performance, start: ClockTime, options: Options) -> Bool {
  match heard.click {
    some(used) => options.click == used.tempo
      and if options.downbeat is some(given) { start.micros + used.downbeat == given.micros }
    none => options.click is none and heard.has_pickup(options.pickup)
  }
}

// Both of its versions have every hit and the same bars, and nothing beats the new one.
spec fn is_well_written(page: Page, weight: Weight) -> Bool {
  is_all_of(page.snapped, page.heard)
    and is_all_of(page.searched, page.heard)
    and search.is_best(page.heard, weight, page.searched)
    and total_cost(page.heard, weight, page.searched.all_notes()).combined
      <= total_cost(page.heard, weight, page.snapped.all_notes()).combined
}

spec fn is_all_of(written: Notation, heard: Performance) -> Bool {
  written.hit_count == heard.hits.size
    and written.bars.size == heard.bar_count
    and written.bar_ticks == heard.meter * span.beat_ticks
}

fn report(exit_code: u8, message: Str) -> u8 {
  io.report(exit_code, "drumscribe: {system.unquoted_line(message)}")
}

fn main() -> u8 {
  options = cli.read<Options>("drumscribe") catch e { return cli.report(e) }
  run(options) catch e {
    return match e {
      NotText(_) => report(1, "the recording isn't UTF-8 text")
      NoHits(_) => report(1, "the recording has no hits")
      recording.BadLine(line) => report(1, "line {line.number}: {line.problem.message}")
      performance.Problem(problem) => report(1, problem.message)
      io.Error(error) if error.reason is :closed => 141  // Stop quietly after `| head`.
      io.Error(error) => report(2, "{error}")
    }
  }

  0
}
