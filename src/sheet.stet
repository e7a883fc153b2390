// Prints notations as text, with a column for each note and a row for each pad.
import unicode
import ./dots
import ./notation { Bar, Notation, Note }
import ./performance { Performance }
import ./score { Weight }
import ./span { Meter, beat_ticks }
import ./timing { Tolerance }

// One take, and the two ways that it's written.
pub data Page { heard: Performance, snapped: Notation, searched: Notation }

// How every page is to be printed.
pub data Settings {
  weight: Weight,
  tolerance: Tolerance? = none,  // if the timing is to be shown
  has_dots: Bool = false,
}

table Version | label: Str | method: Str {
  snapped     | "old"      | "snapped to quarters of a beat"
  searched    | "new"      | "divided into twos and threes"
}

fn Page.written(self, version: Version) -> read Notation {
  match version {
    :snapped => @snapped
    :searched => @searched
  }
}

// Returns each page in turn, under a heading if there are several.
pub fn text(pages: [Page], settings: Settings) -> Text {
  var out = ""
  for index, page in pages {
    if index > 0 { out.add("\n") }
    if pages.size > 1 { out.add("=== take {index + 1} of {pages.size} ===\n\n") }
    out.add(page_text(page, settings))
  }

  out
}

// Returns each version in turn, and then a table of their scores, and any timing.
fn page_text(page: Page, settings: Settings) -> Text {
  // Each version gets the given settings, except that only the new one is timed.
  claim before add_version(_, _, version, used) {
    used.weight == settings.weight
      and used.has_dots == settings.has_dots
      and used.tolerance == if version is :searched { settings.tolerance } else { none }
  }

  claim before timing.report(_, written, tolerance) {
    written == page.searched and settings.tolerance == tolerance
  }

  var out = "{summary(page.heard, shown_bar_count(page))}\n\n"
  add_version(edit out, page, :snapped, Settings { ..settings, tolerance: none })
  add_version(edit out, page, :searched, settings)
  out.add(score_table(page, settings))
  if settings.tolerance is some(tolerance) {
    out.add("\n{timing_table(timing.report(page.heard, page.searched, tolerance))}")
  }

  out
}

fn add_version(edit out: Text, page: Page, version: Version, settings: Settings) {
  out.add("== {version.label}: {version.method} ==\n\n")
  for index, bar in shown_bars(page, version) {
    combined = score.of_notes(page.heard, bar.notes).combined(settings.weight)
    out.add("bar {index + 1}, score {milliseconds(combined)}\n")
    out.add("{staff(page.heard, bar, settings)}\n")
  }
}

// The page ends with the last bar in which either version has a hit.
fn shown_bar_count(page: Page) -> Size {
  claim page.snapped.used_bar_count() <= result and page.searched.used_bar_count() <= result

  max(page.snapped.used_bar_count(), page.searched.used_bar_count())
}

fn shown_bars(page: Page, version: Version) -> [Bar] {
  page.written(version).bars[..shown_bar_count(page)]
}

fn summary(heard: Performance, bar_count: Size) -> Text {
  hits = heard.hits.size.with_noun("hit", "hits")
  bars = bar_count.with_noun("bar", "bars")
  "{hits} in {bars} of {heard.meter}/4, {pace(heard, bar_count)} beats a minute"
}

fn pace(heard: Performance, bar_count: Size) -> Text {
  if heard.click is some(click) { return "to a click of {click.tempo}" }

  minutes = F64(heard.time_at(bar_count * heard.bar_ticks()) - heard.time_at(0)) / 60_000_000.0
  tempo = F64(bar_count * heard.meter) / minutes
  "at about {tempo.to_fixed(0)}"
}

fn staff(heard: Performance, bar: Bar, settings: Settings) -> Text {
  columns = dots.spell(bar.notes, settings.has_dots)
  var rows: List<List<Text>> = [
    row("beat", columns, index => beat_number(columns[index].note, heard.meter)),
    ["length"] + columns.map(length),
  ]
  for (pad, cells) in pad_cells(heard, columns, settings) {
    rows.push(row(pad, columns, index => note_head(cells[index])))
  }

  unicode.format_table(rows, [])
}

// Each cell is indented past any brackets, to line up with its note's number.
fn row(label: Str, columns: [dots.Column], cell: fn(Int) -> Text) -> List<Text> {
  var cells: List<Text> = [label]
  for index, column in columns {
    cells.push(" ".repeat(opening(column.note).size) + cell(index))
  }

  cells
}

// One pad's hits on one note, with the signs of those that are early or late.
data Cell { hit_count: Int = 0, signs: Text = "" }

// Returns each pad that's played in the bar, by name, with a cell for each column.
fn pad_cells(
  heard: Performance,
  columns: [dots.Column],
  settings: Settings,
) -> List<(Text, List<Cell>)> {
  var by_pad = Map<Text, List<Cell>>()
  for index, column in columns {
    note = column.note
    for hit in heard.hits[note.first..note.end] {
      edit cell = by_pad.get_or_insert_by(hit.pad, () => List.filled(columns.size, Cell {}))[index]
      cell.hit_count += 1
      if settings.tolerance is some(tolerance) {
        cell.signs.add(timing.judge(timing.lateness(heard, note, hit), tolerance).sign)
      }
    }
  }

  by_pad.map((pad, cells) => (pad, cells)).sorted_by(((pad, _)) => pad[..])
}

fn beat_number(note: Note, meter: Meter) -> Text {
  if note.span.start % beat_ticks != 0 { return "" }
  "{note.span.start / beat_ticks % meter + 1}"
}

fn opening(note: Note) -> Text { "3[".repeat(note.span.opens) }

fn length(column: dots.Column) -> Text {
  note = column.note
  dot = if column.is_dotted { "." } else { "" }
  rest_mark = if note.is_rest() { "r" } else { "" }
  "{opening(note)}{note.span.value}{dot}{rest_mark}{"]".repeat(note.span.closes)}"
}

fn note_head(cell: Cell) -> Text {
  match cell.hit_count {
    0 => "."
    1 => "x{cell.signs}"
    else => "x{cell.hit_count}{cell.signs}"
  }
}

fn score_table(page: Page, settings: Settings) -> Text {
  var rows: List<List<Text>> = [["", "error", "clutter", "triplets", "score"]]
  for version in Version.all {
    total = score.of(page.heard, shown_bars(page, version))
    rows.push([
      version.label,
      milliseconds(total.error),
      "{total.clutter}",
      "{total.triplets}",
      milliseconds(total.combined(settings.weight)),
    ])
  }

  "== score: error in ms + {settings.weight} * clutter, and lower is better ==\n\n"
    + unicode.format_table(rows, [:left, :right, :right, :right, :right])
}

fn timing_table(report: timing.Report) -> Text {
  var rows: List<List<Text>> = [["", "hits", "early", "late", "average", "error", "worst", "bar"]]
  rows.append(report.by_pad.map((pad, totals) => timing_row(pad, totals)).sorted())
  rows.push(timing_row("all pads", report.all_pads))

  "== timing in ms: - is early and + is late ==\n\n"
    + unicode.format_table(rows, [:left, :right, :right, :right, :right, :right, :right, :right])
}

fn timing_row(label: Str, totals: timing.Row) -> List<Text> {
  // Cutting this toward zero never takes it across half of a printed tenth.
  average = totals.total_lateness / totals.hit_count
  [
    label,
    "{totals.hit_count}",
    "{totals.early_count}",
    "{totals.late_count}",
    signed_milliseconds(average),
    milliseconds(totals.error),
    signed_milliseconds(totals.worst.lateness),
    "{totals.worst.bar + 1}",
  ]
}

fn signed_milliseconds(micros: Int) -> Text {
  digits = milliseconds(micros.abs())
  if digits == "0.0" { digits } else if micros < 0 { "-{digits}" } else { "+{digits}" }
}

fn milliseconds(micros: Int) -> Text {
  tenths = (micros + 50) / 100
  "{tenths / 10}.{tenths % 10}"
}
