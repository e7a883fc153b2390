# drumscribe
drumscribe is a command for drummers who record the times of their hits, and want to see what they
played written down. It prints each recording as text notation, twice. The old version comes from a C
module that finds the beats and snaps each hit to a quarter of a beat, which mangles triplets. The new
version keeps those beats, and divides each bar into nested twos and threes, for the best trade between
timing error and clutter.

## An example
Building needs Stet and a C compiler. From this folder, these commands build the program, and give it a
triplet on the snare that ends with the snare and the kick together:

    stet build
    tmp/main --meter 2 <<EOF
    0 snare
    0.2 snare
    0.4 snare
    0.6 snare
    0.6 kick
    EOF

It prints this page:

    5 hits in 1 bar of 2/4, at about 100 beats a minute

    == old: snapped to quarters of a beat ==

    bar 1, score 200.0
    beat    1                2
    length  16  16  16r  16  4
    kick    .   .   .    .   x
    snare   x   x   .    x   x

    == new: divided into twos and threes ==

    bar 1, score 90.0
    beat      1         2
    length  3[8  8  8]  4
    kick      .  .  .   x
    snare     x  x  x   x

    == score: error in ms + 10 * clutter, and lower is better ==

         error  clutter  triplets  score
    old  100.0       10         0  200.0
    new    0.0        9         1   90.0

Each pad has a row, in which `x` is a hit. The old version forces the triplet onto sixteenths, and the
new one writes it as three eighths in a bracket, which scores better. "Reading it" explains the rest.

It's proved that each version holds every hit once and in order, that each bar adds up, and that a
triplet is only written where it improves the score. Finding the beats, reading the recording and
printing the page are only tested. The last three sections give the details.

## Running it
The program reads the file that you name, as in `tmp/main samples/fill.txt`, or else standard input. If
you move it, keep the folder tmp/main.foreign beside it.

Each line of a recording is a time in seconds and a one-word name for the pad. A word that begins
with `#` starts a comment, so `tom#2` is a pad, but `tom #2` is just `tom`.

| Option | Default | Meaning |
|-|-|-|
| `--meter BEATS` | 4 | A bar has this many quarter-note beats. |
| `--bpm TEMPO` | guessed | Each take starts near this tempo, which is then followed as it drifts. It has to be within 8%, or closer for some playing (see "Giving a tempo"). |
| `--click TEMPO` | none | You played to a metronome at this tempo, from 20 to 400, with at most two decimals. The beats are then the click's, and aren't found or followed. It can't be given with `--bpm`. |
| `--downbeat SECONDS` | placed by each take | The click played beat one at this time, on the recording's clock. It may be before, among or after the hits, and holds for every take. It needs `--click`, and can't be given with a `--pickup` above 0. |
| `--clutter MS` | 10 | This many milliseconds of error are as bad as a point of clutter. Raise it for plainer notation. |
| `--pickup HITS` | 0 | This many hits of each take come before beat one, from 0 to 1000. Hits at the same instant each count. They're written in whole bars, which are counted back at the tempo of the first beat, or of the click. A take with no more hits than this has no pickup. |
| `--timing MS` | none | Hits that are more than this many milliseconds early or late are marked, and a table of your timing is added. It may be from 0 to 1000, and works with or without a click. |
| `--dots` | off | A note and a rest of the next shorter value are written as one dotted note, so `8 16r 16` becomes `8. 16`. It takes no value, goes with any other option, and changes no hit, score or timing. |

It exits with 1 for a recording that it can't use, and 2 for a bad option or a failed read or write.

## Rests and breaks
A recording can't tell a rest from a break, or from a slip, so there are three limits:
- **A silence of more than 10 seconds,** on all pads together, starts a new **take**, even if you meant
  it as a rest. Each take gets the page that it would get alone, so its tempo starts afresh and its
  bars count from 1. If there are several, each has a heading such as `=== take 2 of 3 ===`.
- **Within a take, the hit after more than eight silent beats** is taken to be on a beat. So coming
  back in on an "and" then shifts all that follows by half a beat. The silence is counted to the nearest
  quarter of a beat, and from halfway to the longer, so a slightly long eight is still eight. A pickup's
  beats are only counted back, so a silence there doesn't move them. With `--click`, every rest is
  counted exactly.
- **Without a click, coming back early or late from a rest can spoil every later bar,** with no warning.
  If you play eighths at 100, rest for a bar and come back 80 ms early, the beats stay where they were.
  All of your later eighths are then written as triplets, however steady they are.

## Giving a tempo
Without `--bpm` or `--click`, the tempo is guessed, and the guess leans toward 100. So give `--bpm` if
you play slower than about 70 or faster than about 120, syncopate heavily or tap evenly on one pad.
**Even triplets on two pads, half notes and half-time grooves may need it between 70 and 120 too.**
Triplets at 80 that alternate between two pads are guessed to be eighths at 120, and half notes at 100
are guessed to be quarter notes at 50.

If a take's opening fits your `--bpm`, the take starts from it, even if you syncopate. Exact sixteenths
and eighth-note triplets always fit their true tempo. Otherwise it starts from the tempo that fits best,
of those that yours is within 8% of. That's a guess, and there's no warning when it's wrong, so give the
true tempo if you know it.

| For a take that opens with | `--bpm` has to be within about |
|-|-|
| a groove, a clave, or steady whole, half or quarter notes, eighths, eighth-note triplets or sixteenths | 8% |
| sextuplets, quarter-note triplets, a run of dotted eighths, or just a few whole notes | 3% |
| 32nds, loose or sparse syncopation, or hits that are two bars apart | 1%, and now and then exact |

**That table is for tight playing.** With about 10 ms of looseness and a `--bpm` that was 8% out, a
quarter or more of simulated takes of steady sixteenths got the wrong beats.

Some playing is exact at two tempos, and then yours wins. Whole notes at 80 are also a hit on every 17th
sixteenth at 85, so that's what `--bpm 85` writes.

## Playing to a click
Without `--downbeat`, each take places its own. It tries one on the first hit after the pickup, and
moves it by the median lateness of the hits that are then on beats, so they can outvote a slightly
sloppy one. Either way, bar 1 is the bar that holds the quarter of a beat nearest to the take's first
hit, so a slightly early downbeat adds no bar.
- **The hit that the downbeat is tried on must be within about an eighth of a beat of the click,** which
  is 75 ms at 100. Otherwise the whole take is measured from that hit, with no warning. Your good hits
  are written on the wrong notes, so steady eighths may become triplets or off-beat sixteenths, and
  `--timing` may mark them all early or late, and not the bad one. `--downbeat` avoids this.
- **Without `--downbeat`, a flam's grace note can place the downbeat.** If you play a flam on every
  click, with its grace note 30 ms ahead, `--timing 10` marks every main stroke late.
- **A 32nd-note pickup is written on the downbeat,** even with `--pickup` or `--downbeat`. Its nearest
  quarter of a beat is the downbeat, so no bar is added for it.
- **The tempo must be the click's exactly.** Nothing corrects it, so `--click 120` for a metronome at
  120.1 is half a beat out after five minutes.
- **Only `--downbeat` can show that you're ahead of the click throughout,** or behind it. Without it,
  the downbeat moves with your playing.

## Reading it
Here is the second bar of samples/fill.txt, in the old version and then the new:

    bar 2, score 512.1
    beat    1                2               3           4
    length  16  16  16r  16  16  16  16  16  8  16r  16  16r  16  8r
    kick    x   .   .    .   x   .   .   .   x  .    .   .    .   .
    snare   x   x   .    x   x   x   x   x   .  .    .   .    .   .
    tom     .   .   .    .   .   .   .   .   x  .    x   .    x   .

    bar 2, score 323.6
    beat      1         2                 3
    length  3[8  8  8]  16  16  16  16  3[4  4  4]
    kick      x  .  .   x   .   .   .     x  .  .
    snare     x  x  x   x   x   x   x     .  .  .
    tom       .  .  .   .   .   .   .     x  x  x

`4` is a quarter note, `8` an eighth, and `8r` an eighth rest. Notes inside `3[ ]` are a triplet, and
last two thirds as long. `x` is a hit, and `x2` is two hits of one pad on one note, as in a flam.

A **score** is the error plus `--clutter` times the clutter, and lower is better. The **error** adds up
how many milliseconds each hit is from where it's written. The **clutter** adds up these points:

| For each | Points |
|-|-|
| note or rest | 2 |
| one that's as short as a 32nd note, and again if it's as short as a 32nd in a triplet | 1 |
| one that's in a triplet inside a triplet | 1 |
| one that's in a triplet longer than a beat | 1 |
| triplet | 1 |
| extra hit of one pad on one note | 3 |

## Dots
A dot after a note's number makes it half as long again, so `8.` lasts as long as `8 16r`. In a pad's
row, `.` still means no hit. With `--dots`, in both versions, a note that's followed at once by a rest
of the next shorter value takes in that rest, whose column goes, along with any beat number above it.

| Without | With `--dots` | Why |
|-|-|-|
| `2 4r 4` | `2. 4` | |
| `8 16r 16` | `8. 16` | |
| `3[8 8 16r 16]` | `3[8 8. 16]` | |
| `4 8r 16r 16` | `4. 16r 16` | A note gets one dot at most. |
| `8r 16r 16` | the same | Rests aren't dotted. |
| `8r 8 16r 16 8`, from a beat | the same | A rest on a beat is only taken in by a note that starts on a beat too. |
| `8 3[16r 16 16]` | the same | A dot never reaches across a triplet's bracket, or a bar line. |

It's only a shorter spelling. The same divisions are chosen, and a dotted note has the clutter of the
note and the rest that it stands for.

## Timing
A hit's **lateness** is its time minus its note's time in the new version. With `--timing MS`, a hit
there that's more than MS early is `x-`, and one that's more than MS late is `x+`. Hits that share a
cell each add their sign, in time order, as in `x2-+`.

Each take's page then ends with a table:

              hits  early  late  average  error  worst  bar
    hat          5      1     0    -14.6   73.0  -21.0    1
    kick         3      1     1     -6.3   61.0  -30.0    2
    snare        5      2     1     -4.4   72.7  -25.0    1
    all pads    13      4     2     -8.8  206.7  -30.0    2

`early` and `late` count the signs. `average` is the hits' mean lateness in milliseconds, and `error`
adds up their distances. `worst` is the lateness of the furthest hit, or the first played of a tie,
and `bar` is where that's written.

**A hit that's loose enough to be written on another note is judged against that note.** So a very
late eighth may show as an early sixteenth, or as one that's on time.

**An exact 32nd can be marked too, if it scores better on the beat.** At 100, a lone 32nd just before
a beat is written on that beat, and marked 75 ms early. A lower `--clutter`, such as 5, writes it as you
played it.

## What's proved
The proofs are about each take's page as it's worked out, before it's turned into text. They hold
whatever the C module answers. They leave three things to tests:
- **It isn't proved that the beats are the ones you meant,** unless you give both `--click` and
  `--downbeat`. A page can keep every rule below, and still have the wrong tempo or bar lines.
- **Reading isn't proved** to accept a good recording, or to give each hit the time on its own line.
- **Printing isn't proved** to show the notes and figures that were worked out.

These rules are proved of hits and takes:
- Each pad has one hit for each line of the recording that names it.
- Every hit is in exactly one take. A take ends at every silence of over 10 seconds, and at no shorter
  one. Each take has one page, in time order, which holds only its own hits.
- Both versions hold every hit of the take exactly once, pickup or not, in the order of their times.

These are proved of beats and bars:
- Without a click, a bar line falls exactly on the first hit after the pickup, or on the take's first
  hit if there's no pickup. The take's first hit falls in bar 1, so no bar is added that isn't needed.
- With a click, the beats keep its tempo to the nearest microsecond, and never drift. They're counted
  from `--downbeat`, if you give it. Bar 1 is the bar that holds the quarter of a beat nearest to the
  take's first hit.
- Both versions have the same number of bars, in the meter that you asked for. Each note lasts as long
  as it's written, and each bar's notes add up to exactly one bar.
- Each note starts where the one before it ends, and is in just the triplets that its brackets show.
  Each triplet takes the time of one plain note, and ends in its own bar.

These are proved of scores:
- A version's score is the measure under "Reading it", given the time at which each note falls.
- No way of dividing the bars scores better than the new version, and any with fewer triplets scores
  worse. Those ways start from the fewest whole, half and quarter notes that fill a bar. They divide any
  note into two or three equal parts, none shorter than a 64th, and put each hit on its nearest note.
- The new version never scores worse than the old, under the `--clutter` that you gave. This rests on
  the check of the C module's snapping, below.
- Once the beats are known, writing either version can't go on forever.

These scores include a spare bar at the end, for an early downbeat. The printed page leaves that bar
and its score out, unless either version has a hit in it.

Timing and dots are added during printing, so only their own steps are proved:
- The printer is asked for timing just when you give `--timing`, and only for the new version. It's
  asked for dots just when you give `--dots`.
- Working out a version's timing counts every hit once for its pad, and once for all pads. The error
  for all pads is that version's error.
- Adding dots to a bar moves no hit and dots no rest. Spelling each dot out as a rest gives back the
  same lengths, brackets and hits, so the bar and its triplets still add up. Unless dots are asked for,
  this step leaves the bar as it is.

## What's checked on every run
Nothing is proved of the C module in legacy/, which runs in a sandbox. A run is refused unless any
beats that it found rise and cover each take from beat one on, and it snapped every hit, in order, to
the nearest quarter of a beat.

## What's only tested
These hold in the tests, but aren't proved:
- Good options, files, line endings and times are accepted, and bad ones are refused. Each time is
  rounded to its nearest microsecond, so moving the clock by whole microseconds changes no page.
- The printed page is right. A test reads whole pages back, on steady, uneven and found beats and to a
  click. From the text, it checks the lengths, brackets, beat row, rest marks and hits, and works out
  every printed score.
- The timing's signs, its other figures and its printed table are right, and asking for it changes no
  note and no score. The same test works them out from the page without timing.
- The right notes get a dot, and `--dots` changes no sign, no score and no figure in the timing table.
  The same test works out the page with dots from the page without.
- A take gets its heading, and the page that it would get alone, whatever is played in the others.
- A page with no click uses the beats that the C module finds without the pickup, and counts back by the
  first.
- A take places its own downbeat as "Playing to a click" says, and `--downbeat` is on the same clock as
  the lines. Picking the median is proved, but not which hits' latenesses it's picked from.
- A beat's parts are evenly spaced in time, and each hit is printed on its nearest note.
- The old version puts each hit where the C module did. The page leaves out only silent bars at the end,
  and their scores.
- The C module finds the beats of the playing that was tried, starts from the right tempo and counts a
  long silence as described above. Its real answers pass the checks.
- The program doesn't panic, and copes with a recording of 24 hours.

`stet prove --thorough` checks the proofs, and `stet test --thorough --scripts` runs the tests.
