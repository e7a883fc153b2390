# Notes

## Rules that must always hold
1. Every hit that I played is in exactly one take, and is written exactly once in both of its
   versions, pickup or not.
2. My hits on one pad are written in the order that I played them.
3. The written lengths in each bar, even a pickup's, add up to exactly one bar.
4. I only see a triplet where it improves the combined score, among the pages that put each hit on
   its nearest note. A tie goes to fewer triplets.
5. Both versions use the same beats and the same measure, and the new one never scores worse.
6. What I play in one take never changes another take's page.
7. With a click, the beats never drift from it, however long or loosely I play.
8. The timing counts every hit once, and its total error is the new version's. Asking for it changes
   no note and no score.
9. Dots are only a shorter spelling. Asking for them moves no hit, and changes no score and no figure
   in the timing table. If I don't ask, there are none.
10. If I play exact sixteenths or eighth-note triplets, with no silence of eight beats or more, and
    `--bpm` is my true tempo, the take starts from that tempo, however I syncopate.
11. Moving my recording's clock by whole microseconds, along with any `--downbeat`, changes no page.
    Each of those times is rounded from its exact written value to the nearest microsecond before
    anything is measured, and halfway goes to the later, even below zero.

## Other rules
Reading a recording:
- Lines may come in any order, and hits are counted in time order, as for `--pickup`. A repeated line is
  a second hit. Pads' names are compared exactly, so `Snare` isn't `snare`.
- A hit's time, or `--downbeat`, may be anywhere within about 290,000 years of zero, and may have a sign,
  an exponent and any number of digits. The hits may span 24 hours at most, including breaks, and
  `--downbeat` doesn't count toward that.
- Lines end with LF or CR LF. A line with another kind of line break inside it is a bad line.
- A recording with no hits, or with a bad line, is refused. A refusal prints no notation for any take.

Finding the beats:
- Without a click or `--bpm`, a take's tempo is guessed from its first 20 seconds of playing, leaving
  out its pickup and any silence of over 4.8 seconds. Guessed or given, if it changes slowly, it's
  followed between 15 and 500 beats a minute.
- The opening that `--bpm` is judged by is a take's first 16 hits after its pickup, counting those that
  are heard as one once. It fits if its hits are within a millisecond of sixteenths or eighth-note
  triplets, or if no other tempo is clearly better, so a take of two hits always fits. The best tempo
  is the one, to a quarter of a beat a minute, that puts the hits nearest to the plainest notes.
- Hits within 35 ms, such as a flam's, are heard as one at their average time. A silence's beats are
  counted between those times, at the tempo that's been followed so far.

Playing to a click:
- A click's tempo is written as digits, with at most two after a point. So `92.50` is accepted, but
  `92.500`, `92.`, `+92` and `1e2` aren't.
- A click's beat that's halfway between two microseconds is on the later, even before the downbeat.
- A take that places its own downbeat moves it only once. The hits that have a say are those after the
  pickup whose nearest quarter of a beat is a beat. Of two middle latenesses, the one nearer to zero is
  used, or the lower if they're equally near.
- A pickup's hit counts as the take's first in placing bar 1. A hit before bar 1 goes on the page's
  first note.

Writing the page:
- The notes that division starts from come longest first, so three beats are 2 + 1 and not a triplet.
  A triplet never crosses those groups, but a dot may, so `2 4r` in 3/4 is `2.`. There are no ties.
- A hit goes to its nearest note even if that's in the next bar, and even if splitting a flam would score
  better. Halfway goes to the later in both versions, and a run is refused if the C module rounds
  otherwise. The times of a beat's parts are rounded down to a microsecond.
- Pickup hits are written and scored like any others, so they may land on the downbeat. The added bars
  are printed even if that leaves them silent, and count in the page's bars and tempo. Without a click,
  none is added for a pickup that's at the same instant as beat one.
- A page ends with the last bar in which either version has a hit. The last hit is written as it would
  be if more followed, so starting a bar for it costs no more than leaving that bar silent.
- A bar shows only the pads that are played in it, sorted by name.
- A hit's lateness is in whole microseconds. Signs and the worst hit are decided before it's rounded
  for printing, which is to a tenth of a millisecond, with halves away from zero.
