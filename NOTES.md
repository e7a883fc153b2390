# Notes

## Open questions
None.

## Rules that must always hold
1. Every hit that I played is in exactly one take, and is written exactly once in both of its
   versions, pickup or not.
2. My hits on one pad are written in the order that I played them.
3. The written lengths in each bar, even a pickup's, add up to exactly one bar.
4. I only see a triplet where it improves the combined score, among the pages that put each hit on
   its nearest note. A tie goes to fewer triplets.
5. Both versions use the same beats and the same measure, and the new one never scores worse.
6. What I play in one take never changes another take's page.
7. With a click, the beats never drift from it, however long or loosely I play.
8. The timing counts every hit once, and its total error is the new version's. Asking for it changes
   no note and no score.
9. Dots are only a shorter spelling. Asking for them moves no hit, and changes no score and no figure
   in the timing table. If I don't ask, there are none.
10. If I play exact sixteenths or eighth-note triplets, with no silence of eight beats or more, and
    `--bpm` is my true tempo, the take starts from that tempo, however I syncopate.
11. Moving my recording's clock by whole microseconds, along with any `--downbeat`, changes no page.

## Other rules
- Lines may come in any order. Times may start anywhere within about 290,000 years of zero, and may have
  a sign, an exponent and any number of digits. Each is rounded from its exact written value to the
  nearest microsecond before silences are measured. Halfway goes to the later, even below zero.
- Lines end with LF or CR LF. A line with another kind of line break inside it is a bad line.
- A repeated line is a second hit. Pads' names are compared exactly, so `Snare` isn't `snare`.
- A recording with no hits, or with a bad line, is refused. A refusal prints no notation for any take.
- A recording may last 24 hours at most, including its breaks.
- Division starts from the fewest whole, half and quarter notes that fill the bar, longest first. So
  three beats are 2 + 1 and not a triplet, and a triplet never crosses those groups or a bar line.
- There are no ties, and no note is shorter than a 64th.
- A dot never reaches across a bar line or a triplet's bracket, since the bar or the triplet would no
  longer add up. It may reach across the groups that division starts from, so `2 4r` in 3/4 is `2.`.
- A hit always goes to the note that starts nearest to it, even in the next bar, and even if splitting
  a flam would score better. Halfway goes to the later.
- The C module in legacy/ is the old module, and there's no other. It snaps a hit to its nearest
  quarter of a beat, and from halfway to the later one. A run with any other rounding is refused.
- Pickup hits are counted in time order, and hits at the same instant each count.
- Without a click, the beats from the hit after the pickup on are those that the C module finds for the
  take without its pickup hits. Earlier beats are as long as the first that was found. The fewest whole
  bars of them are added that reach back to the take's first hit, which is none if that's at the same
  instant as beat one.
- Pickup hits are written and scored like any others, so they may land on the downbeat. The added bars
  are printed even if that leaves them silent, and count in the page's bars and tempo.
- Both versions have the same bars, up to the last in which either has a hit. The last hit is written
  as it would be if more followed, so starting a bar for it costs no more than leaving that bar silent.
- Without a click or `--bpm`, a take's tempo is guessed from its first 20 seconds of playing, leaving
  out its pickup and any silence of over 4.8 seconds. Guessed or given, if it changes slowly, it's
  followed between 15 and 500 beats a minute.
- The opening that `--bpm` is judged by is a take's first 16 hits after its pickup, counting those that
  are heard as one once. It fits if its hits are within a millisecond of sixteenths or eighth-note
  triplets, or if no other tempo is clearly better, so a take of two hits always fits. The best tempo
  is the one, to a quarter of a beat a minute, that puts the hits nearest to the plainest notes.
- In finding the beats, hits within 35 ms, such as a flam's, are heard as one at their average time. A
  silence's beats are counted between those times, at the tempo that's been followed so far.
- A click's tempo is written as digits, with at most two after a point. So `92.50` is accepted, but
  `92.500`, `92.`, `+92` and `1e2` aren't.
- A click's beat k, counted forward or back from a downbeat, is k × 60 / TEMPO seconds from it, rounded
  to a microsecond, halfway to the later. A beat's parts are rounded down, as a found beat's are.
- `--downbeat` may be any time that a hit could have, and is rounded in the same way. It doesn't
  count toward the 24 hours.
- Without it, a take tries a downbeat on its first hit after the pickup. Leaving out the pickup, it
  takes the hits whose nearest quarter of a beat is a beat, and moves the downbeat once by their median
  lateness. Of two middle values it uses the one nearer to zero, or the lower if they're equally near.
- With a click, bar 1 holds the quarter of a beat nearest to the take's first hit, even a pickup's. A
  hit before bar 1 goes on the page's first note.
- A hit's lateness is in whole microseconds. Signs and the worst hit are decided before it's rounded
  for printing, which is to a tenth of a millisecond, with halves away from zero.
- A bar shows only the pads that are played in it, sorted by name.
