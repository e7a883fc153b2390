# Notes

## Open questions
- **Where is the old C module?** None came with the spec, so legacy/ has one that was written from
  its description. The real one can replace it behind the two functions of legacy/beatgrid.h. Does it
  round as that header says? Rule 5 needs that, so a run is refused if a hit isn't snapped to its
  nearest quarter of a beat, or from halfway to the later one.
- **Where does a bar begin?** The spec doesn't say, so the first hit is beat one of bar one. A
  recording that starts with a pickup gets its bar lines in the wrong places, as does one with a tap
  to check the pads. If the pickup is off the beat, so is every hit after it. An option could say
  where the first hit falls.
- **May a hit be written on a note that isn't its nearest?** Today it never is. So a flam sometimes
  gets a triplet, where moving one stroke to the next plain note would score a little better. Snare
  hits at 0, 0.111, 0.191, 0.521, 0.539 and 0.75, with `--bpm 160 --meter 2`, score 235.3 with a
  triplet, and could score 229.6 without. Allowing that would write some flams as two notes.

## Rules that must always hold
1. Every hit that I played is in exactly one take, and is written exactly once in both of its versions.
2. My hits on one pad are written in the order that I played them.
3. The written lengths in each bar add up to exactly one bar.
4. I only see a triplet where it improves the combined score. A tie goes to fewer triplets.
5. Both versions use the same beats and the same measure, and the new one never scores worse.
6. What I play in one take never changes another take's page.

## Other rules
- Lines may come in any order. Times may start anywhere, and are rounded to a microsecond before
  silences are measured.
- Lines end with LF or CR LF. A line with another kind of line break inside it is a bad line.
- A repeated line is a second hit. Pads' names are compared exactly, so `Snare` isn't `snare`.
- A recording with no hits, or with a bad line, is refused. A refusal prints no notation for any take.
- A recording may last 24 hours at most, including its breaks.
- Division starts from the fewest whole, half and quarter notes that fill the bar, longest first. So
  three beats are 2 + 1 and not a triplet, and a triplet never crosses those groups or a bar line.
- There are no dots or ties, and no note is shorter than a 64th.
- A hit goes to the note that starts nearest to it, even in the next bar. Halfway goes to the later.
- Both versions have the same bars, up to the last in which either has a hit. The last hit is written
  as it would be if more followed, so starting a bar for it costs no more than leaving that bar silent.
- A take's tempo is guessed from its first 20 seconds of playing, leaving out silences of over 4.8 seconds.
- A tempo that changes slowly is followed between 15 and 500 beats a minute.
- A bar shows only the pads that are played in it, sorted by name.
