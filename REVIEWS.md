# Reviews

## 2027-01-09, of b9e4656
I found two bugs. Neither loses a hit.

### What I tried
- 5,000 random recordings under mixed options, read back against a model written from README.md and
  NOTES.md. It checked takes, pickups, clicks, lengths, beat rows, hits, dots, signs, scores and timing
  tables, and found no difference. It took found beats from the C module, so didn't judge those.
- The found beats: 17 patterns at 70 to 120 beats a minute, with the tempo guessed, exact, and 4% and 8%
  out. Slow changes of tempo, as far as 15.5 and 495, were followed.
- Odd times, pads, options and line endings, a byte order mark, the edges of 10 seconds and 24 hours, a
  recording given twice or cut short, a link, a folder, a full disk, and the program's own output.
- A day of 1,382,400 hits took 10 s and 393 MB, or 61 s and 1 GB with `--meter 32 --clutter 0 --click
  400`. 200,000 hits at one instant, and 20,000 pads, each took under a second.

### Bugs
**1. A `--bpm` that's within 8% can garble steady playing, with no warning.** This is exact half notes
at 100:

    awk 'BEGIN { for (i = 0; i < 16; i++) printf "%.1f %s\n", 1.2 * i, i % 2 ? "snare" : "kick" }' |
      tmp/main --bpm 107

- Right: eight bars of `2 2` at about 100, as `--bpm 100` gives. README.md asks for the tempo only "to
  within about 8%".
- It printed nine bars "at about 107", and the new version's bar 2 is `16r 16 8r 4r 8r 8 4r`.
- Over 16 bars at 100, half notes also go wrong from `--bpm` 95 down and 106 up, and whole notes from 96
  down and 103 up. So does busy playing with a kick on every beat: sextuplets at 93 and 108, and 32nds
  at 94 and 106. Quarter notes were right from 92 to 108.

**2. A silence of exactly 10 seconds can start a new take.** It's rare, and needs times that end in half
a microsecond, as these from a 48 kHz recorder do:

    printf '0.0625625 kick\n10.0625625 kick\n' | tmp/main

- Right: one take, since only a silence of more than 10 seconds starts another. Whether a half is
  rounded up, down or to even, these times stay exactly 10 seconds apart.
- It printed two takes, of one hit each.

### For the owner to decide
Each of these follows a written rule, or is a guess, but could mislead a drummer.
- **Should exact 32nds to a click be written a 32nd late?** Eight snare hits at 0, 0.125, … 0.875, with
  `--click 60`, give `32r 32 32 …`, with an error of 0. The last 32nd of a beat counts as an early hit on
  the next beat, and the lower median moves the downbeat by that much. Four exact bars did the same at
  60, 80 and 100. With a few milliseconds of looseness, 4 of 240 did. `--downbeat 0` avoids it.
- **Should a flam's grace note place the downbeat?** Play a flam on every click, with the grace note 30 ms
  ahead. By the same rule, `--click 100 --timing 10` calls every main stroke 30 ms late.
- **Should a 32nd-note pickup get its own note with a click?** `0.875 snare`, `1 kick` and `2 snare`,
  with `--click 60 --pickup 1`, put the pickup on the downbeat with the kick, 125 ms from where it was
  played. No bar is added for it, since its nearest quarter of a beat is the downbeat.
- **Should README.md advise `--bpm` more widely?** These are within its 70 to 120, unsyncopated and on
  several pads. Triplets at 80 that alternate between two pads are written as eighths at 120. Half notes
  on kick and snare are guessed at half speed from 95 up, and so is a half-time groove at 120.

## 2027-01-09, a second look, of b076710
I found one more bug. It loses no hit. The code is as it was above, so those two are still open.

### What I tried
- Whether the page is what the drummer meant, which the model above didn't judge. I played 15 grooves and
  28 pieces with count-ins, stops, rests, fills and rolls, at 70 to 120, exactly and 5 to 12 ms loose, with
  the tempo guessed, given and clicked. Rock, shuffle, blues and jazz grooves, count-ins, stops and fills
  up to sextuplets kept their beats. Loose 32nds, from 100 up, and long rolls sometimes lost them.
  The guess was wrong for quarter-note triplets at 70 and from 110 up, for some bars with a lone 32nd, and
  now and then for a single loose bar at 120.
- All 4,095 bars of eighth-note triplets, and 13,107 bars of sixteenths, played exactly to a click at 80,
  100, 120 and 160. Every hit was written where it was played.
- 1,500 random recordings gave the same pages with their lines shuffled and their clock moved, as far as
  Unix time, and each take gave the page that it gives alone.
- The C module on 30,000 random takes, under the address and undefined-behaviour sanitizers.
- Wide, accented and invisible characters in pads' names, joined files, odd file names, closed streams, a
  slow reader, running it through a link, pausing it, and killing its C module, which printed no page.
- Ten minutes of 1,000 hits a second took 1 s, and 2,700 takes of 200 hits took 5 s.

### Bugs
**3. A rest of just eight beats can shift the rest of the take by half a beat, with no warning.** This is
two bars of a rock beat at 85, two bars' rest that end with an eighth-note pickup, and two more bars:

    awk 'BEGIN { for (i = 0; i < 48; i++) if (i < 16 || i > 30) {
      printf "%.3f hat\n", i * 30 / 85
      if (i % 2 == 0) printf "%.3f %s\n", i * 30 / 85, i % 4 ? "snare" : "kick" } }' | tmp/main

- Right: six bars, with `2r 4r 8r 8` in bar 4 and the kick on beats 1 and 3 throughout, as `--click 85`
  gives. README.md moves a hit onto a beat only after "more than eight silent beats". This silence runs
  from 5.294 to 10.941, which is just under eight.
- It printed seven bars "at about 87". Bar 4 is `1r`, and every later kick and snare is on an "and".
  `--bpm 85` does the same.
- 12 of the 51 whole tempos from 70 to 120 go wrong in this way, ten of them with a silence that's under a
  millisecond over eight beats. With 5 ms of looseness, 80 of 200 did. At 100, where the silence is exactly
  eight beats, the guess and `--bpm 100` are right, and `--bpm 101` is wrong.

### For the owner to decide
- **Should one sloppy first hit spoil a take that's played to a click?** README.md and the ticket say that
  it doesn't, but the ticket's steps only forgive an eighth of a beat, which is 75 ms at 100 and 47 at 160.
  Play 64 exact eighths at 100, with just the first one 80 ms early. `--click 100 --timing 10` writes all
  eight bars as triplets, such as `3[16r 16 8r 8]`, and marks the 63 good hits early, and not the bad one.
  At 70 ms, it's right.
- **Should found beats recover from a rushed rest, or README.md warn that they may not?** Play ten bars of
  eighths at 100, rest for a bar, and come back 80 ms early, but steady. All of the next 39 bars are written
  as triplets, such as `3[8r 8 16r 16]`. The click's ticket knows that beats can slip, but README.md doesn't
  say so.
- **Should `--timing` mark a hit that was played exactly?** `0 kick`, `0.525 snare` and `0.6 kick`, with
  `--click 100 --downbeat 0 --timing 10`, call the snare's exact 32nd 75 ms early, since it scores better on
  the beat. README.md warns only of loose hits. `--clutter 5` writes it as played.
