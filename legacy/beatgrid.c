#include "beatgrid.h"

#include <math.h>
#include <stdlib.h>

#define MINUTE 60e6
#define TOGETHER 35000 /* Hits this close are heard as one onset. */

#define SLOWEST_BPM 15 /* A tempo is followed anywhere in this range. */
#define FASTEST_BPM 500

#define SLOWEST_GUESS 50
#define FASTEST_GUESS 200
#define USUAL_BPM 100
#define TRIAL_LENGTH 20e6 /* The tempo is guessed from this much playing, */
#define PHRASE_GAP 4.8e6  /* leaving out silences longer than this: a bar of the slowest guess. */

#define OPENING 16    /* A given tempo is judged by this many onsets. */
#define LEEWAY 8      /* It may be out by this many percent of the true tempo, */
#define TEMPO_STEPS 4 /* which is looked for to a quarter of a beat a minute. */
#define EXACT 1000    /* A hit is exact if it's this close, as times may be in milliseconds. */
#define STRAY 40000   /* No onset adds more than this to a tempo's misfit, */
#define AFRESH 10000  /* and one that ends a long pause adds this. */
#define SLACK 0.6     /* This much of loose playing's error may be luck, and not the tempo. */

#define REACH 0.12       /* An onset is on the beat if it's within this part of a period. */
#define PHASE_PULL 0.5   /* How far a beat moves toward its onset, */
#define PERIOD_PULL 0.15 /* and how far the period follows. */
#define LONG_PAUSE 8     /* After more silent beats than this, the player is starting afresh. */

typedef struct { double time, strength; } Onset;

/* Taps along with the onsets, one beat at a time. */
typedef struct {
  const Onset *onsets;
  size_t count;
  size_t next; /* The first onset that a later beat could reach. It's never 0. */
  double beat, period;
} Tracker;

static size_t gather_onsets(const int64_t *hits, size_t hit_count, Onset *onsets) {
  size_t count = 0;
  for (size_t first = 0, end = 0; first < hit_count; first = end) {
    double total = 0;
    while (end < hit_count && hits[end] - hits[first] < TOGETHER) total += hits[end++];
    onsets[count++] = (Onset){total / (end - first), end - first};
  }
  return count;
}

static Tracker start_tracker(const Onset *onsets, size_t count, double bpm) {
  return (Tracker){onsets, count, 1, onsets[0].time, MINUTE / bpm};
}

/* Returns the onset nearest to `time`, or NULL if there's none within `reach`. */
static const Onset *nearest_onset(const Tracker *tracker, double time, double reach) {
  const Onset *nearest = NULL;
  for (size_t i = tracker->next; i < tracker->count && tracker->onsets[i].time <= time + reach; i++) {
    double distance = fabs(tracker->onsets[i].time - time);
    if (distance <= reach) nearest = &tracker->onsets[i], reach = distance;
  }
  return nearest;
}

/* How strongly the playing marks the time that's `part` of a period after the current beat. */
static double support(const Tracker *tracker, double part) {
  double time = tracker->beat + part * tracker->period, reach = REACH * tracker->period;
  const Onset *onset = nearest_onset(tracker, time, reach);
  return onset ? onset->strength * (1 - 0.5 * fabs(onset->time - time) / reach) : 0;
}

/* Whether the onset is nearer to the current beat than to the next. */
static int is_due(const Tracker *tracker, const Onset *onset) {
  return onset->time < tracker->beat + tracker->period / 2;
}

/* The silence is counted to the nearest quarter of a beat, and from halfway to the longer. */
static int is_long_pause(double silence, double period) {
  return round(4 * silence / period) > 4 * LONG_PAUSE;
}

static void advance(Tracker *tracker) {
  double period = tracker->period;
  while (tracker->next < tracker->count && is_due(tracker, &tracker->onsets[tracker->next]))
    tracker->next++;
  tracker->beat += period;
  if (tracker->next == tracker->count) return;

  const Onset *next = &tracker->onsets[tracker->next];
  if (is_long_pause(next->time - next[-1].time, period) && is_due(tracker, next)) {
    tracker->beat = next->time;
    return;
  }

  const Onset *onset = nearest_onset(tracker, tracker->beat, REACH * period);
  if (!onset) return;
  double lateness = onset->time - tracker->beat;
  tracker->beat += PHASE_PULL * lateness;
  tracker->period =
      fmin(fmax(period + PERIOD_PULL * lateness, MINUTE / FASTEST_BPM), MINUTE / SLOWEST_BPM);
}

static size_t end_of_phrase(const Onset *onsets, size_t count, size_t first) {
  size_t end = first + 1;
  while (end < count && onsets[end].time - onsets[end - 1].time <= PHRASE_GAP) end++;
  return end;
}

/* Taps along with the first phrases, each afresh, and returns the average support for a beat.
   Onsets halfway between beats count a little, so that even notes are grouped in twos. */
static double try_tempo(const Onset *onsets, size_t count, int bpm) {
  double time_left = TRIAL_LENGTH, total = 0;
  int beats = 0;
  for (size_t first = 0, end; first < count && time_left > 0; first = end) {
    end = end_of_phrase(onsets, count, first);
    Tracker tracker = start_tracker(onsets + first, end - first, bpm);
    double length = fmin(onsets[end - 1].time - onsets[first].time, time_left);
    for (; tracker.beat + (1 - REACH) * tracker.period <= onsets[first].time + length; beats++) {
      total += support(&tracker, 1) + 0.15 * support(&tracker, 0.5);
      advance(&tracker);
    }
    time_left -= length;
  }
  return beats ? total / beats : 0;
}

/* A tempo needs more support the further it is from the usual one. */
static int guess_tempo(const Onset *onsets, size_t count) {
  int best = USUAL_BPM;
  double best_fit = 0;
  for (int bpm = SLOWEST_GUESS; bpm <= FASTEST_GUESS; bpm++) {
    double octaves = log2((double)bpm / USUAL_BPM);
    double fit = try_tempo(onsets, count, bpm) * exp(-0.5 * octaves * octaves);
    if (fit > best_fit) best = bpm, best_fit = fit;
  }
  return best;
}

static int is_sixteenth_or_triplet(int64_t twelfth) { return twelfth % 3 == 0 || twelfth % 4 == 0; }

/* Whether the hits up to `until` are exact sixteenths or eighth-note triplets, if the first of them
   is `start` twelfths of a beat after a beat. */
static int is_exact(const int64_t *hits, size_t hit_count, double until, int bpm, int start) {
  double twelfth = MINUTE / bpm / 12;
  for (size_t i = 0; i < hit_count && hits[i] <= until; i++) {
    int64_t elapsed = hits[i] - hits[0], twelfths = llround(elapsed / twelfth);
    if (llabs(elapsed - llround(twelfths * twelfth)) > EXACT) return 0;
    if (!is_sixteenth_or_triplet(start + twelfths)) return 0;
  }
  return 1;
}

/* Where a note may fall, before or after its nearest beat. Any onset is near to some place at any
   tempo, so the rarer places have a handicap, which counts as that much error. */
static const struct { double part, handicap; } PLACES[] = {
    {0, 0},                                            /* the beat */
    {1 / 2., 5000},                                    /* an eighth */
    {1 / 3., 10000}, {1 / 4., 10000},                  /* a triplet or a sixteenth */
    {1 / 6., 20000}, {1 / 8., 20000}, {3 / 8., 20000}, /* a sextuplet or a 32nd */
};

/* The misfit is the error and the handicaps together. */
typedef struct { double error, misfit; } Fit;

/* How an onset fits the current beat, which it's due on. */
static Fit fit_onset(const Tracker *tracker, const Onset *onset) {
  if (is_long_pause(onset->time - onset[-1].time, tracker->period)) return (Fit){0, AFRESH};
  Fit best = {STRAY, STRAY};
  for (size_t i = 0; i < sizeof PLACES / sizeof *PLACES; i++) {
    double error = fabs(fabs(onset->time - tracker->beat) - PLACES[i].part * tracker->period);
    if (error + PLACES[i].handicap < best.misfit) best = (Fit){error, error + PLACES[i].handicap};
  }
  return best;
}

/* Adds up how the first `count` onsets fit the beats that the tracker taps. */
static Fit fit_opening(Tracker tracker, size_t count) {
  Fit total = {0, 0};
  for (size_t i = 1; i < count; i++) {
    while (!is_due(&tracker, &tracker.onsets[i])) advance(&tracker);
    Fit fit = fit_onset(&tracker, &tracker.onsets[i]);
    total.error += fit.error, total.misfit += fit.misfit;
  }
  return total;
}

/* Returns the given tempo if the opening fits it, or else the best of those that it's near to. */
static double check_tempo(const int64_t *hits, size_t hit_count, const Onset *onsets, size_t count,
                          int given) {
  if (count > OPENING) count = OPENING;

  /* Exact playing always fits, from any note, even if it would be plainer at another tempo. */
  for (int start = 0; start < 12; start++)
    if (is_exact(hits, hit_count, onsets[count - 1].time, given, start)) return given;

  double best = given, slowest = ceil(100.0 * given * TEMPO_STEPS / (100 + LEEWAY)) / TEMPO_STEPS;
  Fit best_fit = {0, INFINITY};
  for (double bpm = slowest; bpm * (100 - LEEWAY) <= 100 * given; bpm += 1.0 / TEMPO_STEPS) {
    Fit fit = fit_opening(start_tracker(onsets, count, bpm), count);
    if (fit.misfit < best_fit.misfit) best = bpm, best_fit = fit;
  }

  /* Other playing fits if it's nearly as good as at the best. It may drift from the given tempo, or
     keep strictly to it despite a misleading hit. A tracker that hears just one onset is strict. */
  Fit drifting = fit_opening(start_tracker(onsets, count, given), count);
  Fit strict = fit_opening(start_tracker(onsets, 1, given), count);
  double allowed = best_fit.misfit + SLACK * best_fit.error + STRAY;
  return drifting.misfit <= allowed || strict.misfit <= allowed ? given : best;
}

/* Returns how many beats there are, and stores them unless `beats` is NULL. */
static size_t track(Tracker tracker, int64_t first_hit, int64_t last_hit, size_t spare,
                    int64_t *beats) {
  size_t count = 0;
  for (int64_t beat = first_hit; beat <= last_hit || spare-- > 0; beat = llround(tracker.beat)) {
    if (beats) beats[count] = beat;
    count++;
    advance(&tracker);
  }
  return count;
}

int64_t *beatgrid_find_beats(const int64_t *hits, size_t hit_count, int bpm, size_t spare,
                             size_t *beat_count) {
  Onset *onsets = calloc(hit_count, sizeof *onsets);
  if (!onsets) return NULL;
  size_t count = gather_onsets(hits, hit_count, onsets);
  double tempo =
      bpm ? check_tempo(hits, hit_count, onsets, count, bpm) : guess_tempo(onsets, count);
  Tracker tracker = start_tracker(onsets, count, tempo);

  *beat_count = track(tracker, hits[0], hits[hit_count - 1], spare, NULL);
  int64_t *beats = calloc(*beat_count, sizeof *beats);
  if (beats) track(tracker, hits[0], hits[hit_count - 1], spare, beats);
  free(onsets);
  return beats;
}

static int64_t slot_time(const int64_t *beats, int64_t slot) {
  const int64_t *beat = &beats[slot / 4];
  return slot % 4 ? beat[0] + (beat[1] - beat[0]) * (slot % 4) / 4 : beat[0];
}

void beatgrid_snap(const int64_t *hits, size_t hit_count, const int64_t *beats, size_t beat_count,
                   int64_t *slots) {
  int64_t slot = 0, last_slot = 4 * ((int64_t)beat_count - 1);
  for (size_t i = 0; i < hit_count; i++) {
    while (slot < last_slot && 2 * hits[i] >= slot_time(beats, slot) + slot_time(beats, slot + 1))
      slot++;
    slots[i] = slot;
  }
}
