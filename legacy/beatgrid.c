#include "beatgrid.h"

#include <math.h>
#include <stdlib.h>

#define MINUTE 60e6
#define TOGETHER 35000 /* Hits this close are heard as one onset. */

#define SLOWEST_BPM 15 /* A tempo is followed anywhere in this range. */
#define FASTEST_BPM 500

#define SLOWEST_GUESS 50
#define FASTEST_GUESS 200
#define USUAL_BPM 100
#define TRIAL_LENGTH 20e6 /* The tempo is guessed from this much playing, */
#define PHRASE_GAP 4.8e6  /* leaving out silences longer than this: a bar of the slowest guess. */

#define OPENING 16    /* A given tempo is judged by this many onsets. */
#define LEEWAY 8      /* It may be out by this many percent of the true tempo, */
#define TEMPO_STEPS 4 /* which is looked for to a quarter of a beat a minute. */
#define EXACT 1000    /* A hit is exact if it's this close, as times may be in milliseconds. */
#define STRAY 40000   /* No onset adds more than this to a tempo's misfit, */
#define AFRESH 10000  /* and one that ends a long pause adds this. */
#define SLACK 0.6     /* This much of loose playing's error may be luck, and not the tempo. */

/* Another tempo has to fit better than the given one by more than any one onset can add. So a
   single stray hit doesn't overrule the player, and a take of two hits keeps its tempo. */
#define MARGIN STRAY

#define REACH 0.12       /* An onset is on the beat if it's within this part of a period. */
#define PHASE_PULL 0.5   /* How far a beat moves toward its onset, */
#define PERIOD_PULL 0.15 /* and how far the period follows. */
#define LONG_PAUSE 8     /* After more silent beats than this, the player is starting afresh. */

typedef struct { double time, strength; } Onset;

/* Taps along with the onsets, one beat at a time. */
typedef struct {
  const Onset *onsets;
  size_t count;
  size_t next; /* The first onset that a later beat could reach. It's never 0. */
  double beat, period;
} Tracker;

static size_t gather_onsets(const int64_t *hits, size_t hit_count, Onset *onsets) {
  size_t count = 0;
  for (size_t first = 0, end = 0; first < hit_count; first = end) {
    double total = 0;
    while (end < hit_count && hits[end] - hits[first] < TOGETHER) total += hits[end++];
    onsets[count++] = (Onset){total / (end - first), end - first};
  }
  return count;
}

static Tracker start_tracker(const Onset *onsets, size_t count, double bpm) {
  return (Tracker){onsets, count, 1, onsets[0].time, MINUTE / bpm};
}

/* Returns the onset nearest to `time`, or NULL if there's none within `reach`. */
static const Onset *nearest_onset(const Tracker *tracker, double time, double reach) {
  const Onset *nearest = NULL;
  for (size_t i = tracker->next; i < tracker->count && tracker->onsets[i].time <= time + reach; i++) {
    double distance = fabs(tracker->onsets[i].time - time);
    if (distance <= reach) nearest = &tracker->onsets[i], reach = distance;
  }
  return nearest;
}

/* How strongly the playing marks the time that's `part` of a period after the current beat. */
static double support(const Tracker *tracker, double part) {
  double time = tracker->beat + part * tracker->period, reach = REACH * tracker->period;
  const Onset *onset = nearest_onset(tracker, time, reach);
  return onset ? onset->strength * (1 - 0.5 * fabs(onset->time - time) / reach) : 0;
}

/* Whether the onset is nearer to the current beat than to the next. */
static int is_due(const Tracker *tracker, const Onset *onset) {
  return onset->time < tracker->beat + tracker->period / 2;
}

/* The silence is counted to the nearest quarter of a beat, and from halfway to the longer. */
static int is_long_pause(double silence, double period) {
  return round(4 * silence / period) > 4 * LONG_PAUSE;
}

static void advance(Tracker *tracker) {
  double period = tracker->period;
  while (tracker->next < tracker->count && is_due(tracker, &tracker->onsets[tracker->next]))
    tracker->next++;
  tracker->beat += period;
  if (tracker->next == tracker->count) return;

  const Onset *next = &tracker->onsets[tracker->next];
  if (is_long_pause(next->time - next[-1].time, period) && is_due(tracker, next)) {
    tracker->beat = next->time;
    return;
  }

  const Onset *onset = nearest_onset(tracker, tracker->beat, REACH * period);
  if (!onset) return;
  double lateness = onset->time - tracker->beat;
  tracker->beat += PHASE_PULL * lateness;
  tracker->period =
      fmin(fmax(period + PERIOD_PULL * lateness, MINUTE / FASTEST_BPM), MINUTE / SLOWEST_BPM);
}

static size_t end_of_phrase(const Onset *onsets, size_t count, size_t first) {
  size_t end = first + 1;
  while (end < count && onsets[end].time - onsets[end - 1].time <= PHRASE_GAP) end++;
  return end;
}

/* Taps along with the first phrases, each afresh, and returns the average support for a beat.
   Onsets halfway between beats count a little, so that even notes are grouped in twos. */
static double try_tempo(const Onset *onsets, size_t count, int bpm) {
  double time_left = TRIAL_LENGTH, total = 0;
  int beats = 0;
  for (size_t first = 0, end; first < count && time_left > 0; first = end) {
    end = end_of_phrase(onsets, count, first);
    Tracker tracker = start_tracker(onsets + first, end - first, bpm);
    double length = fmin(onsets[end - 1].time - onsets[first].time, time_left);
    for (; tracker.beat + (1 - REACH) * tracker.period <= onsets[first].time + length; beats++) {
      total += support(&tracker, 1) + 0.15 * support(&tracker, 0.5);
      advance(&tracker);
    }
    time_left -= length;
  }
  return beats ? total / beats : 0;
}

/* A tempo needs more support the further it is from the usual one. */
static int guess_tempo(const Onset *onsets, size_t count) {
  int best = USUAL_BPM;
  double best_fit = 0;
  for (int bpm = SLOWEST_GUESS; bpm <= FASTEST_GUESS; bpm++) {
    double octaves = log2((double)bpm / USUAL_BPM);
    double fit = try_tempo(onsets, count, bpm) * exp(-0.5 * octaves * octaves);
    if (fit > best_fit) best = bpm, best_fit = fit;
  }
  return best;
}

/* The start of a take, which a given tempo is judged by. */
typedef struct {
  const int64_t *hits;
  size_t hit_count;
  const Onset *onsets;
  size_t onset_count;
} Opening;

/* It ends at the time of its last onset. */
static Opening opening_of(const int64_t *hits, size_t hit_count, const Onset *onsets,
                          size_t onset_count) {
  Opening opening = {hits, 0, onsets, onset_count < OPENING ? onset_count : OPENING};
  double end = onsets[opening.onset_count - 1].time;
  while (opening.hit_count < hit_count && hits[opening.hit_count] <= end) opening.hit_count++;
  return opening;
}

/* The position is in twelfths of a beat, counting from a beat. */
static int is_sixteenth_or_triplet(int64_t position) {
  return position % 3 == 0 || position % 4 == 0;
}

/* Whether the hits are exact sixteenths or eighth-note triplets, with the first at this position. */
static int is_exact_from(const Opening *opening, int bpm, int first_position) {
  double twelfth_length = MINUTE / bpm / 12;
  for (size_t i = 0; i < opening->hit_count; i++) {
    int64_t elapsed = opening->hits[i] - opening->hits[0];
    int64_t twelfths_elapsed = llround(elapsed / twelfth_length);
    if (llabs(elapsed - llround(twelfths_elapsed * twelfth_length)) > EXACT) return 0;
    if (!is_sixteenth_or_triplet(first_position + twelfths_elapsed)) return 0;
  }
  return 1;
}

/* Whether they're exact from any note of the beat. */
static int is_exact(const Opening *opening, int bpm) {
  for (int position = 0; position < 12; position++)
    if (is_exact_from(opening, bpm, position)) return 1;
  return 0;
}

/* Where a note may fall, before or after its nearest beat. Any onset is near to some place at any
   tempo, so the rarer places have a handicap, which counts as that much error. */
static const struct { double part, handicap; } PLACES[] = {
    {0, 0},                                            /* the beat */
    {1 / 2., 5000},                                    /* an eighth */
    {1 / 3., 10000}, {1 / 4., 10000},                  /* a triplet or a sixteenth */
    {1 / 6., 20000}, {1 / 8., 20000}, {3 / 8., 20000}, /* a sextuplet or a 32nd */
};

/* The misfit is the error and the handicaps together. */
typedef struct { double error, misfit; } Fit;

/* How an onset fits the current beat, which it's due on. */
static Fit fit_onset(const Tracker *tracker, const Onset *onset) {
  if (is_long_pause(onset->time - onset[-1].time, tracker->period)) return (Fit){0, AFRESH};
  Fit best = {STRAY, STRAY};
  for (size_t i = 0; i < sizeof PLACES / sizeof *PLACES; i++) {
    double error = fabs(fabs(onset->time - tracker->beat) - PLACES[i].part * tracker->period);
    if (error + PLACES[i].handicap < best.misfit) best = (Fit){error, error + PLACES[i].handicap};
  }
  return best;
}

/* Whether the beats follow the playing, or keep strictly to the tempo that they start from. */
typedef enum { DRIFTING, STRICT } Tapping;

/* Adds up how the onsets fit the beats that are tapped from this tempo. */
static Fit fit_opening(const Opening *opening, double bpm, Tapping tapping) {
  Tracker tracker = start_tracker(opening->onsets, opening->onset_count, bpm);
  Fit total = {0, 0};
  for (size_t i = 1; i < opening->onset_count; i++) {
    while (!is_due(&tracker, &opening->onsets[i])) {
      if (tapping == STRICT) tracker.beat += tracker.period;
      else advance(&tracker);
    }
    Fit fit = fit_onset(&tracker, &opening->onsets[i]);
    total.error += fit.error, total.misfit += fit.misfit;
  }
  return total;
}

typedef struct { double bpm; Fit fit; } FittedTempo;

/* Returns the tempo that fits best, of those that the given one is within LEEWAY of. */
static FittedTempo best_tempo(const Opening *opening, int given) {
  FittedTempo best = {given, {0, INFINITY}};
  double slowest = ceil(100.0 * given * TEMPO_STEPS / (100 + LEEWAY)) / TEMPO_STEPS;
  for (double bpm = slowest; bpm * (100 - LEEWAY) <= 100 * given; bpm += 1.0 / TEMPO_STEPS) {
    Fit fit = fit_opening(opening, bpm, DRIFTING);
    if (fit.misfit < best.fit.misfit) best = (FittedTempo){bpm, fit};
  }
  return best;
}

/* The playing may drift from the given tempo, or keep strictly to it despite a misleading hit. */
static int fits_nearly_as_well(const Opening *opening, int given, Fit best) {
  double allowed = best.misfit + SLACK * best.error + MARGIN;
  return fit_opening(opening, given, DRIFTING).misfit <= allowed ||
         fit_opening(opening, given, STRICT).misfit <= allowed;
}

/* Returns the given tempo if the opening fits it, or else the best of those that it's near to.
   Exact playing always fits, even if it would be plainer at another tempo. */
static double check_tempo(Opening opening, int given) {
  if (is_exact(&opening, given)) return given;
  FittedTempo best = best_tempo(&opening, given);
  return fits_nearly_as_well(&opening, given, best.fit) ? given : best.bpm;
}

/* Returns how many beats there are, and stores them unless `beats` is NULL. */
static size_t track(Tracker tracker, int64_t first_hit, int64_t last_hit, size_t spare,
                    int64_t *beats) {
  size_t count = 0;
  for (int64_t beat = first_hit; beat <= last_hit || spare-- > 0; beat = llround(tracker.beat)) {
    if (beats) beats[count] = beat;
    count++;
    advance(&tracker);
  }
  return count;
}

int64_t *beatgrid_find_beats(const int64_t *hits, size_t hit_count, int bpm, size_t spare,
                             size_t *beat_count) {
  Onset *onsets = calloc(hit_count, sizeof *onsets);
  if (!onsets) return NULL;
  size_t onset_count = gather_onsets(hits, hit_count, onsets);
  double tempo = bpm ? check_tempo(opening_of(hits, hit_count, onsets, onset_count), bpm)
                     : guess_tempo(onsets, onset_count);
  Tracker tracker = start_tracker(onsets, onset_count, tempo);

  *beat_count = track(tracker, hits[0], hits[hit_count - 1], spare, NULL);
  int64_t *beats = calloc(*beat_count, sizeof *beats);
  if (beats) track(tracker, hits[0], hits[hit_count - 1], spare, beats);
  free(onsets);
  return beats;
}

static int64_t slot_time(const int64_t *beats, int64_t slot) {
  const int64_t *beat = &beats[slot / 4];
  return slot % 4 ? beat[0] + (beat[1] - beat[0]) * (slot % 4) / 4 : beat[0];
}

void beatgrid_snap(const int64_t *hits, size_t hit_count, const int64_t *beats, size_t beat_count,
                   int64_t *slots) {
  int64_t slot = 0, last_slot = 4 * ((int64_t)beat_count - 1);
  for (size_t i = 0; i < hit_count; i++) {
    while (slot < last_slot && 2 * hits[i] >= slot_time(beats, slot) + slot_time(beats, slot + 1))
      slot++;
    slots[i] = slot;
  }
}
