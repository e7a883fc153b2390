#include "beatgrid.h"

#include <math.h>
#include <stdlib.h>

#define MINUTE 60e6
#define TOGETHER 35000 /* Hits this close are heard as one onset. */

#define SLOWEST_BPM 15 /* A tempo is followed anywhere in this range. */
#define FASTEST_BPM 500

#define SLOWEST_GUESS 50
#define FASTEST_GUESS 200
#define USUAL_BPM 100
#define TRIAL_LENGTH 20e6 /* The tempo is guessed from this much playing, */
#define PHRASE_GAP 4.8e6  /* leaving out silences longer than this: a bar of the slowest guess. */

#define REACH 0.12       /* An onset is on the beat if it's within this part of a period. */
#define PHASE_PULL 0.5   /* How far a beat moves toward its onset, */
#define PERIOD_PULL 0.15 /* and how far the period follows. */
#define LONG_PAUSE 8     /* After more silent beats than this, the player is starting afresh. */

typedef struct { double time, strength; } Onset;

/* Taps along with the onsets, one beat at a time. */
typedef struct {
  const Onset *onsets;
  size_t count;
  size_t next; /* The first onset that a later beat could reach. It's never 0. */
  double beat, period;
} Tracker;

static size_t gather_onsets(const int64_t *hits, size_t hit_count, Onset *onsets) {
  size_t count = 0;
  for (size_t first = 0, end = 0; first < hit_count; first = end) {
    double total = 0;
    while (end < hit_count && hits[end] - hits[first] < TOGETHER) total += hits[end++];
    onsets[count++] = (Onset){total / (end - first), end - first};
  }
  return count;
}

static Tracker start_tracker(const Onset *onsets, size_t count, int bpm) {
  return (Tracker){onsets, count, 1, onsets[0].time, MINUTE / bpm};
}

/* Returns the onset nearest to `time`, or NULL if there's none within `reach`. */
static const Onset *nearest_onset(const Tracker *tracker, double time, double reach) {
  const Onset *nearest = NULL;
  for (size_t i = tracker->next; i < tracker->count && tracker->onsets[i].time <= time + reach; i++) {
    double distance = fabs(tracker->onsets[i].time - time);
    if (distance <= reach) nearest = &tracker->onsets[i], reach = distance;
  }
  return nearest;
}

/* How strongly the playing marks the time that's `part` of a period after the current beat. */
static double support(const Tracker *tracker, double part) {
  double time = tracker->beat + part * tracker->period, reach = REACH * tracker->period;
  const Onset *onset = nearest_onset(tracker, time, reach);
  return onset ? onset->strength * (1 - 0.5 * fabs(onset->time - time) / reach) : 0;
}

/* Whether the onset is nearer to the current beat than to the next. */
static int is_due(const Tracker *tracker, const Onset *onset) {
  return onset->time < tracker->beat + tracker->period / 2;
}

/* The silence is counted to the nearest quarter of a beat, and from halfway to the longer. */
static int is_long_pause(double silence, double period) {
  return round(4 * silence / period) > 4 * LONG_PAUSE;
}

static void advance(Tracker *tracker) {
  double period = tracker->period;
  while (tracker->next < tracker->count && is_due(tracker, &tracker->onsets[tracker->next]))
    tracker->next++;
  tracker->beat += period;
  if (tracker->next == tracker->count) return;

  const Onset *next = &tracker->onsets[tracker->next];
  if (is_long_pause(next->time - next[-1].time, period) && is_due(tracker, next)) {
    tracker->beat = next->time;
    return;
  }

  const Onset *onset = nearest_onset(tracker, tracker->beat, REACH * period);
  if (!onset) return;
  double lateness = onset->time - tracker->beat;
  tracker->beat += PHASE_PULL * lateness;
  tracker->period =
      fmin(fmax(period + PERIOD_PULL * lateness, MINUTE / FASTEST_BPM), MINUTE / SLOWEST_BPM);
}

static size_t end_of_phrase(const Onset *onsets, size_t count, size_t first) {
  size_t end = first + 1;
  while (end < count && onsets[end].time - onsets[end - 1].time <= PHRASE_GAP) end++;
  return end;
}

/* Taps along with the first phrases, each afresh, and returns the average support for a beat.
   Onsets halfway between beats count a little, so that even notes are grouped in twos. */
static double try_tempo(const Onset *onsets, size_t count, int bpm) {
  double time_left = TRIAL_LENGTH, total = 0;
  int beats = 0;
  for (size_t first = 0, end; first < count && time_left > 0; first = end) {
    end = end_of_phrase(onsets, count, first);
    Tracker tracker = start_tracker(onsets + first, end - first, bpm);
    double length = fmin(onsets[end - 1].time - onsets[first].time, time_left);
    for (; tracker.beat + (1 - REACH) * tracker.period <= onsets[first].time + length; beats++) {
      total += support(&tracker, 1) + 0.15 * support(&tracker, 0.5);
      advance(&tracker);
    }
    time_left -= length;
  }
  return beats ? total / beats : 0;
}

/* A tempo needs more support the further it is from the usual one. */
static int guess_tempo(const Onset *onsets, size_t count) {
  int best = USUAL_BPM;
  double best_fit = 0;
  for (int bpm = SLOWEST_GUESS; bpm <= FASTEST_GUESS; bpm++) {
    double octaves = log2((double)bpm / USUAL_BPM);
    double fit = try_tempo(onsets, count, bpm) * exp(-0.5 * octaves * octaves);
    if (fit > best_fit) best = bpm, best_fit = fit;
  }
  return best;
}

/* Returns how many beats there are, and stores them unless `beats` is NULL. */
static size_t track(Tracker tracker, int64_t first_hit, int64_t last_hit, size_t spare,
                    int64_t *beats) {
  size_t count = 0;
  for (int64_t beat = first_hit; beat <= last_hit || spare-- > 0; beat = llround(tracker.beat)) {
    if (beats) beats[count] = beat;
    count++;
    advance(&tracker);
  }
  return count;
}

int64_t *beatgrid_find_beats(const int64_t *hits, size_t hit_count, int bpm, size_t spare,
                             size_t *beat_count) {
  Onset *onsets = calloc(hit_count, sizeof *onsets);
  if (!onsets) return NULL;
  size_t count = gather_onsets(hits, hit_count, onsets);
  Tracker tracker = start_tracker(onsets, count, bpm ? bpm : guess_tempo(onsets, count));

  *beat_count = track(tracker, hits[0], hits[hit_count - 1], spare, NULL);
  int64_t *beats = calloc(*beat_count, sizeof *beats);
  if (beats) track(tracker, hits[0], hits[hit_count - 1], spare, beats);
  free(onsets);
  return beats;
}

static int64_t slot_time(const int64_t *beats, int64_t slot) {
  const int64_t *beat = &beats[slot / 4];
  return slot % 4 ? beat[0] + (beat[1] - beat[0]) * (slot % 4) / 4 : beat[0];
}

void beatgrid_snap(const int64_t *hits, size_t hit_count, const int64_t *beats, size_t beat_count,
                   int64_t *slots) {
  int64_t slot = 0, last_slot = 4 * ((int64_t)beat_count - 1);
  for (size_t i = 0; i < hit_count; i++) {
    while (slot < last_slot && 2 * hits[i] >= slot_time(beats, slot) + slot_time(beats, slot + 1))
      slot++;
    slots[i] = slot;
  }
}
