/* Finds the beats in a recording, and snaps hits to quarters of a beat.
   All times are in microseconds, in rising order. Nothing is kept between calls. */
#ifndef BEATGRID_H
#define BEATGRID_H

#include <stddef.h>
#include <stdint.h>

/* Finds the beats from the first hit on, ending with `spare` beats that follow the last hit.
   There has to be at least one hit. `bpm` is within 8% of the first tempo, or 0 to guess it.
   Returns `*beat_count` times, which the caller frees, or NULL if memory ran out. */
int64_t *beatgrid_find_beats(const int64_t *hits, size_t hit_count, int bpm, size_t spare,
                             size_t *beat_count);

/* Sets each hit's slot to its nearest quarter of a beat, counting from 0 at the first beat.
   A hit that's halfway goes to the later one. Every hit has to come before the last beat. */
void beatgrid_snap(const int64_t *hits, size_t hit_count, const int64_t *beats, size_t beat_count,
                   int64_t *slots);

#endif
