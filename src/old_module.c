// Answers the port in old_module.stet by calling the old module.
// files: legacy
// cc: -Ilegacy legacy/beatgrid.c -lm
#include <stdlib.h>
#include "beatgrid.h"
#include "stet.h"

static IntList old_module_find_beats(IntSlice times, IntOrNone tempo, int64_t spare_beats) {
  size_t count;
  int bpm = tempo.is_some ? tempo.value : 0;
  int64_t *found = beatgrid_find_beats(times.data, times.size, bpm, spare_beats, &count);
  if (!found) abort();

  IntList beats = {0};
  for (size_t i = 0; i < count; i++) stet_push(&beats, found[i]);
  free(found);
  return beats;
}

static IntList old_module_snap(IntSlice times, IntSlice beats) {
  IntList slots = {stet_allocate(times.size * sizeof(int64_t)), times.size};
  beatgrid_snap(times.data, times.size, beats.data, beats.size, slots.data);
  return slots;
}
