// The old C module in legacy/, which old_module.c connects to this port. Times are in microseconds.

// Beats per minute.
pub type Tempo = Int where 20 <= it <= 400

pub port OldModule {
  // Returns the beats from the first hit on, ending with `spare_beats` that follow the last hit.
  // The times have to be in order.
  find_beats(times: [Int], tempo: Tempo?, spare_beats: Size) readonly -> List<Int>
    require times.size > 0

  // Returns the nearest quarter of a beat to each time, counting from 0 at the first beat. The
  // times have to be in order, and before the last beat. One that's before the first gets 0.
  snap(times: [Int], beats: [Int]) readonly -> List<Int>
}
