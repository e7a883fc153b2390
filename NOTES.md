# Notes

## Open questions
- **Where is the old C module?** None came with the spec, so legacy/ has one that was written from
  its description. The real one can replace it behind the two functions of legacy/beatgrid.h.
- **Where does a bar begin?** The spec doesn't say, so the first hit is beat one of bar one. A
  recording that starts with a pickup gets its bar lines in the wrong places.

## Rules that must always hold
1. Every hit that I played is written exactly once, in both versions.
2. My hits on one pad are written in the order that I played them.
3. The written lengths in each bar add up to exactly one bar.
4. I only see a triplet where it improves the combined score. A tie goes to fewer triplets.
5. Both versions use the same beats and the same measure, and the new one never scores worse.
