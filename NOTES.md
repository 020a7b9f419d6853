# Notes

## Open questions about the spec
- **How close is "to within the rounding of one step"?** It's taken strictly. Over whole tiles of an n×n matrix, a flat field's average is off by at most 1/(2n²) of a step. A field that cuts through tiles sees only some of the thresholds, and is only promised less than one step.
- **Is the "mean error" signed?** The spec doesn't say, so both are printed: `mean` ignores the sign, and `bias` keeps it.

## Rules that must always hold
1. My custom matrix is accepted exactly when it's n×n and has each of 0 to n²−1 once, so its thresholds average to half a step.
2. A flat field, at any level and with any matrix, keeps its average.
3. No channel of any pixel lands more than one step from its input.
4. A pixel that's packed into a byte unpacks to the same three levels.
5. A command that's refused changes nothing: I keep my frame, matrix, crop and gamma.
6. The commands that I typed are there to recall in my next session.
