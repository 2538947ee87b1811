# Notes

## Open questions about the spec

- **Does a stream buffer count outside every permit?** Here it does. The order is protected patch,
  stream buffer, permit, and then outside.
- **Is a whole stretch a violation once part of it is beyond the accuracy?** Here it isn't. The road
  is cut again where it passes the accuracy, and the margin is reported as uncertain.
- **What makes a jump impossible?** Here it's more than 20 km/h, after allowing for both fixes'
  accuracies. A client can change that speed.
- **Is a road that's walked twice counted twice?** Here it is, since the totals are of the surveyed
  length.
- **Should maps or reports be kept?** Here they aren't. Each connection is one inspection, and
  shares nothing with the others, so there is no sign-in either.

## Rules that must always hold

1. Nobody is accused on a doubtful position: a stretch is a violation only where it lies beyond the
   boundary by more than its stated accuracy.
2. Road that is beyond a boundary by more than that is always called a violation.
3. Protected land is never reported as permitted, whatever permit covers it.
4. The labeled lengths add up exactly to the surveyed length, in whole meters.
5. An impossible jump is never counted as road, and no fix is skipped without a word.
6. A map or a track that arrived damaged or incomplete never gets totals.
