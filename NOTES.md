# Notes

## Rules that must always hold

1. Measured road is a violation just where it's beyond a boundary by more than its accuracy, so
   nobody is accused on a doubtful position. In protected land, that's its distance from all
   unprotected land over a millimeter wide, however the land is divided into patches. In a buffer,
   it's its distance from all land outside that one stream's buffer.
2. Protected land is never reported as permitted, whatever permit covers it.
3. The labeled lengths add up exactly to the surveyed length, in whole meters. With a repeat width,
   the counted and repeated meters add up exactly to the survey's meters without it.
4. A map or a track that arrived damaged or incomplete never gets totals. Nor does a track whose
   time goes back, and runs on from there for a minute in a row of three or more backdated fixes.
5. An outline is never refused as crossing itself for a crossing of 20 cm or less.
6. An impossible jump is never counted as road, and no fix is skipped without a word.
7. A glitch of less than a minute accuses nobody, if it begins and ends with a jump, and each of its
   fixes is where nobody could have been by its own time, going from the road's end. If its fixes
   agree with each other, only the first three have to be out of that reach. Poor fixes in it don't
   count, however many there are.
8. However long a stand lasts, the road within it is at most twice its worst accuracy. Its fixes
   aren't skipped, and it leaves no gap. If poor fixes, glitches or pauses make gaps in it, the walk
   in and the walk out may each add that much again, but the number of gaps adds nothing.
9. Real walking counts. A straight walk keeps its whole length, and so does each step that's longer
   than its two fixes' accuracies together. A poor fix doesn't hide the walking that good ones show.
   The measured road comes within twice the worst accuracy of every fix that it uses, or four times
   if the accuracies vary, give or take 1%.
10. Counting once never hides a road or a violation, or changes its land, verdict or breach. Every
    repeat lies within the width of counted road, and every repeated violation within the width of a
    counted violation of its kind. A straight walk, made once, has no repeats.
11. A bridge only takes the place of a gap, so it changes no skip, and `gaps` and `bridged` add up
    to the `gaps` without the limit. Its road is measured, cut, judged and counted once like any
    other.

## Other rules that a user would notice

### The map

- Edges are straight in degrees, and so is the road between fixes. Distances are on the WGS 84
  ellipsoid and ignore slope. They aren't meant for the poles, or for crossing longitude 180.
- Road within a millimeter of an outline is inside it, and a violation has to pass the accuracy by a
  millimeter.
- Where zones of one kind overlap, the first by name is reported. Zones may share a name.
- A stream's buffer counts outside every permit too. A strip between two parts of it is land outside
  it once it's about two micrometers wide.
- Two edges of one outline can run together wherever their corners lie, as in a seam between its
  parts, an edge that a hole shares, a slit or a spike. Where a corner is within a millimeter of
  another edge, and within 4 mm of that edge's end, all the corners within 4 mm of that end are
  moved onto it.
- Unprotected land is over a millimeter wide where a disk of that size fits in it.
- A tapering sliver is real right to its tip, so its sides are boundaries even where they're under a
  millimeter apart. In one outline, they have to part by more than that before either has a corner.
  Between patches, they have to run straight on until they do.
- A crossing is measured by how far one edge goes through the other, and not along it. It counts
  along a shared edge too. A spike under 20 cm wide may cross its own ring unnoticed, if either
  bends there or both have corners.
- Two rings that never part by more than 20 cm are the same ring twice. A ring that's repeated with
  one corner moved farther inward is a hole, and leaves only a sliver of land.

### The track

- A fix is out of order if its time is the previous fix's, or isn't after the road's end. `break`
  lets time start again.
- The road is joined across one or two skipped fixes, not counting those that only repeat a time.
  More than that leave a gap.
- A run that stops before it's long enough to be road, also at `break` or `end`, is skipped. Each
  fix is a `jump` if it's out of reach of the road's end by its own time, and otherwise `isolated`.
- A new run may have to wait before it's road. What came just before it decides how long:
  - After three or more poor fixes, it waits for the rest of a glitch's minute if it's within reach
    of that glitch's last fix. That holds even within reach of the road's end, so real road that
    stops again before the minute is over is skipped. But if the glitch had under three fixes, the
    run only waits if it's nearer to them than to the road's end, or is out of the road's reach.
  - After a wild or late fix, or a pause with no skipped fix in it, a run that begins with a jump
    needs a minute of its own. Any other waits for the rest of a glitch's minute, if it's within
    reach of that glitch and nearer to it than to the road's end.
  - After a waiting run that was nearer to the road's end is skipped, a jump from that run needs a
    minute too.
- A gap is bridged only once the road has resumed. Why its fixes were skipped doesn't matter, and
  their positions and accuracies play no part. So the bridge over a glitch's gap can be a violation,
  though the glitch's own positions accuse nobody.

### The road

- A leg passes over fixes for as long as every two of them are within their accuracies together. Two
  legs become one where their corner would make a stand too long, but three never do. So a stretch
  that's walked in small steps is reported about three legs after it ends.
- A leg's accuracy is the worst of its fixes', plus the farthest that one of them lies to its side.
- A stand goes on across gaps and bridges, until a `break`. At most one leg has both ends in it.
  Several stands within about six accuracies of each other each meet rule 8, but together they can
  add a little more than the sum of their limits.
- A run of fixes after a gap that never leaves the stand before it has no length, unless the stand's
  road is then no longer than a straight walk from the stand's first fix. Its gaps are reported.
- In small steps, a right angle can lose a little over one accuracy of length, and a turn back four,
  or eight if the accuracies vary.
- A repeat begins and ends on a whole millimeter. If that's just one from the end of a leg or of a
  kind of breach, it's moved there.

### The replies

- Stretches are rounded by their distance from the survey's start, so each is within a meter of its
  true length. A very short one is still listed, with 0 or 1 meters.
- A skip is reported when it's known, which may be before the stretch that it fell in.
- When time goes back, each fix of the row gets its `skip` line before the error, the last one too,
  unless there's a repeat width. Road and held fixes that weren't reported yet never are.
- A `limit` with no number, or with more than one, gets the error for a badly formed limit. But
  `limit repeat` then gets the same error as for a bad width.
