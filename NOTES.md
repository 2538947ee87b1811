# Notes

## Open questions about the spec

- When fixes resume after poor ones, within reach of both the road's end and a glitch, which are
  they? If three of the glitch's fixes were seen, they may be the rest of it, so rule 9 makes them
  wait until the glitch's minute is over. Real road that stops again before then is skipped.
- Is the tip of a long, tapering sliver in one outline a boundary? Its sides run within a millimeter
  there, but rules 11 and 12 keep such a sliver real right to its tip, so it still is.

## Rules that must always hold

1. Nobody is accused on a doubtful position: a stretch is a violation only where it lies beyond the
   boundary by more than its stated accuracy.
2. Measured road that is beyond a zone's boundary by more than that is always called a violation.
   The measured road comes within twice the worst accuracy of every fix that it uses, or four times
   if the accuracies vary, give or take 1%.
3. Protected land is never reported as permitted, whatever permit covers it.
4. The labeled lengths add up exactly to the surveyed length, in whole meters. With a repeat width,
   the counted and repeated meters add up exactly to the survey's meters without it.
5. An impossible jump is never counted as road, and no fix is skipped without a word.
6. A map or a track that arrived damaged or incomplete never gets totals.
7. However long a stand lasts, the road within it is at most twice its worst accuracy. Its fixes
   aren't skipped, and it leaves no gap. If poor fixes, glitches or pauses make gaps in it, the walk
   in and the walk out may each add that much again, but the number of gaps adds nothing.
8. A straight walk keeps its whole length, and so does each step that's longer than its two fixes'
   accuracies together. A poor fix doesn't hide the walking that good ones show.
9. A glitch of less than a minute accuses nobody, if it begins and ends with a jump, and each of its
   fixes is where nobody could have been by its own time, going from the road's end. If its fixes
   agree with each other, only the first three have to be out of that reach. Poor fixes in it don't
   count, however many there are.
10. A track whose time goes back, and runs on from there for a minute in a row of three or more
    backdated fixes, never gets totals.
11. The same protected land gives the same verdicts, however it's divided into patches.
12. Nobody is accused of a breach of protected land where unprotected land, over a millimeter wide,
    is within their accuracy.
13. Counting once never hides a road or a violation. Every repeat lies within the width of counted
    road, and every repeated violation within the width of a counted violation of its kind.
14. A repeat width changes no road's land, verdict or breach.
15. A straight walk, made once, has no repeats.
16. Bridged road is measured, cut, judged and counted once like any other road.
17. `limit bridge` changes no skip, and `gaps` and `bridged` add up to the `gaps` without it.
18. Road that's deeper in one stream's buffer than its accuracy is always a violation, and no other
    road is in breach of that buffer.
19. An outline is never refused as crossing itself for a crossing of 20 cm or less.

## Other rules that a user would notice

- The road is straight between fixes, and edges are straight in degrees. Distances are on the WGS 84
  ellipsoid and ignore slope. They aren't meant for the poles, or for crossing longitude 180.
- A leg passes over fixes for as long as every two of them are within their accuracies together. Two
  legs become one where their corner would make a stand too long, but three never do. So a stretch
  that's walked in small steps is reported about three legs after it ends.
- At most one leg has both ends in a stand. Several stands within about six accuracies of each other
  each meet rule 7, but together they can add a little more than the sum of their limits.
- A sharp turn in small steps is a stand. A right angle can lose a little over one accuracy of
  length, and a turn back four, or eight if the accuracies vary.
- A stand goes on across gaps, until a `break`.
- A road that's walked twice is counted twice, unless there's a `limit repeat`.
- A repeat begins and ends on a whole millimeter. If that's just one from the end of a leg or of a
  kind of breach, it's moved there.
- `limit repeat` with no width, or with more than one, gets the same error as a bad width.
- A leg's accuracy is the worst of its fixes', plus the farthest that one of them lies to its side.
- A road begins with two fixes that can be joined. After a pause or skipped fixes it resumes once
  three agree, and if the first is a jump from the road's end, once they've also lasted 60 seconds.
- A run that stops sooner, also at `break` or `end`, is skipped. Each fix is a `jump` if it's out of
  reach of the road's end by its own time, and otherwise `isolated`.
- Three poor fixes stop a run, but not a glitch's minute. The next run waits for just the rest of
  it, if it's within reach of the glitch's last fix. Where the glitch had under three fixes, that
  run only waits if it's nearer to them than to the road's end, or is out of the road's reach.
- After a wild or late fix, or a pause with no skipped fix in it, a run that begins with a jump
  needs a minute of its own. Any other waits for the rest of a glitch's minute, if it's within reach
  of that glitch and nearer to it than to the road's end.
- If a waiting run that was nearer to the road's end is skipped, a jump from it needs a minute too.
- The road is joined across one or two skipped fixes. More than that leave a gap, unless it's
  bridged.
- The gap that a glitch leaves is bridged like any other, so that bridge can be a violation. Rule 9
  is about the glitch's own positions, which are never used.
- A gap is bridged only once the road has resumed, and never if there's a `break` anywhere in it.
  Why its fixes were skipped doesn't matter, and their positions and accuracies play no part.
- A bridge is one more step of the road, so a stand with bridges in it is still one stand.
- `limit bridge` with no number, or with more than one, gets the error for a badly formed limit.
- A run of fixes after a gap that never leaves the stand before it has no length, unless the stand's
  road is then no longer than a straight walk from the stand's first fix. Its gaps are reported.
- A fix is out of order if its time is the previous fix's, or isn't after the road's end. A repeated
  time doesn't count toward a gap, and `break` lets time start again.
- When time goes back, each fix of the row gets its `skip` line before the error, the last one too.
  Road and held fixes that weren't reported yet never are. With a repeat width, there's only the
  error.
- Road within a millimeter of an outline is inside it, and a violation has to pass the accuracy by a
  millimeter.
- Unprotected land is over a millimeter wide where a disk of that size fits in it. A sliver that
  tapers to less is real right to its tip, if its sides run straight on until they're that far
  apart.
- A stream's buffer counts outside every permit too. A strip between two parts of it is land outside
  it once it's about two micrometers wide.
- Where two edges of one outline run together, to within a millimeter, neither is a boundary,
  wherever their corners lie. That covers a seam between its parts, an edge that a hole shares, a
  slit and a spike. Two that part by more before either has a corner enclose a real sliver.
- Where a corner is within a millimeter of another edge of its outline, and within 4 mm of that
  edge's end, all the corners within 4 mm of that end are moved onto it.
- Where zones of one kind overlap, the first by name is reported. Zones may share a name.
- An outline is refused if a ring crosses itself or another by more than 20 cm, even at a corner or
  along a shared edge, if two rings never part by more than that, or if it has no land. Rings may
  touch and share edges. Land is in the outline if it's inside an odd number of its rings. So a ring
  that's repeated with one corner moved inward leaves only a sliver.
- A crossing is measured by how far one edge goes through the other, and not along it. A spike under
  20 cm wide may cross its own ring unnoticed, if either bends there or both have corners.
- Stretches are rounded by their distance from the survey's start, so each is within a meter of its
  true length. A very short one is still listed, with 0 or 1 meters.
- A skip is reported when it's known, which may be before the stretch that it fell in.
