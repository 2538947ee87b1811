# Reviews

## 2027-01-08, at f0cf52d

Three bugs were found, each in the built server. In the cases below, line 1 is
`permit A -0.01,11 -0.01,11.01 0.01,11.01 0.01,11` and every accuracy is 5, unless others are given.
The last line is `end`.

### Bugs, worst first

**1. A short glitch is reported as a violation if three poor fixes fall in it.**

- Input: fixes 0 to 300, a second apart. Fix i is at latitude 0.0096 and longitude
  11.005 + 0.00001 × i. But fixes 100 to 149 are at latitude 0.0105, which is 100 m off, and 120 to
  122 of those have an accuracy of 150.
- Right answer: all 50 are skipped, and `violation=0`, by rule 9 of NOTES.md. The glitch lasts 49
  seconds, begins and ends with a jump, and its fixes agree with each other. Its first three are far
  out of reach. It's none of the glitches that README.md says can't be told from road.
- The program skips only 23, and reports `meters=29 entry=0.0105000,11.0062300 land=outside
  verdict=violation`. With `limit bridge 200` it also draws road out to the glitch, and has
  `violation=81`. With two poor fixes, or none, it's right.

**2. Road deep in one stream's buffer is only uncertain, inside a bend or between branches.**

- Input: `stream S 30 0.00024,11.001 0.00024,11.009 -0.00024,11.009 -0.00024,11.001`, and then fixes
  at `0,11.002` and `0,11.008`, 250 seconds apart.
- Right answer: 668 m of violation with `breach=buffer:S`, by rule 2 and README.md's meanings of the
  verdicts. The road is 26.5 m from each arm of the stream, so all the land between them is buffer.
  The buffer's nearest boundary is 56 m away, which is eleven accuracies. There's just one stream,
  so judging each buffer "by its own stream alone" doesn't excuse it.
- The program reports `meters=668 ... land=buffer:S verdict=uncertain`, and `violation=0`. It does
  the same if the arms are two branches, with `/` between them.

**3. A hole that misses its permit's edge by under a millimeter leaves a hairline of permit.**

- Input: this permit in place of line 1, and then fixes at `-0.003,11.01002` and `0.003,11.01002`,
  250 seconds apart. The hole's east edge is 0.1 mm from the permit's.

      permit A -0.01,11 -0.01,11.01 -0.005,11.01 0.005,11.01 0.01,11.01 0.01,11 / -0.005,11.005 -0.005,11.009999999 0.005,11.009999999 0.005,11.005

- Right answer: 663 m of violation with `breach=outside`. NOTES.md says that where two edges of one
  outline run together, to within a millimeter, neither is a boundary, and it names an edge that a
  hole shares. The nearest other permit land is over 220 m away.
- The program reports `uncertain=663 violation=0`. With the fixes at longitude 11.01, it reports
  `allowed=663`. It does the same with the hole at 11.009999999999998, as an export might write
  11.01. It's right with the hole at exactly 11.01, or without the outer ring's two corners at
  latitude ±0.005.

### For the owner to decide

Each of these follows from a rule or a gap that README.md or NOTES.md gives, but could hurt a user.
All were seen in the built server.

Road that isn't there:

- **One wild fix becomes road if two poor fixes follow it.** Take fixes 0 to 30, ten seconds apart,
  at latitude 0.0098 and longitude 11.002 + 0.0001 × i. Fix 10 jumps to latitude 0.011, and 11 and
  12 have an accuracy of 150. Fix 10 isn't skipped, and the report has `violation=109`. With one
  poor fix it has none. This counts as a glitch that "slides back with no second jump", but under
  canopy it may be far more common than those words suggest.
- **A straight road measures too long, even if every fix is within its stated accuracy.** A walk of
  2000 m at 1 m/s, with each second's fix scattered independently within its accuracy, gave about
  2200 m at 5 m, and 2400 m at 20 m. README.md warns only of a receiver that strays beyond it.
- A receiver that slid 290 m off and back in 40 seconds gave `violation=523`, with no skip or gap.
- A glitch in a road's first two fixes gave a violation, 5 km from the road.
- A bridge of 49 m across a right angle gave 3 m of violation in a patch that the road goes around.
  No line of the report says where a bridge is.
- A permit's ring, repeated with one corner moved 16 m inward, is accepted as a hole. Road in the
  middle of the permit is then all violation.

Violations that go missing:

- **A bridge can hide a turn that's reported without it.** Walk 50 m past the line at an accuracy of
  20, switch off for ten minutes, and walk back. That has `violation=59`, but `violation=0` with
  `limit bridge 50`, though the bridge is only 1 m long. The turn has become a stand.
- **With a repeat width, a counted violation of 0 m can stand for a longer one.** With
  `limit repeat 20`, walk from `0,11.009` to `0,11.010046`, send `break`, and walk from `0,11.009`
  to `0,11.01022`. There's a `repeat` of 19 m of violation, but the totals have `violation=0`.
- Tracks that are almost all skipped still get totals. A road with 551 m of violation has
  `meters=0` and `violation=0` if it's sent newest first, with no error that time goes back. With
  three poor fixes in every five it has `meters=1`, even with a bridge. Every skip is reported.
- Bug 2's road is also only uncertain if the arms are two streams, since buffers aren't judged
  together as patches are.

A gap whose ends are a jump of 40 m apart stays under `limit bridge 50`, though the ticket excepts
only `break`. NOTES.md already asks about that.

### What else was tried, with no bug found

- About 15,000 random maps of permits, patches and streams, half of them with corners and fixes on
  a grid, against a separate model of land and verdict. Like the program, it took a buffer's depth
  from the nearest point of the stream.
- About 40,000 random tracks with poor fixes, pauses, glitches and breaks. Each was sent plain, with
  a bridge, and with a repeat width too. The skips were the same, and meters and gaps added up.
- 6,000 stands and 4,000 straight walks with bridges, against rules 7 and 8.
- Outlines and streams of 499,000 points, and a large patch loaded twice, with 250,000 fixes along
  the boundary and both limits. None took over 11 seconds. One fix more was refused, and so was a
  line over 16 MiB.
- Odd numbers and names, times from year 0 to 9999, time zones, CRLF, the poles, bytes that aren't
  UTF-8, and an HTTP request.
- 24 clients at once, an early error with 600,000 lines still to send, and a shutdown in mid-track.

## 2027-01-08, a second review, at a7c7f87

This one looked where the first didn't, and found two more bugs in the built server. Both cost the
user a report, and neither gives wrong totals. The code hasn't changed, so bugs 1 to 3 are still
open. Line 1, the accuracies and `end` are as above.

### Bugs, worst first

**4. A sound outline is refused as crossing itself, if two rings meet on a slanting edge and their
corners are rounded.**

- Input: this permit in place of line 1, and then fixes at `0.01,11.002` and `0.01,11.008`, 250
  seconds apart. Its second part adjoins the first part's south edge, and the two corners on that
  edge are rounded to six decimals.

      permit A 0,11 0.01,11.03 0.02,11.03 0.02,11 / 0.003333,11.01 0.003667,11.011 0,11.011 0,11.01

- Right answer: 668 m allowed. Each corner is under 4 cm from the edge, one on each side. README.md
  says that rings may touch and share edges, and NOTES.md refuses a crossing only if it's "by more
  than 20 cm".
- The only reply is `error line 1: the outline crosses itself at 0.0035000,11.0105000`. The outline
  is accepted with `0.003666` for `0.003667`, with nine decimals, or as two permits.
- A hole that shares the edge is refused too, in a permit or a patch. So is a hole that only touches
  it at a shallow angle, such as the second ring `0.003333,11.01 0.0038,11.011 0.005,11.01`.
- It's common. Of 1,000 random permits 5 to 20 km across, each with a part of 100 to 1000 m
  adjoining one side, 271 were refused at six decimals, and 24 at seven.

**5. A client that sends before it reads is cut off after a minute, far below 64 MiB.**

- Input: `permit A -1,11 -1,14 1,14 1,11` in place of line 1, and fixes 0 to 89,999, a second apart.
  Fix i is at latitude 0 and longitude 11 + 0.00001 × i, and the last three of every thirty have an
  accuracy of 150. That's 3.4 MB. Send it, wait 70 seconds, send `end`, and only then read.
- Right answer: the whole report, ending `meters=86829 fixes=90000 skipped=9000 gaps=2999`, as after
  a wait of 50 seconds. README.md says that only a client that sends more than 64 MiB has to read as
  it sends, and that silence is allowed for 15 minutes. Its own example sends before it reads.
- The connection is reset. The client gets about 2,400 of the 15,003 lines, with the last one cut
  short, and no `error` line or totals. The server's log says that it read nothing for 60 seconds.
- It needs no silence. With the usual line 1, send 100,000 fixes, ten seconds apart, at `0,10.9998`
  and `0,11.0002` in turn, at a steady 30 KB/s. That's reset after 63 seconds and 1.9 MB. Sent at
  full speed, or read as it's sent, it gets its totals.
- It takes a long report, and how long may depend on the machine's socket buffers. The first track
  survived a wait of two minutes with 30,000 fixes, and a steady 30 KB/s with 250,000.

### For the owner to decide

Each of these follows from a rule or a gap that README.md or NOTES.md gives, but could hurt a user.
All were seen in the built server.

Violations that go missing:

- **A few poor fixes that aren't skipped can excuse a whole road.** Take fixes 0 to 800, a second
  apart, at latitude 0.0107 and longitude 11.001 + 0.00001 × i. That's 77 m outside the permit, and
  has `violation=891`. If every eighth fix has an accuracy of 99, it has `violation=0`, and all of
  it is uncertain. At 101 those fixes are skipped, and it's 891 again.
- **Road can be uncertain though no allowed land is near.** Add `protected P -0.005,11.005
  -0.005,11.01 0.005,11.01 0.005,11.005`, which reaches the permit's east edge, and walk from
  `-0.003,11.00998` to `0.003,11.00998`. It has `uncertain=663 violation=0`. The road is either in
  the patch or outside the permit, and the nearest allowed land is 220 m away.
- **Two parts of one patch that overlap by under 20 cm leave an unprotected strip,** with no error.
  With an overlap of 11 cm, 668 m of road is `allowed` in the strip, and uncertain 2 m from it. The
  latter is a violation if the parts are two patches. README.md warns only of corners that miss.
- If a patch's second ring goes around its first, the first becomes a hole, and road in it is
  `allowed`. That's NOTES.md's rule, but README.md says that the second is "a further part".
- If each good fix follows an inaccurate one with the same time, as from a device with two sources,
  every fix is skipped, and the totals have `meters=0`.
- A drive at 40 km/h, with a fix each second, is all road under the usual limit of 20. But if every
  50th fix has an accuracy of 150, only the first 534 of its 3328 m are, and `violation=2432`
  becomes 0. The skips are reported.

Road that isn't there:

- **One poor fix just before a glitch turns it into road.** Take bug 1's track, but with just fixes
  100 to 129 off the road, and no accuracies of 150. If fix 99 has an accuracy of 100, the report
  has a gap, no skips and `violation=24`, though fixes 98 and 100 are 100 m and two seconds apart.
  At 101, it has `violation=0`.
- A track that's written as `LON,LAT` is all violation, 1,700 km from the permit, with no warning.

### What else was tried, with no bug found

- 6,000 squares of protected land, each whole, and divided into patches and into rings whose corners
  lie on each other's edges, at nine or more decimals. Their totals agreed, as rule 11 says.
- 4,500 maps of patches with slivers from rounding, against a separate search for unprotected land
  (rule 12). Each gave the same stretches with 4,000 crossing patches added far away.
- 13,000 walks with a repeat width, sampled against README.md's rule for a repeat.
- 21,000 random tracks with other limits on speed, pause and accuracy, and no bridge. Each reply
  was the same as from the server before `limit bridge`, as the ticket asks.
- 3,000 legs of up to 200 km all over Gabon, against Vincenty's formula.
- 2,500 outlines whose rings cross by 30 cm or more, with long edges and short. All were refused.
- Large maps of overlapping circles, holes, checkerboards, strips, branches and doubled points, each
  in under 20 seconds. A stream of 400,000 points with a buffer of 10 km was slow, at 100 seconds
  for 30,000 fixes, but no real map is likely to have one.
- A track of three million fixes, which took 4 MB of memory. A leap second, lines after `end`, a
  slow reader, and 400 idle clients. Five clients that each used up their minute of work didn't hold
  up a sixth.
