# Reviews

## 2027-01-08, at f0cf52d

Three bugs were found, each in the built server. In the cases below, line 1 is
`permit A -0.01,11 -0.01,11.01 0.01,11.01 0.01,11` and every accuracy is 5, unless others are given.
The last line is `end`.

### Bugs, worst first

**1. A short glitch is reported as a violation if three poor fixes fall in it.**

- Input: fixes 0 to 300, a second apart. Fix i is at latitude 0.0096 and longitude
  11.005 + 0.00001 × i. But fixes 100 to 149 are at latitude 0.0105, which is 100 m off, and 120 to
  122 of those have an accuracy of 150.
- Right answer: all 50 are skipped, and `violation=0`, by rule 9 of NOTES.md. The glitch lasts 49
  seconds, begins and ends with a jump, and its fixes agree with each other. Its first three are far
  out of reach. It's none of the glitches that README.md says can't be told from road.
- The program skips only 23, and reports `meters=29 entry=0.0105000,11.0062300 land=outside
  verdict=violation`. With `limit bridge 200` it also draws road out to the glitch, and has
  `violation=81`. With two poor fixes, or none, it's right.

**2. Road deep in one stream's buffer is only uncertain, inside a bend or between branches.**

- Input: `stream S 30 0.00024,11.001 0.00024,11.009 -0.00024,11.009 -0.00024,11.001`, and then fixes
  at `0,11.002` and `0,11.008`, 250 seconds apart.
- Right answer: 668 m of violation with `breach=buffer:S`, by rule 2 and README.md's meanings of the
  verdicts. The road is 26.5 m from each arm of the stream, so all the land between them is buffer.
  The buffer's nearest boundary is 56 m away, which is eleven accuracies. There's just one stream,
  so judging each buffer "by its own stream alone" doesn't excuse it.
- The program reports `meters=668 ... land=buffer:S verdict=uncertain`, and `violation=0`. It does
  the same if the arms are two branches, with `/` between them.

**3. A hole that misses its permit's edge by under a millimeter leaves a hairline of permit.**

- Input: this permit in place of line 1, and then fixes at `-0.003,11.01002` and `0.003,11.01002`,
  250 seconds apart. The hole's east edge is 0.1 mm from the permit's.

      permit A -0.01,11 -0.01,11.01 -0.005,11.01 0.005,11.01 0.01,11.01 0.01,11 / -0.005,11.005 -0.005,11.009999999 0.005,11.009999999 0.005,11.005

- Right answer: 663 m of violation with `breach=outside`. NOTES.md says that where two edges of one
  outline run together, to within a millimeter, neither is a boundary, and it names an edge that a
  hole shares. The nearest other permit land is over 220 m away.
- The program reports `uncertain=663 violation=0`. With the fixes at longitude 11.01, it reports
  `allowed=663`. It does the same with the hole at 11.009999999999998, as an export might write
  11.01. It's right with the hole at exactly 11.01, or without the outer ring's two corners at
  latitude ±0.005.

### For the owner to decide

Each of these follows from a rule or a gap that README.md or NOTES.md gives, but could hurt a user.
All were seen in the built server.

Road that isn't there:

- **One wild fix becomes road if two poor fixes follow it.** Take fixes 0 to 30, ten seconds apart,
  at latitude 0.0098 and longitude 11.002 + 0.0001 × i. Fix 10 jumps to latitude 0.011, and 11 and
  12 have an accuracy of 150. Fix 10 isn't skipped, and the report has `violation=109`. With one
  poor fix it has none. This counts as a glitch that "slides back with no second jump", but under
  canopy it may be far more common than those words suggest.
- **A straight road measures too long, even if every fix is within its stated accuracy.** A walk of
  2000 m at 1 m/s, with each second's fix scattered independently within its accuracy, gave about
  2200 m at 5 m, and 2400 m at 20 m. README.md warns only of a receiver that strays beyond it.
- A receiver that slid 290 m off and back in 40 seconds gave `violation=523`, with no skip or gap.
- A glitch in a road's first two fixes gave a violation, 5 km from the road.
- A bridge of 49 m across a right angle gave 3 m of violation in a patch that the road goes around.
  No line of the report says where a bridge is.
- A permit's ring, repeated with one corner moved 16 m inward, is accepted as a hole. Road in the
  middle of the permit is then all violation.

Violations that go missing:

- **A bridge can hide a turn that's reported without it.** Walk 50 m past the line at an accuracy of
  20, switch off for ten minutes, and walk back. That has `violation=59`, but `violation=0` with
  `limit bridge 50`, though the bridge is only 1 m long. The turn has become a stand.
- **With a repeat width, a counted violation of 0 m can stand for a longer one.** With
  `limit repeat 20`, walk from `0,11.009` to `0,11.010046`, send `break`, and walk from `0,11.009`
  to `0,11.01022`. There's a `repeat` of 19 m of violation, but the totals have `violation=0`.
- Tracks that are almost all skipped still get totals. A road with 551 m of violation has
  `meters=0` and `violation=0` if it's sent newest first, with no error that time goes back. With
  three poor fixes in every five it has `meters=1`, even with a bridge. Every skip is reported.
- Bug 2's road is also only uncertain if the arms are two streams, since buffers aren't judged
  together as patches are.

A gap whose ends are a jump of 40 m apart stays under `limit bridge 50`, though the ticket excepts
only `break`. NOTES.md already asks about that.

### What else was tried, with no bug found

- About 15,000 random maps of permits, patches and streams, half of them with corners and fixes on
  a grid, against a separate model of land and verdict. Like the program, it took a buffer's depth
  from the nearest point of the stream.
- About 40,000 random tracks with poor fixes, pauses, glitches and breaks. Each was sent plain, with
  a bridge, and with a repeat width too. The skips were the same, and meters and gaps added up.
- 6,000 stands and 4,000 straight walks with bridges, against rules 7 and 8.
- Outlines and streams of 499,000 points, and a large patch loaded twice, with 250,000 fixes along
  the boundary and both limits. None took over 11 seconds. One fix more was refused, and so was a
  line over 16 MiB.
- Odd numbers and names, times from year 0 to 9999, time zones, CRLF, the poles, bytes that aren't
  UTF-8, and an HTTP request.
- 24 clients at once, an early error with 600,000 lines still to send, and a shutdown in mid-track.
