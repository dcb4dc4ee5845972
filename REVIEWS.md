# Reviews

## 2027-01-08, at d84821f
Tried on the built server: odd values of `at` and `reason`, each role and a stranger, a repeated key
request, call-offs racing the countdown, kills and outages, a pause, a disk that refuses writes, and 100
walls of 256 working players set for one time (the last was under 0.2 s late). Also some 700,000 drawn
scenes on ordinary walls, and 14,000 scenes of 64 windows on odd ones (the slowest took 0.24 s). The
clock was set in a simulation only, and going back to an older build wasn't tried. Two bugs were found.

Below, panels are 1920 by 1080 and are named p0, p1 and so on, row by row. An area is (x, y, width,
height). A picture has its area's size, and so does `min_size` unless it's given. In each case, start
with every panel working, show the scene, and then have the panels report `failed`.

### Bug 1. A critical window is moved behind the frames, though a working panel is empty
**Input.** Three panels in a column at y 0, 1160 and 2320, with frames of 40 all round. `map` is
critical at (40, 1200, 1920, 1070), and `ticker` is critical at (40, 40, 1920, 90). p0 fails.

**Right answer.** `ticker` is shown whole on p2, which has nothing on it, as at (40, 2360, 1920, 90).
That's what happens if `map` is 1080 high. SPEC.md has important windows moved onto working areas, and
NOTES.md says that a moved one "keeps its edges off the frames if it can".

**What it did.** `ticker` went to (40, 2270, 1920, 90). p1 draws 10 of its 90 rows, the other 80 are
behind the frames, and p2 gets no tiles. The report just says `moved`, so nobody is told that it can't be
read. With `map` 1079 high and `ticker` 81 high, one row is drawn. Gaps between panels do the same: with
frames of 10 and gaps of 200, 10 rows of a 200-row ticker were drawn.

### Bug 2. A critical window is shrunk, or even hidden, because the scene has a normal one
**Input.** Three by two panels with no frames. `clock` is critical at (0, 1080, 1920, 1080). `alarms` is
critical at (3840, 0, 1920, 2160), with a minimum of 480 by 540. `news` is normal at (0, 0, 3840, 1080),
with a minimum of 1920 by 540. p2, p3 and p5 fail.

**Right answer.** Both critical windows keep their size, `clock` on p0 and `alarms` on p1 and p4, and
`news` is hidden. That's where they go if the scene has no `news`. NOTES.md says that critical and
important windows shrink to keep each other visible, "and never for a normal window". README.md says
that a normal one "gets what's left".

**What it did.** `alarms` was shrunk to a quarter of its area, at (2880, 0, 960, 1080), while `news` got
(0, 0, 2880, 810). About one drawn scene in 1,000 had a critical or important window shrunk like this.

Two more inputs, with no frames:
- **One death is enough.** Four panels in a row, with `map` important at (0, 0, 3840, 1080), `alarms`
  critical on p2 with a minimum of 960 by 540, and `news` normal on p3. p0 fails. `alarms` was shrunk to
  its minimum, and `news` was hidden anyway. Without `news`, both others keep their size.
- **Hidden.** Six by three panels. In this order, `c1` (0, 2160, 3840, 1080), `c2` (3840, 1080, 4800,
  1620), `c3` (7680, 0, 3840, 1080) and `c4` (1920, 0, 1920, 2160) are critical, and `news` is normal on
  p17. p4, p6 and p15 fail. `c4` was hidden, and `news` stayed as arranged. Without `news`, all four are
  shown at full size. README.md does allow a missed packing at this size, but here the program finds it
  unless the normal window is there.

### Known gaps, for the owner to decide
README.md or NOTES.md names each of these, and each could hurt a user.
- **One wall starting up makes another's set time late.** An uneven wall of 256 panels came on 4 seconds
  before a two-panel wall's `at`. That wall's `switch_at` was 10.8 s after its `at`, where the ticket
  allows half a second, and its check-ins waited for up to 11 s.
- **A player can switch to a cue that was called off.** p0 heard the time 0.9 s before it. Then p1
  withdrew its report, and the call-off got 204. If p0 checks in once a second, as README.md says to, it
  shows that scene until its next check-in. The ticket says that such a cue never comes on.
- **While the disk refuses writes, a cue can't be called off, and comes on when there's room.** The
  call-off got 507, and so did a report of failure. Once there was room, the overdue scene came on, with
  that panel still `working`, as its player hadn't reported again.
- **Setting the clock back in the last 3 seconds brings a scene on early.** Set back an hour, it came on
  an hour before its `at`. The ticket allows this.
- **A critical window can be hidden though all would fit,** with five of them or over 16 panels. On six
  by three panels with p0 and p10 dead, the last of (0, 0, 1920, 2160), (7680, 540, 3840, 2160) and
  (3840, 540, 3840, 2160) was hidden, with no dead panel under it. Listed in reverse, all are shown.
- **An important window that's two thirds visible can be hidden by a later one.** On four panels in a
  row, one covers p0 to p2, and a later one is on p3. p0 and p3 fail. The second took p2, and the first
  was hidden.
- **A 1 by 1 picture across three panels** lights only the middle one, and is reported `as_arranged`. An
  alarm that's one block of color could be sent that way.
