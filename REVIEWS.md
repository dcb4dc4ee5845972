# Reviews
The four bugs below have since been fixed, and so has the thin panel that hid a window.

## 2027-01-08, at d84821f
Tried on the built server: odd values of `at` and `reason`, each role and a stranger, a repeated key
request, call-offs racing the countdown, kills and outages, a pause, a disk that refuses writes, and 100
walls of 256 working players set for one time (the last was under 0.2 s late). Also some 700,000 drawn
scenes on ordinary walls, and 14,000 scenes of 64 windows on odd ones (the slowest took 0.24 s). The
clock was set in a simulation only, and going back to an older build wasn't tried. Two bugs were found.

Below, panels are 1920 by 1080 and are named p0, p1 and so on, row by row. An area is (x, y, width,
height). A picture has its area's size, and so does `min_size` unless it's given. In each case, start
with every panel working, show the scene, and then have the panels report `failed`.

### Bug 1. A critical window is moved behind the frames, though a working panel is empty
**Input.** Three panels in a column at y 0, 1160 and 2320, with frames of 40 all round. `map` is
critical at (40, 1200, 1920, 1070), and `ticker` is critical at (40, 40, 1920, 90). p0 fails.

**Right answer.** `ticker` is shown whole on p2, which has nothing on it, as at (40, 2360, 1920, 90).
That's what happens if `map` is 1080 high. SPEC.md has important windows moved onto working areas, and
NOTES.md says that a moved one "keeps its edges off the frames if it can".

**What it did.** `ticker` went to (40, 2270, 1920, 90). p1 draws 10 of its 90 rows, the other 80 are
behind the frames, and p2 gets no tiles. The report just says `moved`, so nobody is told that it can't be
read. With `map` 1079 high and `ticker` 81 high, one row is drawn. Gaps between panels do the same: with
frames of 10 and gaps of 200, 10 rows of a 200-row ticker were drawn.

### Bug 2. A critical window is shrunk, or even hidden, because the scene has a normal one
**Input.** Three by two panels with no frames. `clock` is critical at (0, 1080, 1920, 1080). `alarms` is
critical at (3840, 0, 1920, 2160), with a minimum of 480 by 540. `news` is normal at (0, 0, 3840, 1080),
with a minimum of 1920 by 540. p2, p3 and p5 fail.

**Right answer.** Both critical windows keep their size, `clock` on p0 and `alarms` on p1 and p4, and
`news` is hidden. That's where they go if the scene has no `news`. NOTES.md says that critical and
important windows shrink to keep each other visible, "and never for a normal window". README.md says
that a normal one "gets what's left".

**What it did.** `alarms` was shrunk to a quarter of its area, at (2880, 0, 960, 1080), while `news` got
(0, 0, 2880, 810). About one drawn scene in 1,000 had a critical or important window shrunk like this.

Two more inputs, with no frames:
- **One death is enough.** Four panels in a row, with `map` important at (0, 0, 3840, 1080), `alarms`
  critical on p2 with a minimum of 960 by 540, and `news` normal on p3. p0 fails. `alarms` was shrunk to
  its minimum, and `news` was hidden anyway. Without `news`, both others keep their size.
- **Hidden.** Six by three panels. In this order, `c1` (0, 2160, 3840, 1080), `c2` (3840, 1080, 4800,
  1620), `c3` (7680, 0, 3840, 1080) and `c4` (1920, 0, 1920, 2160) are critical, and `news` is normal on
  p17. p4, p6 and p15 fail. `c4` was hidden, and `news` stayed as arranged. Without `news`, all four are
  shown at full size. README.md does allow a missed packing at this size, but here the program finds it
  unless the normal window is there.

### Known gaps, for the owner to decide
README.md or NOTES.md names each of these, and each could hurt a user.
- **One wall starting up makes another's set time late.** An uneven wall of 256 panels came on 4 seconds
  before a two-panel wall's `at`. That wall's `switch_at` was 10.8 s after its `at`, where the ticket
  allows half a second, and its check-ins waited for up to 11 s.
- **A player can switch to a cue that was called off.** p0 heard the time 0.9 s before it. Then p1
  withdrew its report, and the call-off got 204. If p0 checks in once a second, as README.md says to, it
  shows that scene until its next check-in. The ticket says that such a cue never comes on.
- **While the disk refuses writes, a cue can't be called off, and comes on when there's room.** The
  call-off got 507, and so did a report of failure. Once there was room, the overdue scene came on, with
  that panel still `working`, as its player hadn't reported again.
- **Setting the clock back in the last 3 seconds brings a scene on early.** Set back an hour, it came on
  an hour before its `at`. The ticket allows this.
- **A critical window can be hidden though all would fit,** with five of them or over 16 panels. On six
  by three panels with p0 and p10 dead, the last of (0, 0, 1920, 2160), (7680, 540, 3840, 2160) and
  (3840, 540, 3840, 2160) was hidden, with no dead panel under it. Listed in reverse, all are shown.
- **An important window that's two thirds visible can be hidden by a later one.** On four panels in a
  row, one covers p0 to p2, and a later one is on p3. p0 and p3 fail. The second took p2, and the first
  was hidden.
- **A 1 by 1 picture across three panels** lights only the middle one, and is reported `as_arranged`. An
  alarm that's one block of color could be sent that way.

## 2027-01-08, second review, at bc755ce
This looked where the first didn't, all on the built server. Two more bugs were found, and the first
review's two are still open. The notation is as above.

Tried: walls of mixed panels, up to 4,900 players checking in while walls start up or the service is
paused, one player flooding it, and flapping at a switch. Also some 200,000 drawn scenes, each compared
with itself less a panel or its important windows, or with the empty room that there was.

Nothing was wrong with these:
- Crops on 300 walls of turned, framed and finer screens, drawn pixel by pixel as a player would.
- Misspelled and repeated fields, odd paths, and 500 of the largest scenes. With the longest sources, the
  largest wall took 6,400 check-ins a second.
- Data from three older builds. The build from before set times refused data with an `at`, and left it whole.
- A second server on the same data, a link to it, and each file cut, changed or removed. The server
  refused to start or lost nothing, except that a journal cut in half after a kill lost its later changes,
  with just a line in the log. If the folder is swapped for a copy while in use, writes go to the old one.

The clock wasn't set, and the disk wasn't filled.

### Bug 3. A critical window hangs off the edge of the wall, and is reported `as_arranged`
**Input.** Two panels in a column, p0 at (0, 0) and p1 at (0, 1080), and beside them p2 at (1920, 0) with
`rotation` 90. There are no frames, and all three work. p2 ends at y 1920, with bare wall below it.
`ticker` is critical at (0, 1960, 3000, 200), with a minimum of 1500 by 100.

**Right answer.** `ticker` is `moved` to where all of it shows, as at (0, 1720, 3000, 200). The strip under
p2 isn't a gap between panels, and NOTES.md says that "the wall's outside" is treated as a dead panel is.
README.md calls a window that's in place but partly on no panel `obscured`. If p2's `width` is 1880, so
that the strip is 280 high and not 240, the program does move it.

**What it did.** It reported `as_arranged`. p1 draws 1,920 of the picture's 3,000 columns, and nobody draws
the rest. A normal window at (1900, 1960, 1100, 200) had 20 of 1,100 drawn, and was `as_arranged` too.

**A death can put a window there.** Three panels in a row from y 0 are 1200, 1080 and 1200 high. `ticker`
is critical at (3840, 1070, 1920, 130), and p2 fails. It was `moved` to (1920, 1070, 1920, 130), where 10
of its 130 rows are drawn and the rest are below p1. p0 was empty. This is like bug 1, but needs no frames.

### Bug 4. Players that check in on time are marked `silent` while other walls start up
**Input.** 40 walls of 8 by 8 panels have `silence_seconds` 2. Each shows a critical window that fills it,
with a minimum of half each side. Every player has its own connection, and checks in as `working` once a
second, or as soon as its last reply comes if that's later.

Four more walls have 16 by 16 panels with frames of 10, on a pitch of 1960 by 1120, each up to 19 off in
x and y. Each shows 64 critical windows of 3840 by 2160, with minimums of 192 by 108. Their players have
gone silent, and all come back within one second. That's 3,584 players, of the 5,000 that README.md allows.

**Right answer.** The 40 walls' check-ins are delayed, and nothing on them changes. Rule 9 says that a
player "that checks in on time is never marked dead". README.md says of this very delay that it "doesn't
count as silence", and that the service's own stalls and refusals don't.

**What it did.** In two runs of two, some players were marked `silent` about 12 s in: 6 were seen in one,
and 14 in the other. Those that I traced had sent a check-in on time, which waited about 11 s and got 200.
One wall's critical window was **hidden**, and others were shrunk, until those check-ins were answered.

**The default of 10 seconds isn't safe either.** With 16 of the small walls and 15 of the large (4,864
players), and players that give up on a reply after 5 s and try again, one was marked `silent` about 50 s
in, in two runs of two. It had kept checking in, and got 503s. Its wall's critical window was shrunk.

It takes a heavy load, and the players shared the server's four cores. It didn't happen with one large
wall, with 20 small walls in the first input, with 60 of them at 3 seconds, or after a pause of 5 s.

### More on bug 2
An important window does the same, even when it's hidden itself. On four by two panels, `line` is critical
at (0, 1080, 5760, 1080) with a minimum of 2880 by 540, `map` is critical at (5760, 0, 1920, 2160), and
`news` is important at (0, 0, 3840, 1080). p3 and p4 fail. `news` was hidden, and `line` was shrunk to its
minimum. Without `news`, it gets 3840 by 720. This was rare, at 5 in 85,000 crowded scenes.

### More known gaps, for the owner to decide
- **Adding one thin panel can hide a critical window on a healthy wall.** Two by two panels have gaps of
  30, and a critical window fills them, with a minimum of 2400 by 1350. A strip of 3870 by 100 was added
  below. The gaps then counted as holes, and the window went from `as_arranged` to `hidden`.
- **A repair can hide a critical window,** and a release gives no warning as a hold does. Four by three
  panels have these critical windows: (5760, 0, 1920, 2160), one on each of p11, p6, p9, p10 and p8,
  (0, 0, 5760, 1080) and (0, 1080, 3840, 1080). Those on p6, p9 and p10 may shrink to 960 by 540. With p0
  and p4 dead, all were shown. When p0 came back, or was released from a hold, the last was hidden.
- **A scene can come on with a player that never loaded it.** On two panels, p1 is held as flapping, and
  the cued scene has a critical window that needs both. p1 wasn't waited for, and both players were told
  to switch to no tiles. The hold then ended, and each got its half at its next check-in.
- **A loose cable can hold up a switch for as long as it flaps,** with `settle_seconds` at its default of
  0. A panel under a critical window failed or came back every 1.5 s, and all working players reported
  ready at once each time. The scene hadn't come on after 30 s.
- **A late player brings a set time on whenever it's ready.** The wall stayed on the old scene past `at`.
  Once that player reported, the call-off got 409. NOTES.md has this as its open question.
