# Video Wall Tile Director

An operations room shows dashboards across a wall of screens, and each screen is driven by a small
player of its own. This HTTP service tells each player which part of each picture to draw, and when to
change scene. When a screen dies, the service moves the windows that matter onto working screens, and
reports whatever it had to shrink or hide.

## The words that it uses
- A **wall** is made of **panels**, each of which is one screen. A panel has **glass**, which shows the
  picture, and may have a **frame** around that. An **installer** sets the wall up.
- A **player** drives one panel. It **checks in** every second to say whether the panel works, and the
  reply tells it what to draw. A panel is **dead** if it has failed or its player has gone silent.
- A **window** is one picture at one place on the wall, and a **scene** is a saved set of windows. An
  **operator** arranges those. Installers and operators together are the **staff**.
- A **tile** is the part of one window that falls on one panel. Its **crop** is the part of the picture
  to draw, and its **target** is where that goes on the screen.
- To **cue** a scene is to make it the wall's **next** one. The players load it, and each reports that
  it's **ready**. The service then gives them all one **switching time**, when it becomes **current**.
  A cue may have a **set time**, and the scene then waits until that.
- A **revision** is a number for one layout of a scene. The scene gets a new one when it's cued, and
  whenever its windows are rearranged or the panels are changed. A player is ready for one revision.
- A **hold** keeps a panel out of service, so that it counts as dead. Staff can hold a bad panel, and the
  service can hold one that's **flapping**, which means that it keeps dying and coming back.

## Running it
Build the service and start it, with a token for each member of staff:

```sh
stet build
export INSTALLER_TOKENS=ida:installer-token-change-me OPERATOR_TOKENS=otto:operator-token-change-me
tmp/main
```

It listens on `HOST` and `PORT` (127.0.0.1:8080), and keeps its data in `DATA` (data/). Each token
setting is a comma-separated list of `name:token`, and `OPERATOR_TOKENS` may be left out. The log has
a line for each write, and that includes every check-in.

### A first wall
Run these in order, in another shell. They need `curl`, and a service that has no wall named `ops`.

First the installer sets up two panels side by side, and issues a key for each one's player. The players
then check in. The long `silence_seconds` saves them from having to do that every second.

```sh
call() { curl -s -X "$2" "127.0.0.1:8080$3" -H "Authorization: Bearer $1" ${4:+--json} ${4:+"$4"}; echo; }
installer=installer-token-change-me operator=operator-token-change-me

call $installer PUT /walls/ops '{"silence_seconds": 3600, "panels": [
  {"id": "a", "x": 0,    "y": 0, "width": 1920, "height": 1080, "frame": {"left": 10, "right": 10}},
  {"id": "b", "x": 1940, "y": 0, "width": 1920, "height": 1080, "frame": {"left": 10, "right": 10}}]}'
a=$(call $installer POST /walls/ops/panels/a/key | sed 's/.*"key":"\([^"]*\)".*/\1/')
b=$(call $installer POST /walls/ops/panels/b/key | sed 's/.*"key":"\([^"]*\)".*/\1/')
for key in $a $b; do call $key POST /player/check-in '{"health": "working"}'; done
```

Next the operator saves a scene with one window across both panels, and cues it. That's the wall's
first revision, and both players report that they're ready for it.

```sh
call $operator PUT /walls/ops/scenes/day '{"windows": [{"id": "alarms", "priority": "critical",
  "picture": {"source": "https://dash.example/alarms", "width": 3860, "height": 1080},
  "area": {"x": 10, "y": 0, "width": 3860, "height": 1080}, "min_size": {"width": 960, "height": 260}}]}'
call $operator POST /walls/ops/cue '{"scene": "day"}'
for key in $a $b; do call $key POST /player/ready '{"revision": 1}'; done
call $b POST /player/check-in '{"health": "working"}'
```

The last reply is the one below, though your times will differ. It tells b's player to draw the right
half of the picture from `switch_at`. Panel a draws columns 0 to 1919, and the 20 columns between the
two crops are behind the frames.

```json
{
  "now": "2027-01-08T09:00:00.020Z", "wall": "ops", "panel": "b", "held": false,
  "current": null,
  "next": {
    "scene": "day", "revision": 1, "is_ready": true, "switch_at": "2027-01-08T09:00:03.000Z",
    "tiles": [{
      "window": "alarms",
      "picture": {"source": "https://dash.example/alarms", "width": 3860, "height": 1080},
      "crop": {"x": 1940, "y": 0, "width": 1920, "height": 1080},
      "target": {"x": 0, "y": 0, "width": 1920, "height": 1080},
      "rotation": 0
    }]
  }
}
```

Once the scene is on, panel a fails. The wall's report then says that `alarms` was `shrunk`, and is shown
on b alone.

```sh
sleep 3
call $a POST /player/check-in '{"health": "failed"}'
call $operator GET /walls/ops
```

## The API
Bodies are JSON, and callers send `Authorization: Bearer TOKEN`. An installer may do all that an
operator may. An error is `{"error": CODE, "message": …}`. Names are 1 to 64 of a-z, 0-9, - and _.

| Who | Request | What it does |
|-|-|-|
| Installer | `PUT`, `DELETE /walls/:wall` | Sets up or removes a wall |
| Installer | `POST /walls/:wall/panels/:panel/key` | Issues the player's `key`, and revokes its old one |
| Operator | `GET /walls` | Lists the walls |
| Operator | `GET /walls/:wall` | Reports each panel's health, the `holds`, and the `current` and `next` scenes |
| Operator | `PUT`, `DELETE /walls/:wall/panels/:panel/hold` | Holds a panel out of service for `{"reason": …}`, or releases it |
| Operator | `GET /walls/:wall/scenes` | Lists the scenes |
| Operator | `GET`, `PUT`, `DELETE /walls/:wall/scenes/:scene` | Reads, saves or removes a scene |
| Operator | `POST`, `DELETE /walls/:wall/cue` | Makes `{"scene": …}` the next scene, perhaps `at` a set time, or calls that off |
| Player | `POST /player/check-in` | Takes `{"health": "working"}` or `"failed"`, and says what to draw |
| Player | `POST`, `DELETE /player/ready` | Says that it's ready for `{"revision": …}`, or no longer is |
| Anyone | `GET /healthz` | Says that the service is up |

There may be 100 walls, each with 256 panels and 500 scenes of 64 windows.

### Panels
A wall is measured in whole *wall units*, rightward and downward from its top left. Use the pixel of
its coarsest screen as the unit.

| Field | Meaning |
|-|-|
| `x`, `y` | The top left corner of the panel as it hangs, frame included |
| `width`, `height` | Its glass, when it's upright |
| `frame` | Optional widths of its `top`, `right`, `bottom` and `left`, when it's upright |
| `rotation` | How far it's turned clockwise: 0 (the default), 90, 180 or 270 |
| `resolution` | Its `width` and `height` in pixels, if it has more than one for each unit |

A panel is dead if it's held, or its health isn't `working`. It's `unseen` before its first check-in,
`failed` if its player says so, and `silent` after the wall's `silence_seconds` (10 by default) without
one. Setting the wall up again with a lower value applies it at once, and a higher one from each
player's next check-in.

### Gaps and edges
A window may span frames, narrow gaps and small steps. Any other bare wall counts as a dead panel does,
whether it's a hole, such as the place of a missing panel, or a strip or a notch beyond the panels.
Both limits go by a panel's size with its frame, and are rounded down.

- **A gap** between panels may be up to **a quarter** of the shortest side of the panels beside it. That's
  270 between two of 1920 by 1080, and 25 between one of those and a strip that's 100 high. The
  crossing of two such gaps may be spanned too.
- **A step** in the wall's edge may be up to **a fiftieth** of a panel's shortest side, which is 21 for
  one of 1920 by 1080. A window may overhang a panel by that much, to be level with another panel's edge.

### Holds
Hold a panel whose screen is cracked, say, or whose player never reports ready. It counts as dead at
once, in both scenes and even while a switch has its time, though its health is still recorded. The
hold outlasts a restart, a new key and a new setup. It ends when staff release it or remove the panel.
Both routes reply with the wall's report, whose `holds` has each one's `reason`, `since` and `by`.

| Field | Meaning |
|-|-|
| `reason` | 1 to 200 characters. The hold replaces any that the panel has |
| `force` | If it's true, the hold is made even if it hides a critical window that's now shown in either scene. Otherwise that gets 409 `would_hide_critical`, and the message names the windows |
| `preview` | If it's true, nothing changes, and the reply is the report that a forced hold would give |

A wall's setup may have `settle_seconds`, up to 3600. A panel that goes from `working` to `failed` or
`silent` three times within that is held automatically, with the `reason` "flapping" and a null `by`.
Deaths while it's held don't count, and a release clears its count. Such a hold ends when:
- the panel has been `working` for `settle_seconds` without a break, or
- staff release it, or replace it with their own, or
- the panel is `working` and the room needs it, because the current scene has a critical window
  hidden, or no other panel is both working and unheld.

A new `settle_seconds` applies at once. The default is 0, which turns this off and ends any such holds.

### Windows
A window stretches its `picture` over its `area`, and may be shrunk as far as its `min_size`. When a
panel dies or comes back, the current scene is rearranged at once, without waiting for the players.

| `priority` | When a panel under it dies |
|-|-|
| `critical` | It's moved or shrunk onto working panels. If there's no room, it's hidden |
| `important` | The same, after the critical ones. If there's no room, it may stay, as a normal one does |
| `normal` | It stays while any of it shows, unless a higher one needs its place. Then it gets what's left |

A critical or important window is never hidden or made smaller because the scene has a normal one. A
normal one keeps its place if the others do as well elsewhere. Nor is a critical window shrunk for an
important one that ends up hidden. A moved or shrunk window is never left mostly behind frames or in
gaps while one panel has empty glass for all of it.

On a wall of up to 16 panels, with up to four windows that are critical or important, those are all
shown on working panels whenever they can all fit at sizes that they may have. If it has up to four
critical windows, those are all shown whenever they can fit by themselves, whatever others there are.

The report gives each window's place as `arranged` and as `shown`, the `dead_panels` under the first,
and an `outcome`: `as_arranged`, `obscured` (in place, but partly on a dead panel or on none),
`moved`, `shrunk` (and maybe moved) or `hidden`. `next.waiting_for` lists who holds up a switch.

### Cueing a scene for a set time
Give the cue an `at`, by the service's clock. It needs its date, and a `Z` or an offset from UTC. This
goes on from the first wall above. It saves a blank scene and cues it for 10 seconds from now, and the
one working player reports ready. The second form of `date` is for macOS.

```sh
call $operator PUT /walls/ops/scenes/night '{"windows": []}'
at=$(date -u -d '+10 seconds' +%FT%TZ 2>/dev/null || date -u -v+10S +%FT%TZ)
revision=$(call $operator POST /walls/ops/cue "{\"scene\": \"night\", \"at\": \"$at\"}" |
  sed 's/.*"revision":\([0-9]*\).*/\1/')
call $b POST /player/ready "{\"revision\": $revision}"
sleep 11
call $operator GET /walls/ops  # The current scene is now night.
```

The scene is the next one at once, and players load it as usual. The report has the time as `next.at`,
which is null for an ordinary cue. `switch_at` stays null until 3 seconds before, and the wall then
changes at `at`, or within half a second after.

- **Check `next.waiting_for` beforehand.** The scene still waits for its players, and if one is late,
  it comes on 3 seconds after the last report. A rearrangement has them report again.
- Until there's a `switch_at`, you can call the cue off or replace it. After that you get 409
  `switch_under_way`.
- There's only one next scene, so **any new cue drops the one that was waiting.** If you cue a drill at
  17:00, cue the night scene again afterwards.
- The time outlasts a restart and any rearranging. If the service is down when the 3 seconds should
  start, or its clock jumps past that, they start as soon as they can.
- An `at` that isn't a time gets 400. One that's past, or under 3 seconds ahead, gets 422 `too_soon`.
  Neither changes anything.

### What a player does
1. Check in every second. The reply has the service's time as `now`, and `current` and `next`, each
   of which is null or has a `revision` and `tiles`.
2. Draw `current.tiles` on black. For each, take `crop` from the picture, turn it clockwise by
   `rotation`, and scale it to fill `target`, which is in the screen's own pixels.
3. If `next.is_ready` is false, load `next.tiles` and report ready with `next.revision`, even if
   there are no tiles. After a restart, withdraw that report until they're loaded again.
4. Switch at `next.switch_at`, by the service's clock. The latest reply always wins, so don't switch
   if the time has gone back to null.
5. While the reply's `held` is true, there are no tiles, so show black. Keep checking in with the
   panel's true health, but skip step 3, since a report of ready gets 409 `panel_not_working`.

## Limits to plan for
### Where windows go
- **A critical window can be hidden though all would fit,** if there are five critical windows or more,
  or over 16 panels. There, even a repair or a release can hide one, and neither gives a warning.
- **No room is kept for a partly dark window.** An important window with no wholly working place stays
  only if no other has moved into its area, even a later one that could have shrunk elsewhere.
- **A hidden window may still cost a little.** In about five crowded scenes in a million, some critical
  window would be larger if an important one that ends up hidden were left out of the scene.
- **A very intricate wall gets a quicker and plainer plan,** so that a death is recorded on a wall of any
  shape. On 256 long panels in a staircase, say, windows may be smaller or further from their places
  than they need be.
- **A missing thin panel's place may count as a gap,** which a critical window may span. That happens if
  it lies between two large panels that are within a quarter of their shortest side.
- **A picture with very few pixels may leave panels black,** since a pixel is never repeated. A 1 by 1
  picture across three panels lights only the middle one, and is still reported `as_arranged`.

### Switching scenes
- **A player goes by its last reply.** After a rearrangement, neighbors may disagree until each has
  checked in again. If a switching time is withdrawn at the last moment, a player that hasn't heard
  switches alone, even to a scene that was then called off. Its next check-in puts that right.
- **A player that never reports ready holds up a switch** until staff call it off or hold the panel. If
  it reports long after a set time, the scene comes on then, and it's too late to call that off.
- **With `settle_seconds` at 0, a flapping panel can hold up a switch** until staff hold it, since each
  rearrangement has the players report again.
- **A panel whose automatic hold ends as a scene comes on gets tiles that it hasn't loaded.** That happens
  if the scene would have a critical window hidden. Its neighbors' tiles may change too.
- **A large wall starting up can make another wall's set time late.** One test saw 11 seconds.
- **Many walls with one set time get their switching times in turn,** which takes up to 5 ms each at the
  largest size. So 100 of those may use up the half second, as may a stall.
- **Setting the clock back in the last 3 seconds brings a scene on before its set time.**

### Load
- **One service takes about 5,000 check-ins a second** at the largest size, for all of its walls
  together. That's 5,000 players at one a second, though the API allows 25,600. Nothing limits a
  player's rate, so one that checks in too often uses up the others' share.
- **A wall that's starting up delays every wall's check-ins,** since each panel that comes on rearranges
  it. An uneven wall of 256 panels that starts all at once can delay them by 10 to 20 seconds, or twice
  that if its scene has windows of mixed priorities. That doesn't count as silence, but a player that
  really has died is found only once it's over.
- **Nobody is marked silent for as long as an overload lasts.** While some 200 players' requests are
  running at once, others may be queued where the service can't see whose they are. One faulty player
  with that many connections is enough. Reports of failure are still taken.
- **Hundreds of staff requests at once could keep check-ins waiting unseen,** since only players'
  requests count toward an overload. A punctual player could then be marked silent.

### Saved data
- **A full disk refuses a report of failure, and a call-off too.** Both get 507. The panel keeps its
  windows until its death can be saved, and the cue comes on once there's room, even after its set time.
- **Leave the data's folder alone.** A journal that's cut short after a crash loses its later changes,
  with just a line in the log. If the folder is swapped while it's in use, writes go to the old one.
- **A layout that an older build saved stands** until its wall is next rearranged, cued or set up. If a
  window in it hangs off the wall where it was arranged, that's reported as `obscured`.
- **An older build may not open the data.** One from before holds can't once this one has saved a wall.
  One from before set times may refuse it once a cue has had an `at`.

## What's proved, and what's tested
The proofs are about what the service records and tells players, and not about what's on the screens.
They don't cover a change that runs out of CPU time or disk, and they take the store's word that rows
read back unchanged.

### Proved
The compiler proves these for every input, when you run `stet prove`.
- **Crops.** A saved wall's panels have different ids and don't overlap, and each one's glass is
  inside its outline, however it's turned. The instructions for an unheld panel have one tile for each
  window with a pixel centered on its glass, and no others, and the crop is exactly those pixels. So no
  pixel goes to two players, and one is left out only if its center is on no unheld panel's glass.
- **Targets.** A tile's `target` is exactly the screen's pixels that the room sees inside the window,
  and its `rotation` makes the picture upright.
- **Dead panels.** A wall's current and next layouts never have a critical window on a panel that's
  held or recorded as dead. Nor do they have windows that overlap, or one under its minimum size. This
  rests on a check at run time (below).
- **Holds.** A held panel's instructions say that it's held, and have no tiles. A hold by staff is
  either made or leaves the wall as it was. A forced one is always made, and any other hides no
  critical window that was shown, in either scene. No change of health, switch or settling makes or
  ends a hold by staff. No wall has an automatic hold on a working panel while its current scene has a
  critical window hidden, or while no panel is both working and unheld.
- **Health.** A check-in records its own panel's health, and no other's. When the service looks for
  silent players, it marks just those that are past their deadlines. Setting a wall up again keeps each
  panel's health.
- **Deadlines.** A working player's deadline is `silence_seconds` after its check-in. A refused check-in
  gives it no longer than that, and a refused report of failure gives it no more time. A new setup
  leaves it the shorter of the time that it had and the new `silence_seconds`. The step that's run at
  startup gives every working player a deadline, and no route or timer leaves one without.
- **Windows.** A layout has exactly its scene's windows. One is hidden only if, even at its smallest, it
  has no place clear of dead panels, bare wall and the other windows as they were placed. For a critical or
  important window, only higher ones and earlier ones of its own priority count as in the way.
  A gap of up to a quarter of the two panels on either side of it never counts as bare wall, whatever
  other panels there are. It isn't proved that the others were placed well, that a window is shrunk only
  when it has to be, that it keeps off bare wall, or that one that's shown can be read.
- **Reports.** A report has every hold, and every window of both scenes, with its place as arranged and
  as shown. Its outcome is `hidden`, `shrunk` or `moved` exactly if it was, and `as_arranged` only if
  it's in its place and on no dead panel.
- **Readiness.** The next scene has a switching time only while some panel works, and every working
  panel with something to draw or clear is recorded as ready. It has one if some panel works and all
  that do are ready, unless it has a set time. A report is taken only from a working panel for the next
  scene's revision, and is forgotten if that layout changes or the panel dies. In all of this, a held
  panel counts as dead.
- **Switching.** A switching time is 3 seconds ahead when it's given. It may be withdrawn, or given
  afresh for a new revision. Otherwise it moves only if the clock is set back, and the next check-in then
  brings it within 3 seconds. While it stands, the scene can't be replaced or called off. The scene
  never comes on before that time, and is on in any change to the wall that's saved after it.
- **Set times.** No scene comes on before its `at`, unless the clock is set back once it has a switching
  time. Only the next scene ever comes on, so one that was called off or replaced doesn't. A cue keeps
  its `at` for as long as it's next, and is refused if that's under 3 seconds ahead. From 3 seconds
  before `at`, the timer gives it a switching time if some panel works and all that do are ready. That
  the timer runs then is only tested.

### Checked at run time
A change that fails one of these is refused, and saves nothing.
- Each of the planner's answers keeps critical windows off dead panels, and windows apart and within
  their sizes. A scene that's cued has no window id twice.
- Only installers change panels and keys. Only staff change a scene, cue one, set its time or call it
  off, and only staff make or end a hold in someone's name.
- Only a panel's own player sets its health or says that it's ready, except that a timer may find it
  silent. Only that player, an installer, the panel's death or hold, or a new revision withdraws its
  readiness. No other caller can put off its deadline.

### Only tested
`stet test --scripts` tries these on examples and on generated inputs.
- **Routes.** The routes, the timers and startup call the proved code with the right values, and its
  answers are sent as JSON. Each route takes only the callers that it should, and a report's
  `dead_panels` and `waiting_for` are right. One test plays generated events against the server, and
  compares its replies with a plain account of the room.
- **Holds.** A flapping panel is held when it should be, and for no longer. A hold outlasts a restart and
  a new setup, and a preview matches the hold. A hold is refused only if it would hide a critical window,
  and the refusal names the right ones. Most of this is compared with a plain account of holds.
- **Set times.** A scene comes on within half a second of its `at`, or as soon as it can after an outage,
  a full disk or a jump of the clock. Its `at` outlasts a restart.
- **Silence.** The timers run on time, and a start gives a player just `silence_seconds`. Silence is
  noticed whichever way the clock is set, and the service's own stalls and refusals aren't counted. No
  punctual player is marked silent while 5,000 others start up, and one that has stopped is found
  afterwards.
- **Rearranging.** The planner passes its check, and finishes in time on walls of 256 panels in many
  shapes. It keeps windows in shape and off bare wall, and leaves a healthy wall as it was arranged. It
  shrinks or moves some windows to fit others in, and takes an important one off dead panels if there's
  room. The usual plan gives a critical or important window its place or its full size back if there's
  room, and leaves a normal one where any of it still shows.
- **Small walls.** On up to 16 panels, up to four critical or important windows are shown whenever they
  can all fit, and up to four critical ones whenever they can fit by themselves.
- **Lower windows.** Generated scenes lose nothing for their normal windows, or for important ones that
  end up hidden, though the limits above give a rare exception to the second. No moved window is mostly
  out of sight while a panel could show it whole.
- **Faults.** Callers that race get answers that agree, and the service recovers from crashes and disk
  faults.

slow/rush.stet starts four large walls on the built server while 2,560 other players check in. It takes
two minutes and the whole machine, so it's run by hand:

```sh
stet build && stet build slow/rush.stet -o tmp/rush
DATA=$(mktemp -d) PROGRAM=$PWD/tmp/main PORT=8099 URL=http://127.0.0.1:8099 tmp/rush
```
