# Video Wall Tile Director

An HTTP service that tells each player behind a wall of screens which part of each picture to draw.
When a panel dies, it moves important windows onto working panels, and reports what it had to shrink
or hide. A new scene gets one switching time for all players, once they're ready for it.

## Running it
    stet build
    export INSTALLER_TOKENS=ida:installer-token-change-me OPERATOR_TOKENS=otto:operator-token-change-me
    tmp/main

It listens on `HOST` and `PORT` (127.0.0.1:8080), and keeps its data in `DATA` (data/). Each token
setting is a comma-separated list of `name:token`, and `OPERATOR_TOKENS` may be left out. The log has
a line for each write, and that includes every check-in.

This sets up two panels, shows a window across them, and has one fail:

```sh
call() { curl -s -X "$2" "127.0.0.1:8080$3" -H "Authorization: Bearer $1" ${4:+--json} ${4:+"$4"}; echo; }
installer=installer-token-change-me operator=operator-token-change-me

call $installer PUT /walls/ops '{"silence_seconds": 600, "panels": [
  {"id": "a", "x": 0,    "y": 0, "width": 1920, "height": 1080, "frame": {"left": 10, "right": 10}},
  {"id": "b", "x": 1940, "y": 0, "width": 1920, "height": 1080, "frame": {"left": 10, "right": 10}}]}'
a=$(call $installer POST /walls/ops/panels/a/key | sed 's/.*"key":"\([^"]*\)".*/\1/')
b=$(call $installer POST /walls/ops/panels/b/key | sed 's/.*"key":"\([^"]*\)".*/\1/')
for key in $a $b; do call $key POST /player/check-in '{"health": "working"}'; done

call $operator PUT /walls/ops/scenes/day '{"windows": [{"id": "alarms", "priority": "critical",
  "picture": {"source": "https://dash.example/alarms", "width": 3860, "height": 1080},
  "area": {"x": 10, "y": 0, "width": 3860, "height": 1080}, "min_size": {"width": 960, "height": 260}}]}'
call $operator POST /walls/ops/cue '{"scene": "day"}'
for key in $a $b; do call $key POST /player/ready '{"revision": 1}'; done
call $b POST /player/check-in '{"health": "working"}'  # b's crop starts at x 1940, and there's a time

sleep 3
call $a POST /player/check-in '{"health": "failed"}'
call $operator GET /walls/ops                          # alarms has been shrunk onto b
```

## The API
Bodies are JSON, and callers send `Authorization: Bearer TOKEN`. An installer may do all that an
operator may. An error is `{"error": CODE, "message": …}`. Names are 1 to 64 of a-z, 0-9, - and _.

| Who | Request | What it does |
|-|-|-|
| Installer | `PUT`, `DELETE /walls/:wall` | Sets up or removes a wall |
| Installer | `POST /walls/:wall/panels/:panel/key` | Issues the player's `key`, and revokes its old one |
| Operator | `GET /walls` | Lists the walls |
| Operator | `GET /walls/:wall` | Reports each panel's health, and the `current` and `next` scenes |
| Operator | `GET /walls/:wall/scenes` | Lists the scenes |
| Operator | `GET`, `PUT`, `DELETE /walls/:wall/scenes/:scene` | Reads, saves or removes a scene |
| Operator | `POST`, `DELETE /walls/:wall/cue` | Makes `{"scene": …}` the next scene, or calls that off |
| Player | `POST /player/check-in` | Takes `{"health": "working"}` or `"failed"`, and says what to draw |
| Player | `POST`, `DELETE /player/ready` | Says that it's ready for `{"revision": …}`, or no longer is |
| Anyone | `GET /healthz` | Says that the service is up |

There may be 100 walls, each with 256 panels and 500 scenes of 64 windows.

### Panels
A wall is measured in whole *wall units*, rightward and downward from its top left. Use the pixel of
its coarsest screen as the unit.

| Field | Meaning |
|-|-|
| `x`, `y` | The top left corner of the panel as it hangs, frame included |
| `width`, `height` | Its glass, when it's upright |
| `frame` | Optional widths of its `top`, `right`, `bottom` and `left`, when it's upright |
| `rotation` | How far it's turned clockwise: 0 (the default), 90, 180 or 270 |
| `resolution` | Its `width` and `height` in pixels, if it has more than one for each unit |

A panel is dead unless its health is `working`. It's `unseen` before its first check-in, `failed` if
its player says so, and `silent` after the wall's `silence_seconds` (10 by default) without one.

### Windows
A window stretches its `picture` over its `area`, and may be shrunk as far as its `min_size`.

| `priority` | When a panel under it dies |
|-|-|
| `critical` | It's moved or shrunk onto working panels. If there's no room, it's hidden |
| `important` | The same, after the critical ones. If there's no room, it may stay, as a normal one does |
| `normal` | It stays while any of it shows, unless a higher one needs its place. Then it gets what's left |

The report gives each window's place as `arranged` and as `shown`, the `dead_panels` under the first,
and an `outcome`: `as_arranged`, `obscured` (in place, but partly on a dead panel or on none),
`moved`, `shrunk` (and maybe moved) or `hidden`. `next.waiting_for` lists who holds up a switch.

### What a player does
1. Check in every second. The reply has the service's time as `now`, and `current` and `next`, each
   of which is null or has a `revision` and `tiles`.
2. Draw `current.tiles` on black. For each, take `crop` from the picture, turn it clockwise by
   `rotation`, and scale it to fill `target`, which is in the screen's own pixels.
3. If `next.is_ready` is false, load `next.tiles` and report ready with `next.revision`, even if
   there are no tiles. After a restart, withdraw that report until they're loaded again.
4. Switch at `next.switch_at`, by the service's clock. The latest reply always wins, so don't switch
   if the time has gone back to null.

## What's proved, and what's tested
Proved:
- A panel's crop is exactly the picture's pixels whose centers lie on its glass. So panels that don't
  overlap share no pixel, and a pixel is left out only if its center is on no glass.
- A wall's current and next layouts never have a critical window on a panel that's recorded as dead.
  Nor do they have windows that overlap, or one under its minimum size. The planner isn't proved:
  these rules are checked on each of its answers, and one that broke them would fail the change.
- The next scene has a switching time only while some panel works, and every working panel with
  something to draw or clear is recorded as ready. A report is taken only from a working panel for
  the next scene's revision, and is forgotten if that layout changes or the panel dies.
- A window's outcome is `hidden` exactly if it isn't shown, `shrunk` exactly if its size has changed,
  and `as_arranged` only if it's where it was arranged.

Checked at every change: only installers change panels and keys, only staff change scenes, and a wall
changes scene only at its switching time.

Only tested: where a turned panel's glass and frame are, each tile's `target` and `rotation`, that
the planner finds room and keeps off holes in the wall, noticing silence, that a ready wall gets its
time, putting crops and outcomes into replies, who may call each route, races, and recovery from
crashes and disk faults.
