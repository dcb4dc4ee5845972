import ./rect { Extent, Rect }
import ./scene { Picture, Priority }

const ids: List<Text> = ["a", "b", "c"]
const start = Moment.epoch()

fn cell(column: Int) -> Rect { Rect { x: 100 * column, y: 0, width: 100, height: 100 } }

fn row_of_three() -> Setup {
  Setup {
    panels: List.filled_by(3, i => Panel { id: ids[i], x: 100 * i, y: 0, width: 100, height: 100 }),
  }
}

fn working_wall() -> Wall {
  var wall = Wall(row_of_three())
  wall.set_health(ids, :working, start)
  wall
}

fn window(priority: Priority, area: Rect) -> Window {
  picture = Picture { source: "map", width: 100, height: 100 }
  Window { id: "w{area.x}", picture, priority, area, min_size: Extent { width: 50, height: 50 } }
}

fn Wall.next_revision(self) -> Int { @next?.showing.revision else panic("a scene is cued") }
fn Wall.ready(edit self, id: Str, now: Moment = start) { @report_ready(id, @next_revision(), now) }

test "a switch waits for those who draw the new scene and those who clear the old one" {
  var wall = working_wall()
  wall.cue("day", [window(:normal, cell(0))], start)
  expect wall.next?.switch_at is none
  wall.ready("a")
  wall.ready("c", start + 1s)
  expect wall.next?.switch_at == start + 3s
  expect wall.cancel_cue() fails :switch_under_way
  expect wall.cue("night", [], start) fails :switch_under_way

  wall.advance(start + 2999ms)
  expect wall.current is none
  wall.advance(start + 3s)
  expect wall.current?.scene_id == "day" and wall.next is none

  wall.cue("night", [window(:normal, cell(1))], start + 4s)
  wall.ready("b", start + 4s)
  expect wall.next?.switch_at is none
  wall.ready("a", start + 5s)
  expect wall.next?.switch_at == start + 8s
}

test "a death that changes the next scene withdraws its time, and the old reports don't count" {
  var wall = working_wall()
  wall.cue("day", [window(:critical, cell(0)), window(:normal, cell(2))], start)
  revision = wall.next_revision()
  for id in ids { wall.ready(id) }

  wall.set_health(["a"], :failed, start + 1s)
  expect wall.next?.switch_at is none
  expect wall.report_ready("b", revision, start + 1s) fails :stale_revision
  expect wall.ready("a") fails :panel_not_working
  for id in ["b", "c"] { wall.ready(id, start + 2s) }
  expect wall.next?.switch_at == start + 5s
}

test "a dead panel isn't waited for, until it comes back" {
  var wall = working_wall()
  wall.cue("day", [window(:normal, Rect { ..cell(0), width: 200 })], start)
  wall.ready("a")
  wall.set_health(["b"], :silent, start)
  expect wall.next?.switch_at == start + 3s

  wall.set_health(["b"], :working, start + 1s)
  expect wall.next?.switch_at is none
  wall.ready("b", start + 2s)
  expect wall.next?.switch_at == start + 5s
}

test "a wall that's all dead doesn't switch" {
  var wall = Wall(row_of_three())
  wall.cue("day", [window(:critical, cell(0))], start)
  expect wall.next?.switch_at is none
}

test "turning a panel gives both scenes a new revision" {
  var wall = working_wall(), setup = row_of_three()
  wall.cue("blank", [], start)
  wall.advance(start + 3s)
  wall.cue("day", [window(:normal, cell(0))], start + 3s)
  wall.ready("a", start + 3s)

  setup.panels[0].rotation = 180
  wall.set_up(setup, start + 4s)
  expect wall.current?.revision == 3 and wall.next_revision() == 4 and wall.next?.switch_at is none
}

const evening = start + 1h

// Its one window is on a.
fn cued_for_evening() -> Wall {
  var wall = working_wall()
  wall.cue("night", [window(:critical, cell(0))], start, at: evening)
  wall
}

test "a scene with a set time gets its switching time 3 seconds before, and no sooner" {
  var wall = cued_for_evening()
  wall.ready("a")
  expect wall.countdown_time() == evening - 3s
  wall.start_countdown(evening - 3s - 1us)
  expect wall.next?.switch_at is none

  late = each(0s, 1us, 1h)
  wall.start_countdown(evening - 3s + late)
  expect wall.next?.switch_at == evening + late and wall.countdown_time() is none
}

test "a set time has to be at least 3 seconds ahead" {
  var wall = cued_for_evening()
  before = copy wall
  expect wall.cue("drill", [], start, at: start + each(-1h, 0s, 3s - 1us)) fails :too_soon
  expect wall == before

  wall.cue("drill", [], start, at: start + 3s)
  expect wall.next?.switch_at == start + 3s
}

test "a set time doesn't switch a player that isn't ready" {
  var wall = cued_for_evening()
  expect wall.countdown_time() is none
  wall.start_countdown(evening)
  expect wall.next?.switch_at is none
  wall.ready("a", evening + 1m)
  expect wall.next?.switch_at == evening + 1m + 3s
}

test "a cue can be called off until it has its switching time, even after its set time" {
  var wall = cued_for_evening()
  wall.ready("a")
  wall.advance(evening + 1m)
  wall.cancel_cue()
  wall.start_countdown(evening + 1m)
  expect wall.next is none and wall.current is none
}

test "a set time outlasts every kind of rearranging" {
  var wall = cued_for_evening(), setup = row_of_three()
  setup.panels[0].rotation = 180
  match each(0..4) {
    0 => wall.set_health(["a"], :failed, start)
    1 => wall.set_health(["c"], :silent, start)
    2 => expect wall.hold("a", "cracked", "otto", start).is_empty()
    else => wall.set_up(setup, start)
  }

  for id in ids {
    if wall.hardware.is_in_service(id) { wall.ready(id) }
  }

  expect wall.next?.at == evening and wall.next?.switch_at is none
}

test "a switching time stands if the clock is set back, but once it's withdrawn, at holds again" {
  var wall = cued_for_evening()
  wall.ready("a", evening - 3s)
  wall.advance(start)
  expect wall.next?.switch_at == start + 3s

  wall.withdraw_ready("a", start)
  wall.ready("a", start)
  expect wall.next?.switch_at is none and wall.countdown_time() == evening - 3s
}
