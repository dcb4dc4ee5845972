import ./rect { Extent, Rect }
import ./scene { Picture, Priority }

const ids: List<Text> = ["a", "b", "c"]
const start = Moment.epoch()

fn cell(column: Int) -> Rect { Rect { x: 100 * column, y: 0, width: 100, height: 100 } }

fn row_of_three() -> Setup {
  Setup {
    panels: List.filled_by(3, i => Panel { id: ids[i], x: 100 * i, y: 0, width: 100, height: 100 }),
  }
}

fn working_wall() -> Wall {
  var wall = Wall(row_of_three())
  wall.set_health(ids, :working, start)
  wall
}

fn window(priority: Priority, area: Rect) -> Window {
  picture = Picture { source: "map", width: 100, height: 100 }
  Window { id: "w{area.x}", picture, priority, area, min_size: Extent { width: 50, height: 50 } }
}

fn Wall.next_revision(self) -> Int { @next?.showing.revision else panic("a scene is cued") }
fn Wall.ready(edit self, id: Str, now: Moment = start) { @report_ready(id, @next_revision(), now) }

test "a switch waits for those who draw the new scene and those who clear the old one" {
  var wall = working_wall()
  wall.cue("day", [window(:normal, cell(0))], start)
  expect wall.next?.switch_at is none
  wall.ready("a")
  wall.ready("c", start + 1s)
  expect wall.next?.switch_at == start + 3s
  expect wall.cancel_cue() fails :switch_under_way
  expect wall.cue("night", [], start) fails :switch_under_way

  wall.advance(start + 2999ms)
  expect wall.current is none
  wall.advance(start + 3s)
  expect wall.current?.scene_id == "day" and wall.next is none

  wall.cue("night", [window(:normal, cell(1))], start + 4s)
  wall.ready("b", start + 4s)
  expect wall.next?.switch_at is none
  wall.ready("a", start + 5s)
  expect wall.next?.switch_at == start + 8s
}

test "a death that changes the next scene withdraws its time, and the old reports don't count" {
  var wall = working_wall()
  wall.cue("day", [window(:critical, cell(0)), window(:normal, cell(2))], start)
  revision = wall.next_revision()
  for id in ids { wall.ready(id) }

  wall.set_health(["a"], :failed, start + 1s)
  expect wall.next?.switch_at is none
  expect wall.report_ready("b", revision, start + 1s) fails :stale_revision
  expect wall.ready("a") fails :panel_not_working
  for id in ["b", "c"] { wall.ready(id, start + 2s) }
  expect wall.next?.switch_at == start + 5s
}

test "a dead panel isn't waited for, until it comes back" {
  var wall = working_wall()
  wall.cue("day", [window(:normal, Rect { ..cell(0), width: 200 })], start)
  wall.ready("a")
  wall.set_health(["b"], :silent, start)
  expect wall.next?.switch_at == start + 3s

  wall.set_health(["b"], :working, start + 1s)
  expect wall.next?.switch_at is none
  wall.ready("b", start + 2s)
  expect wall.next?.switch_at == start + 5s
}

test "a wall that's all dead doesn't switch" {
  var wall = Wall(row_of_three())
  wall.cue("day", [window(:critical, cell(0))], start)
  expect wall.next?.switch_at is none
}

test "turning a panel gives both scenes a new revision" {
  var wall = working_wall(), setup = row_of_three()
  wall.cue("blank", [], start)
  wall.advance(start + 3s)
  wall.cue("day", [window(:normal, cell(0))], start + 3s)
  wall.ready("a", start + 3s)

  setup.panels[0].rotation = 180
  wall.set_up(setup, start + 4s)
  expect wall.current?.revision == 3 and wall.next_revision() == 4 and wall.next?.switch_at is none
}
