// Automatic holds on panels that keep dying.
import tasks
import server/scenarios { TestClient, power_loss, start, wait }
import ../setup { Setup }
import ../main { with_server }
import ./calls {
  check_in, cue, get_wall, hold, installer, new_player, outcomes, pair_with_alarms, previewed,
  put_wall, ready, release, set_up_again, told, wall_report, working_pair, working_players,
  working_trio,
}
import ./samples { alarms_and_map, hd_grid }

fn settling_pair(settle_seconds: Int = 5) -> Setup { Setup { ..hd_grid(2, 1), settle_seconds } }

fn flap(player: TestClient, times: Int) {
  for _ in 0..times {
    for health in ["failed", "working"] { expect check_in(player, health).status() == 200 }
  }
}

fn held() -> List<Text> { wall_report().holds.keys().sorted() }
fn current_revision() -> Int { get_wall().int_at("current.revision") }

test "a loose cable rearranges the wall five times, and not twenty" with scenarios {
  (settle_seconds, rearrangements) = each((5, 5), (0, 20))
  with_server(() => {
    (a, _) = pair_with_alarms(settling_pair(settle_seconds))
    before = current_revision()
    flap(a, 10)
    expect current_revision() == before + rearrangements
    if settle_seconds == 0 {
      expect held().is_empty()
    } else {
      expect get_wall().text_at("holds.a.reason") == "flapping"
      expect get_wall().json_at("holds.a.by") == "null" and told(a).held
    }
  })
}

test "it takes three deaths within settle_seconds, whichever way the clock is set" with scenarios {
  with_server(() => {
    (a, _) = pair_with_alarms(settling_pair())
    flap(a, 1)
    wait(2s)
    flap(a, 1)
    scenarios.move_clock(each(-1h, 0s, 1h))
    wait(3.1s)
    for _ in 0..3 { _ = check_in(a, "failed") }
    expect held().is_empty()

    _ = check_in(a)
    scenarios.move_clock(each(-1h, 1h))
    wait(1.7s)
    _ = check_in(a, "failed")
    expect held() == ["a"]
  })
}

test "silence counts as a death, and a bad network doesn't black out the room" with scenarios {
  with_server(() => {
    (a, b) = working_pair(Setup { ..settling_pair(60), silence_seconds: 2 })
    for _ in 0..3 {
      expect held().is_empty()
      for player in [a, b] { _ = check_in(player) }
      wait(2.1s)
    }

    expect held() == ["a", "b"]
    expect not told(a).held and told(b).held and held() == ["b"]
  })
}

test "a release clears a panel's count, and its deaths while it's held aren't counted"
    with scenarios {
  with_server(() => {
    (a, _) = pair_with_alarms(settling_pair())
    flap(a, 2)
    if each(true, false) { _ = hold("a") }
    flap(a, 2)
    expect release("a").json_at("holds") == `{}`

    flap(a, 2)
    expect release("a").json_at("holds") == `{}` and hold("a", previewed).status() == 200
    flap(a, 1)
    expect held() == ["a"]
  })
}

test "an automatic hold ends when a critical window needs the panel, and staff's doesn't"
    with scenarios {
  is_replaced = each(false, true)
  with_server(() => {
    (a, b) = pair_with_alarms(settling_pair())
    flap(a, 10)
    if is_replaced { expect hold("a").status() == 200 }
    wait(1s)
    before = current_revision()
    _ = check_in(b, "failed")
    expect current_revision() == before + 1
    if is_replaced {
      expect outcomes() == ["hidden"]
      wait(1m)
      expect get_wall().text_at("holds.a.by") == "otto"
    } else {
      expect held().is_empty() and outcomes() == ["as_arranged"]
    }
  })
}

test "a hold by staff needs no force if a flapping panel can take the window" with scenarios {
  with_server(() => {
    (a, _) = pair_with_alarms(settling_pair())
    flap(a, 3)
    expect hold("b").status() == 200 and held() == ["b"] and outcomes() == ["as_arranged"]
  })
}

test "an automatic hold ends when a scene comes on with a critical window hidden" with scenarios {
  with_server(() => {
    (a, b) = pair_with_alarms(settling_pair(60))
    flap(a, 3)
    expect ready(b, cue("night", alarms_and_map())).status() == 204
    wait(2.9s)
    expect held() == ["a"] and get_wall().text_at("next.windows.1.outcome") == "hidden"
    wait(200ms)
    expect held().is_empty() and outcomes() == ["as_arranged", "as_arranged"]

    // The panel is needed, so it's held again only for as long as it's dead.
    flap(a, 2)
    expect told(a, "failed").held and not told(a).held
  })
}

test "a settle_seconds of 0 ends the automatic holds, and no others" with scenarios {
  with_server(() => {
    (a, b, _) = working_trio(Setup { ..hd_grid(3, 1), settle_seconds: 60 })
    for player in [a, b] { flap(player, 3) }
    _ = check_in(a, each("working", "failed"))
    _ = hold("b")
    set_up_again(hd_grid(3, 1))
    expect held() == ["b"]
  })
}

test "a count doesn't outlast its panel, its wall or being turned off" with scenarios {
  with_server(() => {
    flap(working_players(settling_pair())[1], 2)
    match each(0..3) {
      0 => set_up_again(Setup { ..hd_grid(1, 1), settle_seconds: 5 })
      1 => set_up_again(settling_pair(0))
      else => expect installer().delete("/walls/ops").status() == 204
    }

    _ = put_wall(settling_pair())
    b = new_player("b")
    _ = check_in(b)
    expect not told(b, "failed").held
  })
}

fn expect_a_is_released_in(time: Duration) {
  wait(time - 100ms)
  expect held() == ["a"] and outcomes() == ["moved"]
  wait(200ms)
  expect held().is_empty() and outcomes() == ["as_arranged"]
}

test "a flapping panel is released once it has settled, whichever way the clock is set"
    with scenarios {
  with_server(() => {
    (a, _) = pair_with_alarms(settling_pair())
    flap(a, 10)
    wait(1s)
    _ = check_in(a)
    scenarios.move_clock(each(-1h, 0s, 1h))
    expect_a_is_released_in(4s)
  })
}

test "a panel settles only while it's working, and without a break" with scenarios {
  with_server(() => {
    (a, _) = pair_with_alarms(settling_pair())
    flap(a, 3)
    wait(4s)
    _ = check_in(a, "failed")
    wait(each(100ms, 1m))
    _ = check_in(a)
    expect_a_is_released_in(5s)
  })
}

test "a new settle_seconds applies at once to a wait that has begun" with scenarios {
  with_server(() => {
    (a, _) = pair_with_alarms(settling_pair())
    flap(a, 3)
    wait(3s)
    seconds = each(2, 4, 5, 60)
    reply = put_wall(settling_pair(seconds))
    if seconds == 2 {
      expect reply.json_at("holds") == `{}` and outcomes() == ["as_arranged"]
    } else {
      expect_a_is_released_in(1s * (seconds - 3))
    }
  })
}

test "an automatic hold outlasts a restart, and its wait begins afresh" with scenarios {
  with_server(() => {
    (a, _) = pair_with_alarms(settling_pair())
    flap(a, 3)
    wait(3s)
    power_loss()
    start([])
    expect_a_is_released_in(5s)
  })
}

test "a panel that settles while the disk is full is released once there's room" with scenarios {
  with_server(() => {
    (a, _) = pair_with_alarms(settling_pair())
    flap(a, 3)
    scenarios.set_disk_fault(:full)
    wait(10s)
    scenarios.set_disk_fault(:ok)
    wait(1.1s)
    expect held().is_empty()
  })
}

test "a hold by staff stands, whatever the panel's player does at the same moment" with scenarios {
  with_server(() => {
    (a, b) = pair_with_alarms(settling_pair())
    flap(a, 2)
    _ = simulate(only: [], () => tasks.map_index(2, i => {
      if i == 0 { expect hold("a").status() == 200 } else { flap(a, 1) }
    }))

    _ = check_in(b, "failed")
    wait(6s)
    expect get_wall().text_at("holds.a.by") == "otto" and outcomes() == ["hidden"]
  })
}
