// These tests run the real server on a simulated network, disk and clock. Here are those that try
// every route. The rest are in server_tests/, with a file for each topic.
import server/access_test { Customer }
import server/request_search
import server/scenarios
import ./server_tests/calls { check_in, installer, new_player, operator, put_wall, ready }
import ./server_tests/samples { row_of_three, scene_of, wide_alarms }

pub fn with_server(scene: fn()) {
  scenarios.run(
    main,
    settings: [
      "INSTALLER_TOKENS=ida:installer-token-0123456789",
      "OPERATOR_TOKENS=otto:operator-token-0123456789",
    ],
    scene,
  )
}

// Each wall stands for a customer: its players may reach nothing of another's. There are no
// `leavers`, since a player's routes take no ids to try. walls.tests tries revoked keys.
fn set_up_customer(name: Str) -> Customer {
  wall = "/walls/{name}"
  expect put_wall(row_of_three(silence_seconds: 3600), name).status() == 201
  expect operator().put(wall + "/scenes/day", scene_of([wide_alarms()])).status() == 201
  (a, b) = (new_player("a", name), new_player("b", name))
  for player in [a, b] { expect check_in(player).status() == 200 }
  revision = operator().post(wall + "/cue", `{"scene": "day"}`).int_at("next.revision")
  expect ready(a, revision).status() == 204

  Customer {
    people: [a, b],
    staff: [installer(), operator()],
    staff_only: ["/walls/*"],
    refused: [
      (operator(), "PUT DELETE /walls/:wall_id"),
      (operator(), "/walls/:wall_id/panels/:panel_id/key"),
    ],
  }
}

test "each route keeps players to their own wall, and staff to their roles" with scenarios {
  set_time_limit(5m)
  access_test.run(with_server, set_up_customer)
}

test "no sequence of requests breaks a rule" (seed: request_search.Seed) with scenarios {
  set_time_limit(5m)
  request_search.run(with_server, seed, name => {
    customer = set_up_customer(name)
    Customer { people: customer.staff + customer.people }
  })
}
