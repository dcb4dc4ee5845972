test "a roll call waits for a core that's held up" with Arrivals = Reception(2) {
  began = Clock.monotonic()
  is_answered = tasks.cancel_when(
    () => call_the_roll(),
    () => {
      tasks.each_index(2, core => {
        _ = tasks.sleep(3s * core)
        answer_roll_calls(core)
      })
    },
  )

  expect is_answered and 3s <= Clock.monotonic() - began < 3.1s
}

test "a player is waiting until the last of its check-ins ends" with Arrivals = Reception(1) {
  (first, second) = (Ticket(("ops", "a")), Ticket(("ops", "a")))
  _ = take first
  expect Arrivals.waiting_panels() == [("ops", "a")]
  _ = take second
  expect Arrivals.waiting_panels().is_empty()
}

test "the service is crowded until a moment after a crowd has gone" with Arrivals = Reception(1) {
  var tickets = List.filled_by(crowd - 1, _ => Ticket())
  expect not Arrivals.is_crowded()
  tickets.push(Ticket())
  expect Arrivals.is_crowded()

  tickets.clear()
  expect Arrivals.is_crowded()
  _ = tasks.sleep(lull)
  expect not Arrivals.is_crowded()
}
