import fake_net

with fake_net

// Returns how long `finish_sending` waits, with a minute's patience, for a client that reads once
// after each pause. The simulated network has nothing in flight, so that's scripted for each check.
fn time_to_finish(pauses: [Duration]) -> Duration {
  :ok(server, client) = Sockets.pair() else panic("there's no pair of sockets")
  Net.shutdown(client)
  for read_count, pause in pauses {
    for _ in 0..pause.ms().ceil_div(check_interval.ms()) {
      Net.unacked_bytes.answer_next(pauses.size - read_count)
    }
  }

  start = Clock.monotonic()
  finish_sending(server, 1m)
  time = Clock.monotonic() - start
  while Net.unacked_bytes(server) > 0 {}  // This uses up the script.
  Net.close(client)
  time
}

test "a client has all of its time for each read, and the wait ends with its last" {
  expect time_to_finish([]) == 0s
  expect time_to_finish([1ms]) < 5ms
  expect 176s < time_to_finish([59s, 59s, 59s]) < 179s
}

test "the wait ends if a client stops reading" {
  (pauses, time) = each(([0s, 2m], 60s), ([30s, 2m], 90s))
  expect time - 1s < time_to_finish(pauses) < time + 1s
}
