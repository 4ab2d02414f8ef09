import ./helpers { hour }

test "a shift that's only planned isn't one that they've worked" {
  history = [30, 0, 10].map(start => Posting {
    station_id: "harbor",
    vehicle_id: none,
    starts: hour(start),
    ends: hour(start + 5),
  })

  logs = state.empty_state().service
  expect last_worked(logs, history, :station("harbor"), hour(40), now: hour(29))?.ends == hour(15)
  expect last_worked(logs, history, :station("harbor"), hour(40), now: hour(30))?.ends == hour(35)
  expect last_worked(logs, history, :station("harbor"), hour(30), now: hour(31))?.ends == hour(15)
}
