import server/store
import ./helpers { hour }
import ./records { ServiceLog }

// ## Against a plain model
// The model has no history. It goes through the hours, and notes what the engine's crew is on.

type Move = hour_passes | put_back | out_with_nothing | out_with_spare | out_with_ladder

table vehicle_after(move: Move) -> Str? {
  :put_back        => "engine"
  :out_with_spare  => "spare"
  :out_with_ladder => "ladder"
  else             => none
}

test "a shift's stretches are its hours, grouped by what the crew was on" (
  moves: List<Move>,
  from: u8,
  length: u8,
) {
  var changes = List<ServiceChange>(), by_hour = List<Text?>(), current: Text? = "engine"
  for move in moves {
    if move is :hour_passes {
      by_hour.push(current)
      continue
    }

    current = vehicle_after(move)
    outage: Outage? = if move is :put_back {
      none
    } else {
      Outage { reason: "Pump", stand_in_id: current }
    }

    changes.push(ServiceChange { outage, author_id: "olga", at: hour(by_hour.size) })
  }

  // For time to come, things stay as they are.
  by_hour.grow_by(20, current)
  first = Int(from) % 8
  hours = 1 + Int(length) % 12
  shift = Posting {
    station_id: "harbor",
    vehicle_id: "engine",
    starts: hour(first),
    ends: hour(first + hours),
  }

  var expected = List<Stretch>()
  for i in first..first + hours {
    if i > first and by_hour[i] == by_hour[i - 1] {
      expected[expected.size - 1].ends = hour(i + 1)
    } else {
      expected.push(Stretch { ridden_id: by_hour[i], starts: hour(i), ends: hour(i + 1) })
    }
  }

  var logs: ServiceLogs = store.Table()
  if not changes.is_empty() { logs.insert("engine", ServiceLog { changes }) }
  expect stretches(logs, shift) == expected
  for other_id in [none, some(Text("spare"))] {
    other = Posting { ..shift, vehicle_id: other_id }
    expect stretches(logs, other)
      == [Stretch { ridden_id: other_id, starts: shift.starts, ends: shift.ends }]
  }
}
