import tasks
import server/scenarios
import ./helpers { Department, posting, refusal, scene_time }
import ./main { play }
import ./people

with scenarios

fn this_week(town: Department) -> List<Shift> {
  town.ann.send(Server.roster.between(scene_time(-24h), scene_time(168h)))
}

test "nobody is given two shifts at once, though one may follow straight on from another" {
  play(() => {
    town = Department()
    _ = town.assign(town.ann_id, posting(town.harbor, town.engine, 0h, 24h))
    clash = "ann already has a shift at Harbor that overlaps this."
    for (starts, ends) in [(23h, 30h), (-5h, 1h), (2h, 3h), (-1h, 25h)] {
      adding =
        Server.roster.add([town.bo_id, town.ann_id], [posting(town.hilltop, none, starts, ends)])
      expect refusal(town.olga, adding) == clash
    }

    next = town.assign(town.ann_id, posting(town.hilltop, none, 24h, 30h))
    earlier = Edit.of(next.posting, posting(town.hilltop, none, 20h, 30h))
    expect refusal(town.olga, Server.roster.update(next.id, earlier)) == clash
    expect this_week(town).map(shift => shift.person) == ["ann", "ann"]
  })
}

test "of two stations that claim the same person at once, just one gets them" {
  play(() => {
    town = Department()
    wanted = [posting(town.harbor, none, 0h, 24h), posting(town.hilltop, none, 0h, 24h)]
    simulate(only: [], () => {
      _ = tasks.map_index(
        2,
        i => town.olga.post_call(Server.roster.add([town.ann_id], [wanted[i]])),
      )
    })

    expect this_week(town).size == 1
  })
}

test "a shift that makes no sense is refused with a reason" {
  play(() => {
    town = Department()
    for (wanted, reason) in [
      (posting(town.harbor, none, 5h, 5h), "A shift has to end after it starts."),
      (posting(town.harbor, none, 0h, 97h), "A shift can't be longer than four days."),
      (
        posting(town.harbor, none, 20_000h, 20_001h),
        "That's more than two years from today. Check the year.",
      ),
      (posting(town.engine, none, 0h, 1h), "There's no such station."),
      (posting(town.harbor, town.harbor, 0h, 1h), "There's no such vehicle."),
    ] {
      expect refusal(town.olga, Server.roster.add([town.ann_id], [wanted])) == reason
    }

    town.olga.send(Server.people.set_disabled(town.bo_id, true))
    for person_id in [town.bo_id, "nobody"] {
      adding = Server.roster.add([person_id], [posting(town.harbor, none, 0h, 1h)])
      expect refusal(town.olga, adding) == "Someone in that crew is no longer in the department."
    }
  })
}

test "the roster isn't changed by a firefighter, or from a screen that's behind" {
  play(() => {
    town = Department()
    shift = town.assign(town.ann_id, posting(town.harbor, town.engine, 0h, 24h))
    moving =
      Server.roster.update(shift.id, Edit.of(shift.posting, posting(town.hilltop, none, 0h, 24h)))
    removing = Server.roster.remove(Seen.of(shift), false)
    expect town.ann.send(Server.roster.add([town.bo_id], [shift.posting])) fails e
      and e.kind is :forbidden
    expect town.ann.send(moving) fails e and e.kind is :forbidden
    expect town.ann.send(removing) fails e and e.kind is :forbidden

    _ = town.olga.send(moving)
    expect town.olga.send(removing) fails e and e.code == "changed_elsewhere"
  })
}

test "a four-day shift is still on the roster in its last hour, but not once it has ended" {
  play(() => {
    town = Department()
    _ = town.assign(town.ann_id, posting(town.harbor, none, -119h, -23h))
    _ = town.assign(town.bo_id, posting(town.harbor, none, -48h, -24h))
    expect this_week(town).map(shift => shift.person) == ["ann"]
  })
}

test "withdrawing an invitation takes that person off the roster" {
  play(() => {
    town = Department()
    town.olga.send(Server.people.invite("cy", "cy@example.com", :firefighter))
    cy = town.olga.send(Server.people.list()).filter(person => person.is_invited)[0].id
    _ = town.assign(cy, posting(town.harbor, none, 0h, 24h))
    _ = town.assign(town.bo_id, posting(town.harbor, none, 0h, 24h))
    town.olga.send(Server.people.withdraw(cy))
    expect this_week(town).map(shift => shift.person) == ["bo"]
  })
}
