import tasks
import server/scenarios { anonymous, kill, start, wait }
import ./helpers { Department, refusal }
import ./main { play }

with scenarios

fn engine_log(town: Department, before: Text? = none) -> Logbook {
  town.ann.send(Server.problems.logbook(:vehicle(town.engine), before))
}

test "a problem keeps its whole history, with each entry's author" {
  play(() => {
    town = Department()
    pump = town.report(town.engine, "Pump leaks")
    town.ann.send(Server.problems.add_update(pump, "Seal ordered"))
    town.fix(pump, revision: 2)
    expect engine_log(town).open.is_empty()
    town.olga.send(Server.problems.reopen(pump, Seen.of(3), "Still drips"))

    expect engine_log(town).fixed.is_empty()
    expect engine_log(town).open[0].entries.map(it => "{it.author} {it.kind.name}: {it.text}")
      == ["bo reported: ", "ann updated: Seal ordered", "bo fixed: ", "olga reopened: Still drips"]
  })
}

test "each mistake and each screen that's behind gets an explanation" {
  play(() => {
    town = Department()
    (ann, pump) = (town.ann, town.report(town.engine, "Pump leaks"))
    leak = Report { title: "Leak", details: "", urgency: :minor }
    expect refusal(ann, Server.problems.report(:vehicle(town.harbor), leak))
      == "There's no such vehicle."
    expect refusal(ann, Server.problems.add_update(pump, " ")) == "Say what has changed."
    expect refusal(ann, Server.problems.reopen(pump, Seen.of(1), "Drips"))
      == "This problem is already open."

    town.bo.send(Server.problems.add_update(pump, "The other side too"))
    expect refusal(ann, Server.problems.mark_fixed(pump, Seen.of(1), ""))
      .contains("changed since you saw it")

    town.fix(pump, revision: 2)
    expect refusal(ann, Server.problems.add_update(pump, "Worse")).contains("has been marked fixed")
    expect refusal(ann, Server.problems.reopen(pump, Seen.of(3), "")) == "Say what's still wrong."
    expect refusal(ann, Server.problems.reopen(pump, Seen.of(2), "Drips"))
      .contains("changed since you saw it")
    expect anonymous().send(Server.problems.tallies()) fails e and e.kind is :signed_out
  })
}

test "of three people who mark a problem fixed at once, just one does" {
  play(() => {
    town = Department()
    fixing = Server.problems.mark_fixed(town.report(town.engine, "Pump leaks"), Seen.of(1), "")
    crew = [town.ann, town.bo, town.olga]
    simulate(only: [], () => {
      replies = tasks.map_index(crew.size, i => crew[i].post_call(fixing))
      expect replies.count(reply => reply.contains("Someone has already marked this fixed.")) == 2
    })

    expect engine_log(town).fixed[0].entries.size == 2
  })
}

test "a report is saved once, even if the server crashes or its disk fails" {
  play(() => {
    town = Department()
    same_call = town.bo.with_header("idempotency-key", "first-report")
    reporting = Server.problems.report(:vehicle(town.engine), Report {
      title: "Leak",
      details: "",
      urgency: :minor,
    })

    _ = simulate(() => same_call.post_call(reporting))
    id = same_call.send(reporting)
    kill()
    start([])
    expect engine_log(town).open.map(problem => problem.id) == [id]
  })
}

test "fixed problems come a page at a time, with the latest fix first" {
  play(() => {
    town = Department()
    ids = List.filled_by(22, i => town.report(town.engine, "Fault {i}"))
    for id in reverse ids {
      wait(1s)
      town.fix(id)
    }

    first = engine_log(town)
    expect first.fixed.size == 20 and first.fixed[0].title == "Fault 0"
    expect engine_log(town, first.older).fixed.map(it => it.title) == ["Fault 20", "Fault 21"]
  })
}
