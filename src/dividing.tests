// A manager's SETLIMITS.
import tasks
import server/scenarios
import ./scenes { ask, charges, open, project_limits, put, receipt, send, with_managers }

with scenarios

test "new limits apply at once, and disturb no transfer" {
  with_managers(() => {
    (id, half) = (open("d/a"), "x".repeat(30))
    expect ask("d/a", "ANNOUNCE {id} 1 60") == "OK 1:1"
    expect send("d/a", "SEND {id} 1:1 60\n{half}") == ""
    expect ask("d", "SETLIMITS a 90 b 10") == "OK"
    expect send("d/a", half) == receipt(half + half)
    expect ask("d/a", "ANNOUNCE {id} 2 31")
      == "ERR over_limit project d/a limit=90 stored=60 reserved=0 requested=31"

    expect ask("d", "SETLIMITS a 500") == "OK"
    expect ask("d/a", "ANNOUNCE {id} 2 41")
      == "ERR over_limit department d limit=100 stored=60 reserved=0 requested=41"
    expect ask("d/a", "ANNOUNCE {id} 2 40") == "OK 2:2"
    expect project_limits("d") == "d/a limit=500, d/b limit=10"
    expect project_limits("e") == "e/a limit=5000000, e/c limit=50"
  })
}

test "the first pair that's refused decides the reply, and then no limit changes" {
  with_managers(() => {
    id = open("d/b")
    _ = put("d/b", id, 1, "x".repeat(20))
    expect ask("d/b", "ANNOUNCE {id} 2 5") == "OK 2:2"
    expect ask("d", "SETLIMITS a 80 b 24 c 1")
      == "ERR below_use project d/b limit=60 stored=20 reserved=5 requested=24"
    expect ask("d", "SETLIMITS a 80 c 1 b 24") == "ERR no_project c"
    expect project_limits("d") == "d/a limit=60, d/b limit=60"

    expect ask("d", "SETLIMITS b 25 a 0") == "OK"
    expect project_limits("d") == "d/a limit=0, d/b limit=25"
  })
}

test "when a part races a limit that it doesn't fit, just one is accepted" {
  with_managers(() => {
    id = open("d/a")
    (announced, set) = simulate(only: [], () => {
      tasks.all(() => ask("d/a", "ANNOUNCE {id} 1 50"), () => ask("d", "SETLIMITS a 40"))
    })

    left = (project_limits("d"), charges("d/a"))
    if set == "OK" {
      expect announced == "ERR over_limit project d/a limit=40 stored=0 reserved=0 requested=50"
      expect left == ("d/a limit=40, d/b limit=60", "stored=0 reserved=0")
    } else {
      expect announced == "OK 1:1"
      expect set == "ERR below_use project d/a limit=60 stored=0 reserved=50 requested=40"
      expect left == ("d/a limit=60, d/b limit=60", "stored=0 reserved=50")
    }
  })
}
