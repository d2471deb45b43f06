// Freeing space while the store takes its memory to be full. No task is stopped for memory in a
// scene, so the scripts in test/ cover that.
import runtime
import server/scenarios { move_clock, wait }
import ./scenes {
  ask, charges, file_of, jam, limits_with, log_in, open, part_files, put, unjam, with_server,
}

with scenarios

type Way = drop | abort | cancel | delete | expire

// Stores a part, in an object if it's to be deleted. Returns its upload's id.
fn store_for(way: Way, contents: Str) -> Text {
  id = open("a", contents)
  named = put("a", id, 1, contents)
  if way is :delete {
    expect ask("a", "COMPLETE {id} {named}") == "OK {contents.size}"
  }

  id
}

fn free(way: Way, id: Str, name: Str) {
  match way {
    :drop => expect ask("a", "DROP {id} 1:1") == "OK"
    :abort => expect ask("a", "ABORT {id}") == "OK"
    :cancel => expect ask("d", "CANCEL a {id}") == "OK"
    :delete => expect ask("a", "DELETE {name}") == "OK"
    :expire => {}
  }
}

test "each way of freeing works with memory full, however many files are waiting to be removed" {
  set_time_limit(120s)
  way = each(Way.all)
  with_server(limits: limits_with([("d", 1000), ("d/a", 1000)]), () => {
    log_in("a", "d/a")
    names = List.filled_by(210, i => "<{i.to_radix(36, 2)}>")
    ids = names.map(name => store_for(way, name))

    files = names.map(name => file_of(name))
    for file in files { jam(file) }

    runtime.simulate_memory_shortage(true)
    log_in("b", "d/a")
    expect ask("b", "OPEN more") == "ERR server_full"

    log_in("d", "d")
    for i, id in ids { free(way, id, names[i]) }
    if way is :expire { move_clock(24h) }
    wait(5s)
    expect charges("a") == "stored=0 reserved=0"

    for file in files { unjam(file) }
    wait(15s)
    expect part_files().is_empty()
  })
}
