// The limit on each project's and each manager's logged-in connections.
import tasks
import server/scenarios { close, set_disk_fault, wait, write_bytes, write_bytes_until }
import ./limits { Limits, Policy }
import ./scenes {
  ask, charges, limits_with, log_in, open, send, store_object, token_for, with_server,
}

with scenarios

fn allowing(max_connections: Int) -> Limits { limits_with(policy: Policy { max_connections }) }

fn expect_refused_login(project: Str, limit: Int) {
  reply = write_bytes("refused", "LOGIN {token_for(project)}\nUSAGE\n", 1s)
  expect reply.bytes() == "ERR too_many_connections limit={limit}\n" and reply.is_closed()
  close("refused")
}

test "a project has 128 connections unless the policy says otherwise" {
  with_server(() => {
    for i in 0..128 { log_in("{i}", "d/a") }
    expect_refused_login("d/a", 128)
    log_in("other", "d/b")
  })
}

test "a project at its limit is refused until one of its connections ends, and no other is" {
  with_server(limits: allowing(2), () => {
    for name in ["a1", "a2"] { log_in(name, "d/a") }
    expect_refused_login("d/a", 2)
    for name in ["a1", "a2"] { expect charges(name) == "stored=0 reserved=0" }
    for name in ["b1", "b2"] { log_in(name, "d/b") }

    id = open("a1")
    expect ask("a1", "ANNOUNCE {id} 1 3") == "OK 1:1"
    expect send("a1", "SEND {id} 1:1 3\nx") == ""
    close("a1")
    log_in("a3", "d/a")
    expect_refused_login("d/a", 2)
  })
}

test "a manager has connections of its own, apart from its projects'" {
  with_server(limits: allowing(1), () => {
    for caller in ["d/a", "d/b", "d", "e"] { log_in(caller, caller) }
    expect_refused_login("d", 1)
    close("d")
    expect_refused_login("d/a", 1)
    log_in("again", "d")
  })
}

test "when LOGINs race, each project gets just as many as the policy allows" {
  limit = each(1, 3)
  with_server(limits: allowing(limit), () => {
    // Neither of these has logged in, so they take no place.
    expect send("unfinished", "LOGIN {token_for("d/a")}") == ""
    expect ask("stranger", "LOGIN guess") == "ERR bad_token"

    projects = ["d/a", "d/b"]
    replies = simulate(only: [], () => {
      tasks.map_index(8, i => ask("{i}", "LOGIN {token_for(projects[i % 2])}"))
    })

    for project in projects {
      expect replies.count(reply => reply == "OK {project}") == limit
    }

    expect replies.count(reply => reply == "ERR too_many_connections limit={limit}")
      == 8 - 2 * limit
  })
}

type Ending =
  | hang_up
  | hang_up_in_a_line
  | hang_up_in_a_send
  | hang_up_in_a_refused_send
  | hang_up_in_a_download
  | bad_request
  | long_line
  | failed_request
  | download_cut_short
  | silence
  | unread_download

// Ends the connection "leaving", while "staying" stays open.
fn end_connection(ending: Ending, id: Str) {
  match ending {
    :hang_up => close("leaving")
    :hang_up_in_a_line => hang_up_after("USA")
    :hang_up_in_a_send => hang_up_after("SEND {id} 1:1 3\nx")
    :hang_up_in_a_refused_send => hang_up_after("SEND {id} 1:1 4\nx")
    :hang_up_in_a_download => hang_up_after("GET large\n")
    :bad_request => expect ask("leaving", "HELLO") == "ERR bad_request"
    :long_line => expect ask("leaving", "x".repeat(320_010)) == "ERR bad_request"
    :failed_request => {
      set_disk_fault(:full)
      expect ask("leaving", "OPEN more") == "ERR server_full"
      set_disk_fault(:ok)
    }
    :download_cut_short => {
      begin("GET large\n")
      expect ask("staying", "DELETE large") == "OK"
      expect write_bytes("leaving", "", 1s).is_closed()
    }
    :silence => outlast_timeouts()
    :unread_download => {
      begin("GET large\n")
      outlast_timeouts()
    }
  }
}

// Sends a request, and leaves a long reply unread.
fn begin(request: Str) {
  _ = write_bytes_until("leaving", request, 0s, _ => true)
  wait(1s)
}

fn hang_up_after(request: Str) {
  begin(request)
  close("leaving")
}

fn outlast_timeouts() {
  for _ in 0..2 {
    wait(35s)
    _ = charges("staying")
  }
}

test "however a connection ends, it gives back its own place and no other" {
  with_server(limits: allowing(2), () => {
    for name in ["staying", "leaving"] { log_in(name, "e/a") }
    store_object("staying", "large", ["x".repeat(600_000)])
    id = open("staying")
    expect ask("staying", "ANNOUNCE {id} 1 3") == "OK 1:1"
    expect_refused_login("e/a", 2)

    end_connection(each(Ending.all), id)
    log_in("new", "e/a")
    expect_refused_login("e/a", 2)
  })
}
