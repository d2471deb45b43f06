// Handles one connection. A write gets its reply only once it's on disk, and a read sees only
// what's on disk.
import error
import io
import net
import server/auth_throttle
import server/config
import server/listener { Connection }
import ./bodies
import ./names { ProjectId }
import ./part_files { PartFiles }
import ./places { Places }
import ./protocol { Request }
import ./refusal { Refusal }
import ./requests
import ./state { database }

const max_login_size = 1024
const max_line_size = 32 * names.max_part_number  // enough for a COMPLETE that names every part

pub const options: listener.Options = listener.Options {
  shutdown_timeout: 10s,
  memory_per_connection: 3 * bodies.chunk_size,
}

pub fn handle_connection(edit connection: Connection, tokens: config.Tokens, files: PartFiles) {
  // Whatever a connection reads or changes, it's as the project that it logged in as.
  claim read_login.calls.size <= 1
  claim before state.change_for(project, _) { read_login returned some(project) }
  claim before requests.answer(_, project, _) { read_login returned some(project) }
  claim before state.State.own_object(_, project, _) { read_login returned some(project) }
  claim before state.State.stored_file(_, project, _, _) { read_login returned some(project) }

  // No request is carried out unless the connection was given one of its project's places.
  claim before respond(_, _, project, _) { Places.occupy(project) returned some(_) }

  project = read_login(edit connection, tokens) else return
  _place = Places.occupy(project) else {
    limit = database.state().policy.max_connections
    return connection.send("ERR too_many_connections limit={limit}\n")
  }

  connection.send("OK {project}\n")
  loop {
    connection.mark_idle()

    // What follows a bad line may be a file's contents, which mustn't be run as commands.
    request = protocol.parse(connection.read_line(max_line_size))
      else return connection.send("ERR bad_request\n")
    respond(edit connection, files, project, request) catch e {
      match e {
        Refusal(reason) => connection.send("ERR {reason}\n")
        error.Error(failure) => return report_failure(edit connection, failure)
        io.Error(failure) => return report_failure(edit connection, failure.error())
        listener.EndReason(reason) => fail reason
      }
    }
  }
}

// Returns the project whose token is in the first line, or else tells the caller what was wrong.
fn read_login(edit connection: Connection, tokens: config.Tokens) -> ProjectId? {
  claim if succeeds and result is some(project) {
    last auth_throttle.verify_token_text returned :valid(name)
      and ProjectId.parse(name) == some(project)
  }

  connection.mark_idle()
  line = connection.read_line(max_login_size)
  token = protocol.parse_login(line) else {
    connection.send("ERR login_first\n")
    return none
  }

  match auth_throttle.verify_token_text(connection.socket, token, tokens) {
    :valid(name) => return ProjectId.parse(name) else panic("main checks each token's project")
    :invalid => connection.send("ERR bad_token\n")
    :try_later => connection.send("ERR busy\n")
  }

  none
}

fn respond(edit connection: Connection, files: PartFiles, project: ProjectId, request: Request) {
  reply = match request {
    :query(query) => {
      wait_for_memory(edit connection, requests.answer_size(database.state(), project, query))
      requests.answer(database.state(), project, query)
    }
    :command(command) =>
      state.change_for(project, (draft, tx, own) => requests.run(edit draft, edit tx, own, command))
    :send(send) => return bodies.receive_part(edit connection, files, project, send)
    :get(name) => return bodies.send_object(edit connection, files, project, name)
  }

  connection.send("{reply}\n")
}

// A reply is held twice while it's sent, and takes about five times its size to build. A short one
// doesn't wait, so that callers can still find what to free when the server's memory is full.
fn wait_for_memory(edit connection: Connection, reply_size: Int) {
  if 2 * reply_size > options.memory_per_connection { connection.reserve_memory(5 * reply_size) }
}

// Tells the caller of a failure that's the server's own. The connection is closed afterward.
fn report_failure(edit connection: Connection, failure: error.Error) {
  Log.line("a request failed: {failure.detail()}")
  is_full = failure.cause is :full | :no_memory
  connection.send(if is_full { "ERR server_full\n" } else { "ERR failed\n" })
}

pub fn send_goodbye(socket: net.Conn, reason: listener.EndReason) {
  match reason {
    :full => _ = Net.write(socket, "ERR busy\n")
    :too_long => _ = Net.write(socket, "ERR bad_request\n")
    :draining | :idle | :stopped(_) | :closed | :aborted => {}
  }
}
