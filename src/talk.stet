// Handles one connection. A write gets its reply only once it's on disk, and a read sees only
// what's on disk.
import error
import io
import net
import server/auth_throttle
import server/config
import server/listener { Connection }
import ./completions
import ./downloads
import ./limits { Limits }
import ./managing
import ./names { Caller, Name, ProjectId }
import ./orders
import ./part_files { PartFiles }
import ./places { Places }
import ./protocol { ManagerRequest, Request }
import ./receiving
import ./refusal { Refusal }
import ./requests
import ./state { database }

const max_login_size = 1024
const max_line_size = 32 * names.max_part_number  // enough for a COMPLETE that names every part

pub const options: listener.Options = listener.Options {
  shutdown_timeout: 10s,
  memory_per_connection: 3 * part_files.chunk_size,  // This is typical. README.md gives the most.
}

pub fn handle_connection(
  edit connection: Connection,
  tokens: config.Tokens,
  listed: Limits,
  files: PartFiles,
) {
  // Whatever a connection reads or changes, it's as the project that it logged in as.
  claim read_login.calls.size <= 1
  claim before state.change_for(project, _) { read_login returned some(:project(project)) }
  claim before requests.answer(_, project, _) { read_login returned some(:project(project)) }
  claim before state.State.own_object(_, project, _) { read_login returned some(:project(project)) }
  claim before state.State.stored_file(_, project, _, _) {
    read_login returned some(:project(project))
  }

  // Or else it's as the manager that it logged in as.
  claim before state.change_for_manager(own, _) { read_login returned some(:manager(own)) }
  claim before managing.answer(_, _, own, _) { read_login returned some(:manager(own)) }

  // The same goes for the changes that it hands over.
  claim before orders.hand_over(order) {
    match order {
      :project(project, _) => read_login returned some(:project(project))
      :manager(own, _) => read_login returned some(:manager(own))
    }
  }

  // No request is carried out unless the connection was given one of its caller's places.
  claim before respond_to_project(_, _, project, _) {
    any Places.occupy(holder) returned some(_) { holder == :project(project) }
  }

  claim before respond_to_manager(department: own) {
    any Places.occupy(holder) returned some(_) { holder == :manager(own) }
  }

  caller = read_login(edit connection, tokens) else return
  _place = Places.occupy(caller) else {
    limit = database.state().policy.max_connections
    return connection.send("ERR too_many_connections limit={limit}\n")
  }

  connection.send("OK {caller}\n")
  loop {
    connection.mark_idle()
    respond(edit connection, listed, files, caller) catch e {
      match e {
        // What follows a bad line may be a file's contents, which mustn't be run as commands.
        protocol.Rejection(reason) => return connection.send("ERR {reason.name}\n")
        Refusal(reason) => connection.send("ERR {reason}\n")
        error.Error(failure) => return report_failure(edit connection, failure)
        io.Error(failure) => return report_failure(edit connection, failure.error())
        listener.EndReason(reason) => fail reason
      }
    }
  }
}

// Returns the caller whose token is in the first line, or else tells it what was wrong.
fn read_login(edit connection: Connection, tokens: config.Tokens) -> Caller? {
  claim if succeeds and result is some(caller) {
    last auth_throttle.verify_token_text returned :valid(name)
      and Caller.parse(name) == some(caller)
  }

  connection.mark_idle()
  line = connection.read_line(max_login_size)
  token = protocol.parse_login(line) else {
    connection.send("ERR login_first\n")
    return none
  }

  match auth_throttle.verify_token_text(connection.socket, token, tokens) {
    :valid(name) => return Caller.parse(name) else panic("main checks each token's name")
    :invalid => connection.send("ERR bad_token\n")
    :try_later => connection.send("ERR busy\n")
  }

  none
}

// Reads one request, and replies to it. Its line isn't kept, since that may be long.
fn respond(edit connection: Connection, listed: Limits, files: PartFiles, caller: Caller) {
  match caller {
    :project(project) => {
      request = protocol.project_request(connection.read_line(max_line_size))
      respond_to_project(edit connection, files, project, request)
    }
    :manager(department) => {
      request = protocol.manager_request(connection.read_line(max_line_size))
      respond_to_manager(edit connection, listed, department, request)
    }
  }
}

fn respond_to_project(
  edit connection: Connection,
  files: PartFiles,
  project: ProjectId,
  request: Request,
) {
  // No completion is made until its files have been looked for.
  claim before state.change_for(_, _) { request is not :command(:complete(_, _)) }
  claim before orders.hand_over(order) {
    if order is :project(owner, :complete(id, chosen)) {
      completions.check_files(_, owner, id, chosen) returned _
    }
  }

  reply = match request {
    :query(query) => {
      wait_for_memory(edit connection, requests.answer_size(database.state(), project, query))
      requests.answer(database.state(), project, query)
    }
    :command(command) => {
      if command is :complete(id, chosen) { completions.check_files(files, project, id, chosen) }
      orders.submit(project, command)
    }
    :send(send) => return receiving.receive_part(edit connection, files, project, send)
    :get(name, range) => return downloads.send_object(edit connection, files, project, name, range)
  }

  connection.send("{reply}\n")
}

fn respond_to_manager(
  edit connection: Connection,
  listed: Limits,
  department: Name,
  request: ManagerRequest,
) {
  // These are the State's only ways to give out a name or contents.
  claim never uses state.State.list_uploads
  claim never uses state.State.list_parts
  claim never uses state.State.list_objects
  claim never uses state.State.own_object
  claim never uses state.State.stored_file

  reply = match request {
    :query(query) => {
      wait_for_memory(
        edit connection,
        managing.answer_size(database.state(), listed, department, query),
      )
      managing.answer(database.state(), listed, department, query)
    }
    :command(command) => orders.submit_for_manager(listed, department, command)
  }

  connection.send("{reply}\n")
}

// A reply is held twice while it's sent, and takes about five times its size to build. A short one
// doesn't wait, so that callers can still find what to free when the server's memory is full.
fn wait_for_memory(edit connection: Connection, reply_size: Int) {
  if 2 * reply_size > options.memory_per_connection { connection.reserve_memory(5 * reply_size) }
}

// Tells the caller of a failure that's the server's own. The connection is closed afterward.
fn report_failure(edit connection: Connection, failure: error.Error) {
  Log.line("a request failed: {failure.detail()}")
  is_full = failure.cause is :full | :no_memory
  connection.send(if is_full { "ERR server_full\n" } else { "ERR failed\n" })
}

pub fn send_goodbye(socket: net.Conn, reason: listener.EndReason) {
  match reason {
    :full => _ = Net.write(socket, "ERR busy\n")
    :too_long => _ = Net.write(socket, "ERR bad_request\n")
    :draining | :idle | :stopped(_) | :closed | :aborted => {}
  }
}
