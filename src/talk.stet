// Handles one connection. A write gets its reply only once it's on disk, and a read sees only
// what's on disk.
import net
import server/auth_throttle
import server/config
import server/listener { Connection }
import ./names { ProjectId }
import ./protocol { Request }
import ./state { database }

const max_login_size = 1024
const max_line_size = 2048

pub const options: listener.Options = listener.Options { shutdown_timeout: 10s }

pub fn handle_connection(edit connection: Connection, tokens: config.Tokens) {
  project = log_in(edit connection, tokens) else return
  loop {
    connection.mark_idle()

    // What follows a bad line may be a file's contents, which mustn't be run as commands.
    request = protocol.parse(connection.read_line(max_line_size))
      else return connection.send("ERR bad_request\n")
    respond(edit connection, project, request)
  }
}

fn log_in(edit connection: Connection, tokens: config.Tokens) -> ProjectId? {
  connection.mark_idle()
  line = connection.read_line(max_login_size)
  token = protocol.parse_login(line) else {
    connection.send("ERR login_first\n")
    return none
  }

  match auth_throttle.verify_token_text(connection.socket, token, tokens) {
    :valid(name) => {
      connection.send("OK {name}\n")
      return ProjectId.parse(name) else panic("main checks each token's project")
    }
    :invalid => connection.send("ERR bad_token\n")
    :try_later => connection.send("ERR busy\n")
  }

  none
}

fn respond(edit connection: Connection, project: ProjectId, request: Request) {
  match request {
    :usage => {
      saved = database.state()
      send_lines(edit connection, [
        "project {project} {saved.project_quota(project)}",
        "department {project.department} {saved.department_quota(project)}",
      ])
    }
  }
}

fn send_lines(edit connection: Connection, lines: [Text]) {
  var reply = "OK {lines.size}\n"
  for line in lines { reply.add("{line}\n") }
  connection.send(reply)
}

pub fn send_goodbye(socket: net.Conn, reason: listener.EndReason) {
  match reason {
    :full => _ = Net.write(socket, "ERR busy\n")
    :too_long => _ = Net.write(socket, "ERR bad_request\n")
    :draining | :idle | :stopped(_) | :closed | :aborted => {}
  }
}
