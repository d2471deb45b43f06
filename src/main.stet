// TOKENS=department/project:token,department:token,… uploads --listen HOST:PORT --limits FILE
//
// A server for multipart uploads under nested quotas. README.md describes its protocol.
import cli
import net
import settings
import system
import tasks
import server/config
import server/listener
import server/mailbox
import server/rules
import server/saved_state
import ./limits { Limits }
import ./names { Caller, UploadId }
import ./orders { Orders }
import ./part_files { PartFiles }
import ./places { Occupancy, Places }
import ./read_isolation_proofs
import ./state { LimitTooLow, State, database }
import ./talk

// Only the operator's limits and expiry can change the State without being held to one project
// or department.
claim never uses saved_state.Database.change except [
  state.change_for,
  state.change_for_manager,
  apply_limits,
  state.discard_expired_uploads,
  state.expire_uploads,
  state.remove_unused_files,
]

claim before serve(_, _, _, _) { check_owners returned _ }

// A start that's refused for its limits file changes no limit.
claim before apply_limits(_) { check_owners returned _ and check_limits returned _ }

data Options is cli.Cli {
  listen: net.Address,  // where callers connect
  limits: cli.File,     // a JSON file of the departments, their projects and their limits
}

fn read_tokens(space_limits: Limits) -> config.Tokens {
  tokens = config.tokens_from_env("TOKENS")
  for name in tokens.names() {
    if not (Caller.parse(name) is some(caller) and space_limits.has_caller(caller)) {
      fail settings.invalid(
        "TOKENS",
        "{name} isn't a department or a department/project in the limits file",
      )
    }
  }

  tokens
}

// What a removed project left behind would pass to the next one that's given its name.
fn check_owners(saved: State, space_limits: Limits) {
  claim if succeeds {
    every id: UploadId {
      if saved.owner_of(id) is some(owner) { space_limits.has_project(owner) }
    }
  }

  unlisted = saved.unlisted_owners(space_limits)
  if unlisted.is_empty() { return }

  owners = unlisted.map(project => "{project}").join(", ")
  fail settings.invalid(
    "--limits",
    "it has to list {owners}, whose objects or uploads are still here",
  )
}

// Fails if a limit that would apply is below what's in use. It saves nothing.
fn check_limits(saved: State, space_limits: Limits) {
  var trial = copy saved

  // allow(lost-edit): this is a dry run
  trial.apply_limits_file(space_limits) catch LimitTooLow(e) {
    fail settings.invalid("--limits", "{e}")
  }
}

// This waits until the server has its port, since a start that fails mustn't overrule a manager.
fn apply_limits(space_limits: Limits) {
  // An ordinary restart makes no change, so it works on a disk that's full.
  if database.state().matches_limits_file(space_limits) { return }

  database.change(rules.no_caller(), (draft, tx) => {
    tx.allow_when_full()
    draft.apply_limits_file(space_limits)
  }) catch e {
    Log.line("the limits couldn't be saved: {e}")
    tasks.quit(1)
  }
}

fn serve(address: net.Address, tokens: config.Tokens, space_limits: Limits, files: PartFiles) {
  has_listened = listener.serve(
    address.host,
    address.port,
    talk.options,
    port => {
      apply_limits(space_limits)  // No connection is accepted until this closure returns.
      Console.line("listening on {address.line_with_port(port)}")
    },
    connection => talk.handle_connection(edit connection, tokens, space_limits, files),
    talk.send_goodbye,
    background: () => {
      _ = tasks.all(
        () => orders.serve(space_limits),
        state.expire_uploads,
        () => state.remove_unused_files(files),
      )
    },
  )
  if not has_listened { tasks.quit(1) }
}

// README.md lists the exit codes, most of which come from the failures that this passes up.
fn main() {
  system.private_file_modes()  // so that this machine's other users can't read what it saves
  options = cli.read<Options>("uploads")

  // allow(mass-assignment): the whole policy is the operator's to set
  space_limits = settings.json_file<Limits>(options.limits.path())
  tokens = read_tokens(space_limits)
  data: Path = settings.path("DATA") else "data"
  with saved_state.Store = database.open_in(data) {
    database.upkeep().run(() => {
      _ = state.discard_expired_uploads()
      check_owners(database.state(), space_limits)
      check_limits(database.state(), space_limits)
      with Places = Occupancy(space_limits.policy.max_connections), Orders = mailbox.new() {
        serve(options.listen, tokens, space_limits, PartFiles.open(data))
      }
    })
  }
}
