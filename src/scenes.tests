// Helpers for the tests that run the real main on a simulated network, disk and clock.
import codec
import json
import sha256
import server/scenarios {
  checkpoint, close, main_host, remove_file, start, write_bytes, write_file,
}
import ./limits { Limits, Policy }
import ./main
import ./names { ProjectId }

// The limits of d's projects add up to more than its own. Both departments have an a, and e's has
// room for large parts.
pub const usual_limits = json.decode<Limits>(`
  {"departments": {
    "d": {"limit": 100, "projects": {"a": 60, "b": 60}},
    "e": {"limit": 5000000, "projects": {"a": 5000000, "c": 50}}
  }}
  `)

// Returns the usual limits, with these differences. A number is for a department, or for a
// department/project, which may be a new one.
pub fn limits_with(
  numbers: [(Str, Int)] = [],
  without: [Str] = [],
  policy: Policy = Policy {},
) -> Limits {
  var changed = Limits { ..usual_limits, policy }
  for (owner, limit) in numbers {
    (department, project) = owner.cut('/')
    edit entry = changed.departments[department]
    if project is some(name) { entry.projects[name] = limit } else { entry.limit = limit }
  }

  for project in without {
    id = ProjectId.parse(project) else panic("a test leaves out only projects")
    _ = changed.departments[id.department].projects.swap_remove(id.name)
  }

  changed
}

pub fn expiring_after(time: Duration) -> Policy { Policy { expire_after_seconds: time.seconds() } }

// Returns each manager and each project.
fn callers_in(limits: Limits) -> List<Text> {
  var callers = List<Text>()
  for department, entry in limits.departments {
    callers.push(department)
    for name, _ in entry.projects { callers.push("{department}/{name}") }
  }

  callers
}

pub fn token_for(project: Str) -> Text { "the-test-token-of-{project.replace("/", "-")}" }

fn tokens_setting(callers: [Text]) -> Text {
  if callers.is_empty() { return `TOKENS={}` }
  "TOKENS=" + callers.map(caller => "{caller}:{token_for(caller)}").join(",")
}

pub fn with_server(limits: Limits = usual_limits, scene: fn()) {
  (tokens, file) = (tokens_setting(callers_in(limits)), json.encode(limits))
  settings: List<Str> = [tokens, "--listen", "127.0.0.1:8090", "--limits", "limits.json"]
  scenarios.run(main.main, settings: settings, files: [("limits.json", file)], scene)
}

// Starts a server that's stopped, with these limits. Returns its exit code, unless it's running.
pub fn start_with(limits: Limits) -> Int? {
  start_with_file(json.encode(limits), callers_in(limits))
}

// Does the same with any text as its limits file, and a token for each of these callers.
pub fn start_with_file(file: Str, callers: [Text]) -> Int? {
  since = checkpoint()
  write_file("limits.json", file)
  start([tokens_setting(callers)])
  since.exit_codes().last()
}

// Sends text on the named connection. Returns the reply, which is empty if there wasn't one.
pub fn send(connection: Str, text: Str) -> Text {
  write_bytes(connection, text, 5s).bytes().utf8_lossy().trim_suffix("\n")
}

pub fn ask(connection: Str, request: Str) -> Text { send(connection, "{request}\n") }

// Opens a new connection under this name.
pub fn log_in(connection: Str, project: Str = "d/a") {
  expect ask(connection, "LOGIN {token_for(project)}") == "OK {project}"
}

pub fn expect_rejected(caller: Str, request: Str, reason: Str) {
  log_in("rejected", caller)
  reply = write_bytes("rejected", "{request}\nUSAGE\n", 1s)
  expect (request, reply.bytes().utf8_lossy()) == (request, "ERR {reason}\n") and reply.is_closed()
  close("rejected")
}

// Runs a scene with a connection named after each caller.
pub fn with_managers(scene: fn()) {
  with_server(() => {
    for caller in ["d", "d/a", "d/b", "e", "e/a"] { log_in(caller, caller) }
    scene()
  })
}

// Returns the new upload's id.
pub fn open(connection: Str, name: Str = "report") -> Text {
  reply = ask(connection, "OPEN {name}")
  expect reply.starts_with("OK ")
  reply.trim_prefix("OK ")
}

// Returns what the connection's project is charged, as in "stored=1 reserved=2".
pub fn charges(connection: Str) -> Text {
  ask(connection, "USAGE").lines()[1].words().list()[3..].join(" ")
}

// Returns the limits of a manager's projects, as in "d/a limit=1, d/b limit=2".
pub fn project_limits(connection: Str) -> Text {
  ask(connection, "PROJECTS")
    .lines()[1..]
    .map(line => line.words().list()[1..3].join(" "))
    .join(", ")
}

// The reply to a SEND that stored these contents.
pub fn receipt(contents: Str) -> Text { "OK {codec.hex(sha256.sha256(contents))}" }

// Announces a part and sends it. Returns its number and version.
pub fn put(connection: Str, id: Str, number: Int, contents: Str) -> Text {
  reply = ask(connection, "ANNOUNCE {id} {number} {contents.size}")
  named = reply.trim_prefix("OK ")
  expect send(connection, "SEND {id} {named} {contents.size}\n{contents}") == receipt(contents)
  named
}

// Makes an object of these parts.
pub fn store_object(connection: Str, name: Str, parts: [Text]) {
  id = open(connection, name)
  chosen = List.filled_by(parts.size, i => put(connection, id, i + 1, parts[i]))
  expect ask(connection, "COMPLETE {id} {chosen.join(" ")}") == "OK {parts.join("").size}"
}

// Returns the path of the part's file that has these contents.
pub fn file_of(contents: Str) -> Text {
  main_host().edit_disk(disk => {
    disk.files.keys().filter(path => path.contains("parts/") and disk.files[path] == contents)[0]
  })
}

// Puts a folder in a file's place, so that it can't be read or removed.
pub fn jam(file: Str) {
  remove_file(file)
  write_file("{file}/jam", "")
}

// Puts an empty file in that folder's place.
pub fn unjam(file: Str) {
  main_host().edit_disk(disk => {
    _ = disk.files.swap_remove("{file}/jam")
    _ = disk.folders.swap_remove(file)
    disk.files[file] = []
  })
}

// Returns the paths of all the parts' files.
pub fn part_files() -> Set<Text> {
  main_host().edit_disk(disk => Set.of(disk.files.keys().filter(path => path.contains("parts/"))))
}
