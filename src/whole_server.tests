// Compares the real main's every reply with plain_project.tests and plain_manager.tests. Three
// projects and their two managers send any request about anyone's upload, while the clock moves,
// files are damaged and the server restarts with other limits.
import random
import server/scenarios {
  close, count_files_containing, kill, move_clock, power_loss, remove_file, wait, write_bytes,
  write_file,
}
import ./limits { Limits, Policy }
import ./plain_manager
import ./plain_project { Project, Refused, Surroundings, Try, Usage }
import ./scenes { ask, file_of, limits_with, log_in, start_with, token_for, with_server }

with scenarios

const departments = ["d", "e"]

// No two have the same short name, since a SETLIMITS may name any two of them.
const project_names = ["d/b", "d/a", "e/c"]

// What a caller may refer to, even once it's gone. Each version comes with its size.
data Opened { id: Text, owner: Int, versions: List<(Text, Int)> = [] }

// A SEND that lacks only its last byte.
data Unfinished { caller: Int, sent: Try, began: Int }

data Run {
  rng: random.Rng,
  limits: Limits,  // the file at the last successful start
  now: Moment,     // which moves by whole hours, and leaves out the minutes that requests take
  projects: List<Project>,
  step: Int = 0,
  opened: List<Opened> = [],
  unfinished: List<Unfinished> = [],
  stored: List<Text> = [],  // the contents of each version that was ever stored
}

fn draw_limits(edit rng: random.Rng) -> Limits {
  var drawn = limits_with(without: ["e/a"])
  for _, edit department in drawn.departments {
    department.limit = 30 + 10 * rng.below(8)
    for _, edit limit in department.projects { limit = 30 + 10 * rng.below(8) }
  }

  drawn.policy = Policy {
    expire_after_seconds: 1800 + 3600 * rng.below(3),  // so that no expiry is close to an hour
    max_open_uploads: 1 + rng.below(3),
    max_parts: 2 + rng.below(8),
    max_connections: [2, 3, 128][rng.below(3)],
  }

  drawn
}

fn Run.surroundings(self, caller: Int) -> Surroundings {
  name = @projects[caller].department()
  used = @projects.filter(project => project.department() == name).map(project => project.usage())
  department = Usage {
    limit: @limits.departments[name].limit,
    stored: used.sum(usage => usage.stored),
    reserved: used.sum(usage => usage.reserved),
  }

  Surroundings { department, policy: @limits.policy, now: @now }
}

// Sends a request to both, and returns the reply that they agree on.
fn Run.ask_both(edit self, caller: Int, line: Str) -> Text {
  reply = ask(@projects[caller].name, line)
  around = @surroundings(caller)
  expected = @projects[caller].reply(line, reply.trim_prefix("OK "), around) catch e { e.reply }
  expect_same(line, reply, expected)
  reply
}

// Does the same as the manager of this project's department.
fn Run.ask_both_managers(edit self, member: Int, line: Str) {
  department = Text(@projects[member].department())
  reply = ask(department, line)
  var own = @projects.filter(project => project.department() == department)
  expected = plain_manager.reply(edit own, line, @surroundings(member)) catch e {
    return expect_same(line, reply, e.reply)
  }

  expect_same(line, reply, expected)
  for edit project in @projects {
    if own.first_where(changed => changed.name == project.name) is some(changed) {
      project = copy changed
    }
  }
}

fn expect_same(line: Str, reply: Str, expected: Str) {
  if line.starts_with("UPLOADS") or line.starts_with("HELD") {
    expect to_the_hour(reply) == to_the_hour(expected)
  } else {
    expect (line, reply) == (line, expected.trim_suffix("\n"))
  }
}

fn to_the_hour(listing: Str) -> List<Str> { listing.lines().map(line => line.cut(':').0) }

// Sends bytes, and returns any reply that comes at once.
fn send_briefly(connection: Str, text: Str) -> Text {
  write_bytes(connection, text, 500ms).bytes().utf8_lossy().trim_suffix("\n")
}

// A project has one connection for its requests, and one for each of its unfinished SENDs.
fn Run.log_in_sender(self, caller: Int, connection: Str) -> Bool {
  (name, most) = (@projects[caller].name, @limits.policy.max_connections)
  has_room = 1 + @unfinished.count(begun => begun.caller == caller) < most
  expected = if has_room { "OK {name}" } else { "ERR too_many_connections limit={most}" }
  expect ask(connection, "LOGIN {token_for(name)}") == expected
  has_room
}

fn Run.begin_send(edit self, caller: Int, id: Str, named: Str, size: Int) {
  contents = "<part {@step.zero_pad(3)}>".pad_end(size).first_bytes(size)
  sent = Try { connection: "sender {@step}", id, named, contents }
  if not @log_in_sender(caller, sent.connection) { return close(sent.connection) }

  reply = send_briefly(sent.connection, "SEND {id} {named} {size}\n{contents[..max(size - 1, 0)]}")
  @projects[caller].begin(sent, @surroundings(caller)) catch e {
    expect reply == e.reply
    return close(sent.connection)
  }

  begun = Unfinished { caller, sent, began: @step }
  if size == 0 { return @expect_receipt(begun, reply) }
  expect reply == ""
  if @rng.below(3) == 0 { @unfinished.push(begun) } else { @finish_send(begun) }
}

fn Run.finish_send(edit self, begun: Unfinished) {
  @expect_receipt(begun, send_briefly(begun.sent.connection, begun.sent.contents.last_bytes(1)))
}

fn Run.expect_receipt(edit self, begun: Unfinished, reply: Str) {
  Unfinished { caller, sent, .. } = begun
  expected = @projects[caller].finish(sent, @surroundings(caller)) catch e { e.reply }
  expect reply == expected
  if reply.starts_with("OK") and sent.contents != "" { @stored.push(sent.contents) }
  close(sent.connection)
}

// However a SEND loses its reservation, it's told so, and its bytes don't stay on the disk.
fn Run.end_lost_sends(edit self) {
  for begun in replace(edit @unfinished, []) {
    Unfinished { caller, sent, .. } = begun
    @projects[caller].check_try(sent) catch e {
      wait(1s)
      expect count_files_containing(sent.contents[..sent.contents.size - 1]) == 0
      expect send_briefly(sent.connection, "") == e.reply
      close(sent.connection)
      continue
    }

    @unfinished.push(begun)
  }
}

fn Run.pass_an_hour(edit self) {
  move_clock(1h)
  @now += 1h
  for edit project in @projects { project.expire(@now) }
}

// The server has to refuse limits that are below what's in use, and then still start with the old.
fn Run.restart(edit self) {
  if @rng.below(2) == 0 { kill() } else { power_loss() }
  for begun in @unfinished { close(begun.sent.connection) }
  for project in @projects { close(project.name) }
  for department in departments { close(department) }
  @unfinished.clear()

  if @rng.below(3) == 0 { @pass_an_hour() }

  var wanted = draw_limits(edit @rng)
  for project in @projects {
    if @rng.below(2) == 0 {
      wanted.departments[project.department()].projects[project.short_name()] =
        limit_in(@limits, project)
    }
  }

  fits = wanted.departments.all((name, department) => {
    members = @projects.filter(project => project.department() == name)
    members.sum(charged) <= department.limit
      and members.all(project => charged(project) <= @limit_under(wanted, project))
  })

  expect start_with(wanted) == if fits { none } else { some(2) }
  if fits {
    for i in 0..@projects.size { @projects[i].limit = @limit_under(wanted, @projects[i]) }
    @limits = wanted
  } else {
    expect start_with(@limits) is none
  }

  @connect()
}

fn Run.limit_under(self, wanted: Limits, project: Project) -> Int {
  number = limit_in(wanted, project)
  if number == limit_in(@limits, project) { project.limit } else { number }
}

fn charged(project: Project) -> Int { project.usage().stored + project.usage().reserved }

fn limit_in(limits: Limits, project: Project) -> Int {
  limits.departments[project.department()].projects[project.short_name()]
}

fn Run.connect(self) {
  for project in @projects { log_in(project.name, project.name) }
  for department in departments { log_in(department, department) }
}

// Picks one of the last few positions, since older uploads and versions are mostly gone.
fn Run.recent(edit self, size: Int) -> Int { size - 1 - @rng.below(min(size, 3)) }

fn Run.pick_version(edit self, upload: Opened) -> (Text, Int) {
  if upload.versions.is_empty() { return ("1:1", 10) }
  upload.versions[@recent(upload.versions.size)]
}

fn Run.act_on_an_upload(edit self) {
  at = @recent(@opened.size)
  upload = @opened[at]
  id = upload.id
  caller = if @rng.below(5) == 0 { @rng.below(3) } else { upload.owner }
  (named, size) = @pick_version(upload)
  match @rng.below(20) {
    0..=6 => {
      wanted = [0, 10, 10, 11, 20, 30][@rng.below(6)]
      reply = @ask_both(caller, "ANNOUNCE {id} {1 + @rng.below(3)} {wanted}")
      given = reply.strip_prefix("OK ") else return
      @opened[at].versions.push((given, wanted))
      if @rng.below(2) == 0 { @begin_send(caller, id, given, wanted) }
    }
    7..=10 => @begin_send(caller, id, named, size)
    11 => @begin_send(caller, id, named, size + 10)
    12 => _ = @ask_both(caller, ["DROP {id} {named}", "ABORT {id}"][@rng.below(3) / 2])
    13 => _ = @ask_both(caller, ["PARTS {id}", "UPLOADS {id}"][@rng.below(2)])
    else => {
      chosen = [named] + List.filled_by(@rng.below(3), _ => @pick_version(upload).0)
      _ = @ask_both(caller, "COMPLETE {id} {chosen.join(" ")}")
    }
  }
}

fn Run.damage_a_file(edit self) {
  upload = @opened[@recent(@opened.size)]
  named = @pick_version(upload).0
  contents = @projects[upload.owner].damage(upload.id, named) else return
  match @rng.below(3) {
    0 => remove_file(file_of(contents))
    1 => write_file(file_of(contents), "?".repeat(@rng.below(contents.size)))
    else => write_file(file_of(contents), "?".repeat(contents.size + 1))
  }

  if @rng.below(2) == 0 { _ = @ask_both(upload.owner, "COMPLETE {upload.id} {named}") }
}

// Mostly the right manager asks, and names the right project.
fn Run.act_as_a_manager(edit self) {
  Opened { id, owner, .. } = @opened[@recent(@opened.size)]
  member = if @rng.below(5) == 0 { @rng.below(3) } else { owner }
  named = if @rng.below(5) == 0 { @rng.below(3) } else { owner }
  name = Text(@projects[named].short_name())
  line = match @rng.below(10) {
    0 => "USAGE"
    1 => "PROJECTS {name}"
    2 => "HELD {name} {id}"
    3..=4 => "CANCEL {name} {id}"
    5..=7 => "SETLIMITS {@draw_pair(named)}"
    else => "SETLIMITS {@draw_pair(named)} {@draw_pair((named + 1 + @rng.below(2)) % 3)}"
  }

  @ask_both_managers(member, line)
}

// Returns a project's name, and a limit that may be just what it uses, or a byte less.
fn Run.draw_pair(edit self, named: Int) -> Text {
  limit = charged(@projects[named]) + [-1, -1, 0, 20, 40, 70][@rng.below(6)]
  "{@projects[named].short_name()} {max(limit, 0)}"
}

fn Run.take_step(edit self) {
  caller = @rng.below(3)
  name = ["left", "right"][@rng.below(2)]  // Every project uses the same names.
  match if @opened.is_empty() { 0 } else { @rng.below(58) } {
    0..=3 => if @ask_both(caller, "OPEN {name}").strip_prefix("OK ") is some(id) {
      expect @opened.all(earlier => earlier.id != id)
      @opened.push(Opened { id, owner: caller })
    }
    4..=5 => _ = @ask_both(caller, "DELETE {name}")
    6 => _ = @ask_both(caller, "LIST {name}")
    7..=8 => {
      @pass_an_hour()
      wait(3s)  // for expiry's next sweep
    }
    9 => @restart()
    10..=13 if not @unfinished.is_empty() =>
      @finish_send(@unfinished.remove(@rng.below(@unfinished.size)))
    50..=54 => @act_as_a_manager()
    55..=57 => @damage_a_file()
    else => @act_on_an_upload()
  }

  @end_lost_sends()

  // A SEND that stalled for a minute would time out.
  if @unfinished.first() is some(oldest) and @step - oldest.began >= 8 {
    @finish_send(@unfinished.remove(0))
  }
}

// Reads back all that a project has.
fn Run.compare_project(edit self, caller: Int) {
  for line in @ask_both(caller, "UPLOADS").lines()[1..] {
    _ = @ask_both(caller, "PARTS {line.cut(' ').0}")
  }

  for line in ["LIST", "GET left", "GET right"] { _ = @ask_both(caller, line) }
  for line in ["GET left {@rng.below(25)}", "GET right {@rng.below(25)} {@rng.below(25)}"] {
    _ = @ask_both(caller, line)
  }

  for line in ["PROJECTS", "HELD {@projects[caller].short_name()}"] {
    @ask_both_managers(caller, line)
  }
}

test "every reply agrees with a model that keeps each project and department apart" (seed: u64) {
  set_time_limit(120s)
  var rng = random.new(seed)
  limits = draw_limits(edit rng)
  with_server(limits: limits, () => {
    projects = project_names.map(name => Project(name))
    var run = Run { rng, limits, now: Clock.now(), projects }
    for edit project in run.projects { project.limit = limit_in(limits, project) }
    run.connect()
    for step in 0..220 {
      run.step = step
      run.take_step()
      for caller in 0..3 { _ = run.ask_both(caller, "USAGE") }
      if step % 4 == 3 { run.compare_project(step % 3) }
    }

    wait(30s)
    kept = run.projects.flat_map(project => project.stored_contents())
    for contents in run.stored {
      expect count_files_containing(contents) == kept.count(it => it == contents)
    }
  })
}
