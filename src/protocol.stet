// Parses a line into a request. README.md lists the commands.
import ./commands { Command, ManagerCommand }
import ./names { Name, ObjectName, PartNumber, PartVersion, UploadId }
import ./quota { ByteCount }
import ./ranges { Range }

const max_limits_set = 1000  // by one SETLIMITS

// Why a line isn't a request that its caller may send. Its name is what follows ERR in the reply.
pub type Rejection = bad_request | forbidden

// What a project may send.
pub type Request = query(Query) | command(Command) | send(Send) | get(ObjectName, Range)

// `size` bytes follow this request's line.
pub data Send { upload: UploadId, named: PartVersion, size: ByteCount }

// A query only reads.
pub type Query = usage | uploads(after: UploadId?) | parts(UploadId) | objects(after: ObjectName?)

// What a department's manager may send. It can't name another department, since it names none.
pub type ManagerRequest = query(ManagerQuery) | command(ManagerCommand)

pub type ManagerQuery = usage | projects(after: Name?) | held(project: Name, after: UploadId?)

pub fn project_request(line: [u8]) -> Request { parse(line) else fail explain_rejection(line) }

pub fn manager_request(line: [u8]) -> ManagerRequest {
  parse_for_manager(line) else fail explain_rejection(line)
}

fn explain_rejection(line: [u8]) -> Rejection {
  if parse(line) is none and parse_for_manager(line) is none { :bad_request } else { :forbidden }
}

// Returns none if the line isn't a well-formed request of a project's.
fn parse(line: [u8]) -> Request? {
  words = (try line.utf8()).split(' ').list()
  match words[..] {
    ["USAGE"] => :query(:usage)
    ["UPLOADS"] => :query(:uploads(none))
    ["UPLOADS", after] => :query(:uploads(try UploadId.of(after)))
    ["PARTS", id] => :query(:parts(try UploadId.of(id)))
    ["LIST"] => :query(:objects(none))
    ["LIST", after] => :query(:objects(try ObjectName.of(after)))
    ["OPEN", name] => :command(:open(try ObjectName.of(name)))
    ["ANNOUNCE", id, number, size] =>
      :command(:announce(try UploadId.of(id), try parse_number(number), try parse_size(size)))
    ["SEND", id, named, size] => :send(Send {
      upload: try UploadId.of(id),
      named: try PartVersion.parse(named),
      size: try parse_size(size),
    })
    ["DROP", id, named] => :command(:drop(try UploadId.of(id), try PartVersion.parse(named)))
    ["COMPLETE", id, _, ..] =>
      :command(:complete(try UploadId.of(id), try parse_chosen(words[2..])))
    ["ABORT", id] => :command(:abort(try UploadId.of(id)))
    ["GET", name, ..] => :get(try ObjectName.of(name), try parse_range(words[2..]))
    ["DELETE", name] => :command(:delete(try ObjectName.of(name)))
    else => none
  }
}

fn parse_for_manager(line: [u8]) -> ManagerRequest? {
  words = (try line.utf8()).split(' ').list()
  match words[..] {
    ["USAGE"] => :query(:usage)
    ["PROJECTS"] => :query(:projects(none))
    ["PROJECTS", after] => :query(:projects(try Name.of(after)))
    ["HELD", project] => :query(:held(try Name.of(project), none))
    ["HELD", project, after] => :query(:held(try Name.of(project), try UploadId.of(after)))
    ["CANCEL", project, id] => :command(:cancel(try Name.of(project), try UploadId.of(id)))
    ["SETLIMITS", _, ..] => :command(:set_limits(try parse_limits(words[1..])))
    else => none
  }
}

fn parse_number(word: Str) -> PartNumber? { PartNumber.of(try word.parse_digits(10)) }
fn parse_size(word: Str) -> ByteCount? { ByteCount.of(try word.parse_digits(10)) }

fn parse_range(words: [Str]) -> Range? {
  match words {
    [] => Range {}
    [offset] => Range { offset: try parse_size(offset) }
    [offset, length] => Range { offset: try parse_size(offset), length: try parse_size(length) }
    else => none
  }
}

fn parse_chosen(words: [Str]) -> List<PartVersion>? {
  var chosen = List<PartVersion>()
  for word in words { chosen.push(try PartVersion.parse(word)) }
  chosen
}

fn parse_limits(words: [Str]) -> Map<Name, ByteCount>? {
  if words.size > 2 * max_limits_set { return none }

  var wanted = Map<Name, ByteCount>()
  for pair in words.chunks(2) {
    [project, limit] = pair else return none
    name = try Name.of(project)
    if wanted.has(name) { return none }
    wanted[name] = try parse_size(limit)
  }

  wanted
}

// Returns the token in a connection's first line.
pub fn parse_login(line: [u8]) -> Str? { (try line.utf8()).strip_prefix("LOGIN ") }
