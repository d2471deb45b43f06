// A plain model of the replies that README.md promises one project. It has no totals, and all that
// it's told of other projects is in Surroundings. So a server that agrees with it shows no more.
import ./limits { Policy }
import ./scenes { receipt }

pub data Usage { limit: Int, stored: Int, reserved: Int }

pub fn Usage.room(self) -> Int { @limit - @stored - @reserved }
pub fn Usage.words(self) -> Text { "limit={@limit} stored={@stored} reserved={@reserved}" }

pub data Surroundings { department: Usage, policy: Policy, now: Moment }

fn Surroundings.expiry(self) -> Moment { @now + 1s * @policy.expire_after_seconds }

// A SEND, whose `connection` tells it from other tries at the same version.
pub data Try { connection: Text, id: Text, named: Text, contents: Text }

data Part { id: Text, number: Int, version: Int, size: Int, sender: Text = "", bytes: Text? = none }

fn Part.named(self) -> Text { "{@number}:{@version}" }

data Upload { name: Text, expires: Moment, announcements: Int = 0 }
data Object { id: Text, chosen: Text, contents: Text }
pub data Refused { reply: Text }

pub type Project {
  pub readonly name: Text,
  pub limit: Int = 0,
  uploads: Map<Text, Upload> = Map(),
  objects: Map<Text, Object> = Map(),
  parts: List<Part> = [],
  damaged: Set<Text> = Set(),  // the contents whose files are missing, or of another size
}

pub fn Project.new(name: Str) -> Project { Project { name } }
pub fn Project.department(self) -> Str { @name.cut('/').0 }
pub fn Project.short_name(self) -> Str { @name.trim_prefix("{@department()}/") }

pub fn Project.stored_contents(self) -> List<Text> {
  @parts.filter_map(part => part.bytes).filter(contents => not @damaged.has(contents))
}

// If this is a version in an open upload, and has a file to damage, returns what that holds.
pub fn Project.damage(edit self, id: Str, named: Str) -> Text? {
  contents = try @parts[@find_part(id, named) catch _ { return none }].bytes
  if contents != "" and @damaged.add(contents) { contents } else { none }
}

pub fn Project.usage(self) -> Usage {
  Usage { limit: @limit, stored: stored_in(@parts), reserved: reserved_in(@parts) }
}

fn stored_in(parts: [Part]) -> Int { parts.sum(part => part.size) - reserved_in(parts) }

fn reserved_in(parts: [Part]) -> Int {
  parts.filter(part => part.bytes is none).sum(part => part.size)
}

pub fn Project.usage_line(self) -> Text { "project {@name} {@usage().words()}" }

// What its manager is told of its open uploads.
pub fn Project.holdings(self, after: Str) -> List<Text> {
  @uploads.keys().filter(id => id > after).map(id => {
    parts = @parts.filter(part => part.id == id)
    "{id} stored={stored_in(parts)} reserved={reserved_in(parts)} {@uploads[id].expires}"
  })
}

pub fn refuse(reason: Str) -> never { fail Refused { reply: "ERR {reason}" } }

pub fn number_in(word: Str) -> Int {
  word.to_int() else panic("the test only sends valid requests")
}

pub fn listing(lines: [Text]) -> Text { (["OK {lines.size}"] + lines).join("\n") }

// The reply to a GET, whose name was followed by these numbers.
pub fn download(contents: Str, numbers: [Int]) -> Text {
  offset = numbers.get(0) else 0
  if offset > contents.size { refuse("bad_range size={contents.size}") }

  rest = contents[offset..]
  given = rest.first_bytes(numbers.get(1) else rest.size)
  "OK {given.size}\n{given}"
}

// Carries out any request but SEND. `new_id` is the id that an OPEN is to get.
pub fn Project.reply(edit self, line: Str, new_id: Str, around: Surroundings) -> Text {
  words = line.words().list()
  match words[..] {
    ["USAGE"] => listing([@usage_line(), "department {@department()} {around.department.words()}"])
    ["UPLOADS", ..] => {
      later = @uploads.keys().filter(id => id > (words.get(1) else ""))
      listing(later.map(id => "{id} {@uploads[id].name} {@uploads[id].expires}"))
    }
    ["LIST", ..] => {
      later = @objects.keys().sorted().filter(name => name > (words.get(1) else ""))
      listing(later.map(name => "{name} {@objects[name].contents.size}"))
    }
    ["PARTS", id] => @list_parts(id)
    ["OPEN", name] => {
      most = around.policy.max_open_uploads
      if @uploads.size >= most { refuse("too_many_uploads limit={most}") }
      @uploads[new_id] = Upload { name, expires: around.expiry() }
      "OK {new_id}"
    }
    ["ANNOUNCE", id, number, size] => @announce(id, number_in(number), number_in(size), around)
    ["DROP", id, named] => {
      _ = @parts.remove(@find_part(id, named))
      "OK"
    }
    ["COMPLETE", id, ..] => @complete(id, words[2..])
    ["ABORT", id] => {
      _ = @upload(id)
      @discard(id)
      "OK"
    }
    ["GET", name, ..] => {
      object = @objects.get(name) else refuse("no_object")
      download(object.contents, words[2..].map(number_in))
    }
    ["DELETE", name] => {
      object = @objects.swap_remove(name) else refuse("no_object")
      @discard(object.id)
      "OK"
    }
    else => panic("the model has no such request")
  }
}

fn Project.upload(self, id: Str) -> Upload { @uploads.get(id) else refuse("no_upload") }

fn Project.find_part(self, id: Str, named: Str) -> Int {
  _ = @upload(id)
  if @parts.find_where(part => part.id == id and part.named() == named) is some(at) { return at }

  numbers = named.split(':').map(number_in)
  later = @parts.first_where(
    it => it.id == id and it.number == numbers[0] and it.version > numbers[1]
  ) else refuse("missing_part {named}")
  refuse("replaced_part {named} by {later.named()}")
}

fn Project.list_parts(self, id: Str) -> Text {
  _ = @upload(id)
  listing(@parts.filter(part => part.id == id).sorted_by(part => part.number).map(part => {
    status = part.bytes.map(bytes => receipt(bytes).replace("OK", "stored")) else "reserved"
    "{part.named()} {part.size} {status}"
  }))
}

fn Project.announce(edit self, id: Str, number: Int, size: Int, around: Surroundings) -> Text {
  upload = @upload(id)
  kept = @parts.filter(part => not (part.id == id and part.number == number and part.bytes is none))
  most = around.policy.max_parts
  if kept.size >= most { refuse("too_many_parts limit={most}") }

  var own = @usage(), department = around.department
  replaced = @parts.sum(part => part.size) - kept.sum(part => part.size)
  own.reserved -= replaced
  department.reserved -= replaced
  if size > own.room() and own.room() <= department.room() {
    refuse("over_limit project {@name} {own.words()} requested={size}")
  }

  if size > department.room() {
    refuse("over_limit department {@department()} {department.words()} requested={size}")
  }

  part = Part { id, number, version: upload.announcements + 1, size }
  @parts = kept + [part]
  @uploads[id] = Upload { ..upload, expires: around.expiry(), announcements: part.version }
  "OK {part.named()}"
}

pub fn Project.begin(edit self, sent: Try, around: Surroundings) {
  edit part = @parts[@find_part(sent.id, sent.named)]
  if part.bytes is not none { refuse("already_stored {sent.named}") }
  if part.size != sent.contents.size { refuse("wrong_size announced={part.size}") }
  part.sender = sent.connection
  @uploads[sent.id].expires = around.expiry()
}

// Refuses a SEND that no longer has its reservation.
pub fn Project.check_try(self, sent: Try) {
  part = @parts[@find_part(sent.id, sent.named)]
  if part.sender != sent.connection { refuse("taken_over {sent.named}") }
}

pub fn Project.finish(edit self, sent: Try, around: Surroundings) -> Text {
  @check_try(sent)
  part = @parts[@find_part(sent.id, sent.named)]
  @parts.retain(other => not (other.id == part.id and other.number == part.number))
  @parts.push(Part { ..part, bytes: sent.contents })
  @uploads[sent.id].expires = around.expiry()
  receipt(sent.contents)
}

fn Project.complete(edit self, id: Str, words: [Str]) -> Text {
  chosen = words.join(" ")
  for _, made in @objects {
    if made.id == id and made.chosen == chosen { return "OK {made.contents.size}" }
  }

  name = @upload(id).name
  var contents = ""
  for at, named in words {
    contents.add(@parts[@find_part(id, named)].bytes else refuse("missing_part {named}"))
    if words[..at].has(named) { refuse("repeated_part {named}") }
  }

  if @objects.has(name) { refuse("name_taken") }
  for named in words {
    if @parts[@find_part(id, named)].bytes is some(bytes) and @damaged.has(bytes) {
      refuse("damaged_part {named}")
    }
  }

  @objects[name] = Object { id, chosen, contents }
  @parts.retain(part => part.id != id or words.has(part.named()))
  @uploads.retain((other, _) => other != id)
  "OK {contents.size}"
}

fn Project.discard(edit self, id: Str) {
  @parts.retain(part => part.id != id)
  @uploads.retain((other, _) => other != id)
}

pub fn Project.expire(edit self, now: Moment) {
  for id in @uploads.keys() {
    if @uploads[id].expires <= now { @discard(id) }
  }
}
