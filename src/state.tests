// These break the rules in State.rules on purpose, which no request does.
import sim
import tasks

const project = ProjectId { department: "lab", name: "a" }
const id = "0123456789abcdef0123456789abcdef"
const named = PartVersion { number: 1, version: 1 }

// Returns a State with one object, whose one part has 5 bytes.
fn with_an_object() -> State {
  var saved = State.new()
  now = Moment.epoch()
  saved.apply_limits_file(
    json.decode<Limits>(`{"departments":{"lab":{"limit":9,"projects":{"a":9}}}}`)
  )
  saved.open(project, id, "report", now)
  _ = saved.announce(project, id, 1, 5, now)

  transfer = Transfer { upload: id, named, file: FileId("file") }
  saved.begin_transfer(project, transfer, 5, now)
  saved.finish_transfer(project, transfer, [0; 32], now)
  _ = saved.complete(project, id, [named])
  saved
}

fn is_allowed(make_edit: fn(edit State) fails Refusal) -> Bool {
  before = with_an_object()
  var after = copy before, tx = saved_state.fake_tx("", Moment.epoch())
  make_edit(edit after)
  saved_state.run_rules(before, after, edit tx)
  tx.broken_rule is none
}

test "a charge can't change without a matching part" {
  expect not is_allowed(draft => draft.reserve(project, 1))
  expect not is_allowed(draft => draft.projects.put(project, Quota(9)))
  expect not is_allowed(draft => draft.departments.put("lab", Quota(9)))
}

test "an object's part can only be removed along with the object" {
  expect is_allowed(draft => draft.delete(project, "report"))
  expect not is_allowed(draft => draft.remove_part(key_of(id, named)))
}

test "an object's record can't be edited" {
  expect not is_allowed(draft => {
    _ = draft.objects.update(id, object => object.parts.push(named))
  })
}

test "a stored version can't be given another file, even in an open upload" {
  var before = with_an_object(), tx = saved_state.fake_tx("", Moment.epoch())
  before.objects.remove(id)

  var after = copy before
  _ = after.parts.update(key_of(id, named), part => part.status = :stored(FileId("other"), [0; 32]))
  saved_state.run_rules(before, after, edit tx)
  expect tx.broken_rule?.text() == "a stored version doesn't change until it's freed"
}

test "a transfer can't be given a file that another version has" {
  var saved = with_an_object()
  (other, now) = ("f".repeat(32), Moment.epoch())
  saved.open(project, other, "draft", now)
  _ = saved.announce(project, other, 1, 1, now)

  transfer = Transfer { upload: other, named, file: FileId("file") }
  sim.allow_panics(1)
  expect tasks.isolated(() => {
    var draft = copy saved
    draft.begin_transfer(project, transfer, 1, now)
  }) fails tasks.StopReport { .. }
}

test "a department that uses space can't be left out of the limits" {
  var saved = with_an_object()
  expect saved.apply_limits_file(Limits { departments: Map() }) fails LimitTooLow {
    owner: "lab",
    charged: 5,
  }
}

test "matches_limits_file notices a department that's added or left out" {
  lab = json.decode<Limits>(`{"departments":{"lab":{"limit":9,"projects":{}}}}`)
  var saved = State.new()
  for wanted in [lab, Limits { departments: Map() }] {
    expect not saved.matches_limits_file(wanted)
    saved.apply_limits_file(wanted)
    expect saved.matches_limits_file(wanted)
  }
}
