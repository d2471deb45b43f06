// Carries out queries and commands, and words their replies. Nothing here waits.
import codec
import server/saved_state { Tx }
import ./commands { Command }
import ./listings { department_line, line_size, project_line }
import ./names { PartVersion, ProjectId, UploadId }
import ./protocol { Query }
import ./state { Part, State }

pub fn answer(saved: State, project: ProjectId, query: Query) -> Text {
  // A listing is of the caller's own project.
  claim before State.list_uploads(_, owner, _) { owner == project }
  claim before State.list_parts(_, owner, _) { owner == project }
  claim before State.list_objects(_, owner, _) { owner == project }

  lines: List<Text> = match query {
    :usage => [project_line(saved, project), department_line(saved, project.department)]
    :uploads(after) => saved.list_uploads(project, after)
      .map(((id, upload)) => "{id} {upload.name} {upload.expires}")
    :parts(id) => saved.list_parts(project, id).map(((named, part)) => "{named} {describe(part)}")
    :objects(after) =>
      saved.list_objects(project, after).map(object => "{object.name} {object.size}")
  }

  listings.reply(lines)
}

// Returns about how long the answer to this query is, without building it.
pub fn answer_size(saved: State, project: ProjectId, query: Query) -> Int {
  match query {
    :usage => 2 * line_size()
    :uploads(after) => saved.measure_uploads(project, after).sum(size => line_size(size))
    :parts(id) => line_size() * saved.count_versions(project, id)
    :objects(after) => saved.measure_objects(project, after).sum(size => line_size(size))
  }
}

fn describe(part: Part) -> Text {
  match part.status {
    :announced | :arriving(_) => "{part.size} reserved"
    :stored(_, sha256) => "{part.size} stored {codec.hex(sha256)}"
  }
}

pub fn run(edit draft: State, edit tx: Tx, project: ProjectId, command: Command) -> Text {
  claim if succeeds and (old draft).is_consistent() { draft.differs_only_for(project, old draft) }

  // Another project's upload or object gets the same refusal as one that doesn't exist.
  claim if (old draft).is_consistent()
      and upload_in(command) is some(id)
      and (old draft).owner_of(id) != project {
    fails :no_upload
  }

  claim if command is :delete(name) and (old draft).lacks_object(project, name) { fails :no_object }

  // Only a project's own uploads can keep it from opening another.
  claim if command is :open(_) and fails refusal {
    refusal == :too_many_uploads((old draft).policy.max_open_uploads)
      and (old draft).upload_count(project) >= (old draft).policy.max_open_uploads
  }

  claim if (old draft).is_consistent()
      and command is :announce(id, number, size)
      and fails refusal {
    (old draft).justifies_refusal(refusal, project, id, number, size)
  }

  // A COMPLETE is accepted just if it's valid or a repeat, and even a repeat names only stored
  // parts.
  claim if (old draft).is_consistent() and command is :complete(id, chosen) {
    succeeds
        == ((old draft).can_complete(project, id, chosen)
          or (old draft).has_object(project, id, chosen))
      and (if any named in chosen { not (old draft).has_stored(id, named) } { fails })
      and (if fails or (old draft).has_object(project, id, chosen) { identical(draft, old draft) })
  }

  claim if (old draft).is_consistent() and command is :complete(id, chosen) and succeeds {
    draft.has_object(project, id, chosen) and result == "OK {(old draft).total_size(id, chosen)}"
  }

  // No command loses anything but what it was asked to free.
  claim if (old draft).is_consistent() and succeeds {
    every id: UploadId {
      if (old draft).object_name(id) is some(name) and command != :delete(name) {
        draft.object_name(id) == some(name)
      }
    }
  }

  claim if (old draft).is_consistent() and succeeds {
    every id: UploadId {
      every named: PartVersion {
        if (old draft).has_stored(id, named) and not draft.has_stored(id, named) {
          frees(command, old draft, id, named)
        }
      }
    }
  }

  // These only free space, so they have to work when the disk is full.
  claim if succeeds and command is :drop(_, _) | :abort(_) | :delete(_) {
    Tx.allow_when_full called
  }

  if command.kind().is_allowed_when_full { tx.allow_when_full() }

  match command {
    :open(name) => {
      id = draft.new_upload_id(project, tx.now)
      draft.open(project, id, name, tx.now)
      "OK {id}"
    }
    :announce(id, number, size) => "OK {draft.announce(project, id, number, size, tx.now)}"
    :drop(id, named) => {
      draft.drop_part(project, id, named)
      "OK"
    }
    :complete(id, chosen) => {
      size = draft.completed_size(project, id, chosen) else draft.complete(project, id, chosen)
      "OK {size}"
    }
    :delete(name) => {
      draft.delete(project, name)
      "OK"
    }
    :abort(id) => {
      draft.abort(project, id)
      "OK"
    }
  }
}

spec fn upload_in(command: Command) -> UploadId? {
  match command {
    :announce(id, _, _) | :drop(id, _) | :complete(id, _) | :abort(id) => id
    :open(_) | :delete(_) => none
  }
}

// Whether the command gives up this stored version.
spec fn frees(command: Command, saved: State, id: UploadId, named: PartVersion) -> Bool {
  match command {
    :drop(upload, dropped) => upload == id and dropped == named
    :complete(upload, chosen) => upload == id and not chosen.has(named)
    :abort(upload) => upload == id
    :delete(name) => saved.object_name(id) == some(name)
    :open(_) | :announce(_, _, _) => false
  }
}
