// Takes every command to the store, by the way that its commands.Kind calls for.
//
// When memory is short, the runtime stops a connection that needs much of it, and freeing a large
// upload does. It doesn't stop main's own tasks, so those changes are handed over to them. The
// price is that a panic in one of them ends the server, and not just a connection.
import error
import tasks
import server/mailbox
import ./commands { Command, ManagerCommand }
import ./limits { Limits }
import ./managing
import ./names { Name, ProjectId }
import ./refusal { Refusal }
import ./requests
import ./state

pub type HandedOver = Command where it.kind().is_handed_over
pub type HandedOverByManager = ManagerCommand where it.kind().is_handed_over

// A command that's handed over, with the caller that it's carried out as.
pub type Order = project(ProjectId, HandedOver) | manager(Name, HandedOverByManager)

pub type Outcome = done(reply: Text) | refused(Refusal) | failed(error.Error)

pub shared port Orders = mailbox.Mailbox<Order, Outcome>

// Returns the reply, once the change is on the disk.
pub fn submit(project: ProjectId, command: Command) -> Text {
  if command.kind().is_handed_over { return hand_over(:project(project, command)) }
  run(project, command)
}

// This is kept apart from `submit`, so that a manager's connection can't reach a project's code.
pub fn submit_for_manager(listed: Limits, department: Name, command: ManagerCommand) -> Text {
  if command.kind().is_handed_over { return hand_over(:manager(department, command)) }
  run_for_manager(listed, department, command)
}

fn run(project: ProjectId, command: Command) -> Text {
  state.change_for(project, (draft, tx, own) => requests.run(edit draft, edit tx, own, command))
}

fn run_for_manager(listed: Limits, department: Name, command: ManagerCommand) -> Text {
  state.change_for_manager(
    department,
    (draft, tx, own) => managing.run(edit draft, edit tx, listed, own, command),
  )
}

// Waits for `serve` to carry out the order, and then returns or fails just as that did.
fn hand_over(take order: Order) -> Text {
  match mailbox.call(Orders, order) {
    :done(reply) => reply
    :refused(reason) => fail reason
    :failed(failure) => fail failure
  }
}

// Carries out the orders until the server stops.
pub fn serve(listed: Limits) {
  tasks.each_index(
    state.changes_at_once,
    _ => mailbox.serve(Orders, order => carry_out(listed, order)),
  )
}

fn carry_out(listed: Limits, order: Order) -> Outcome {
  // The change is made as whoever ordered it.
  claim before state.change_for(project, _) { order is :project(asker, _) and asker == project }
  claim before state.change_for_manager(own, _) { order is :manager(asker, _) and asker == own }

  reply = match order {
    :project(project, command) => run(project, command)
    :manager(department, command) => run_for_manager(listed, department, command)
  } catch e {
    return match e {
      Refusal(reason) => :refused(reason)
      error.Error(failure) => :failed(failure)
    }
  }

  :done(reply)
}
