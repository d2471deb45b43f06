// Makes the changes that free space, on behalf of the connections that ask for them.
//
// When memory is short, the runtime stops a connection that needs much of it, and freeing a large
// upload does. It doesn't stop main's own tasks, so these changes are made in those. The price is
// that a panic in one of them ends the server, and not just a connection.
import error
import tasks
import server/mailbox
import ./limits { Limits }
import ./managing
import ./names { Name, ProjectId }
import ./protocol { Command, ManagerCommand }
import ./refusal { Refusal }
import ./requests
import ./state

const orders_at_once = 64

pub type Order = project(ProjectId, Command) | manager(department: Name, command: ManagerCommand)
pub type Outcome = done(reply: Text) | refused(Refusal) | failed(error.Error)

pub shared port Orders = mailbox.Mailbox<Order, Outcome>

// Waits for its turn, and returns the reply.
pub fn ask(take order: Order) -> Text {
  match mailbox.call(Orders, order) {
    :done(reply) => reply
    :refused(reason) => fail reason
    :failed(failure) => fail failure
  }
}

// Carries out the orders until the server stops. Those that are made together share a sync.
pub fn serve(listed: Limits) {
  tasks.each_index(orders_at_once, _ => mailbox.serve(Orders, order => carry_out(listed, order)))
}

fn carry_out(listed: Limits, order: Order) -> Outcome {
  // The change is made as whoever ordered it.
  claim before state.change_for(project, _) { order is :project(asker, _) and asker == project }
  claim before state.change_for_manager(own, _) { order is :manager(asker, _) and asker == own }

  reply = match order {
    :project(project, command) =>
      state.change_for(project, (draft, tx, own) => requests.run(edit draft, edit tx, own, command))
    :manager(department, command) => state.change_for_manager(
      department,
      (draft, tx, own) => managing.run(edit draft, edit tx, listed, own, command),
    )
  } catch e {
    return match e {
      Refusal(reason) => :refused(reason)
      error.Error(failure) => :failed(failure)
    }
  }

  :done(reply)
}
