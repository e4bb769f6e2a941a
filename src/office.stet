// Runs the managers' commands, in a task that's outside any connection's limit on memory. One MOVE
// can send every ready agent a whole conversation.
import shared_state
import server/listener
import server/mailbox { Mailbox }
import ./helpline { Helpline }
import ./protocol { ManagerCommand, Notice }
import ./records { database }
import ./report
import ./switchboard { Live, Switchboard }

// The replies are frozen, so that the limit doesn't count them either.
pub shared port Office = Mailbox<ManagerCommand, Frozen<Text>>

// This only fails if the command panicked or the relay is stopping, when it may or may not have
// run.
pub fn ask(command: ManagerCommand) -> Frozen<Text> {
  mailbox.call(Office, command) catch _ { fail listener.EndReason.aborted }
}

pub fn serve(helpline: Helpline) {
  // This has no connection, so it does nothing that a caller or an agent could.
  claim Switchboard.sign_in never called and Switchboard.resume never called
  claim Switchboard.run_for_agent never called and Switchboard.run_for_caller never called
  claim Switchboard.collect never called

  mailbox.serve_each(Office, command => {
    reply: Notice = match command {
      :report => :report(report.rows(database.state(), helpline))
      :queues => :queues(shared_state.read(Live, board => board.queues()))
      :move(from, to) => move_queue(from, to)
    }

    // This reply doesn't go through `send`, so it has to meet that rule here.
    prove not reply.quotes_a_call()
    Frozen.of(reply.encode())
  })
}

fn move_queue(from: Str, to: Str) -> Notice {
  calls = shared_state.change(
    Live,
    (board, tx) => board.move_queue(edit tx, from, to),
  ) catch refusal {
    return :refused(refusal)
  }

  :queue_moved(calls)
}
