// The timer that ends each held call whose caller hasn't come back in time.
import shared_state
import tasks
import server/listener
import ./call { EndedCall }
import ./helpline { Helpline }
import ./records
import ./room { Seats }
import ./switchboard { Live, Switchboard }

// Each call is counted by a task of its own, so that a slow disk doesn't make the next one late.
pub fn end_held_calls(helpline: Helpline) {
  limit = Duration.from_seconds(helpline.seconds_to_return)
  tasks.workers(
    max_tasks: tasks.unlimited,
    () => next_expired_call(limit),
    ended => {
      _seat = Seats.reclaim()  // so that these tasks can't pile up without limit
      as_cleanup(() => records.save(ended, helpline.calls_to_reroute))
    },
  )
}

fn next_expired_call(limit: Duration) -> tasks.Next<EndedCall> {
  // This has no connection, so it does none of the things that handle_connection's claims limit.
  claim Switchboard.queues never called and Switchboard.collect never called
  claim Switchboard.sign_in never called and Switchboard.resume never called
  claim Switchboard.run_for_agent never called and Switchboard.run_for_caller never called
  claim Switchboard.move_queue never called

  // Nobody can come back to a relay that's shutting down, so they haven't hung up.
  while not listener.is_stopping() {
    now = Clock.monotonic()
    expired = shared_state.change(Live, (board, tx) => board.expire_call(edit tx, limit, now))
    if expired is some(ended) { return :ok(ended) }
    time_left = shared_state.read(Live, board => board.time_to_expiry(limit, now))
    if tasks.sleep(time_left) is not :woke { break }
  }

  :done
}
