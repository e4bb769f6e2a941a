// Frees a slot for each new connection, since nobody can tell whose it is until it has been let in.
// A connection that isn't staying is only kept until a newcomer needs its slot.
part of room

// How long a newcomer may be kept waiting, so that an earlier one can send its greeting.
const time_to_greet = 1s

pub shared port Lobby = Crowd {
  is_full,
  enter,
  let_stay,
  let_staff_stay,
  mark_leaving,
  pick_to_cut,
}

// Each open connection is arriving, staying or leaving. The queues have the earliest first.
pub type Crowd {
  size: Int,
  arriving: KeyQueue<ConnKey> = KeyQueue(),  // They have yet to send a greeting.
  staying: Set<ConnKey> = Set(),             // They have a seat, or are a latest sign-in.
  leaving: KeyQueue<ConnKey> = KeyQueue(),   // They've been refused or replaced, or have finished.
  arrived_at: Map<ConnKey, MonotonicTime> = Map(),
  latest_of_staff: Map<Name, ConnKey> = Map(),
  hurries_until: MonotonicTime? = none,
  entries_since_sweep: Int = 0,
}

pub fn Crowd.new(slots: Int) -> Crowd { Crowd { size: slots - slots_for_closing } }

pub fn Crowd.is_full(self) -> Bool { @arriving.size() + @staying.size + @leaving.size() >= @size }

pub fn Crowd.enter(edit self, key: ConnKey, now: MonotonicTime) {
  @arriving.push_back(key)
  @arrived_at[key] = now
  @entries_since_sweep += 1
}

fn Crowd.forget(edit self, key: ConnKey) {
  @arriving.remove(key)
  _ = @arrived_at.swap_remove(key)
  @staying.swap_remove(key)
  @leaving.remove(key)
}

pub fn Crowd.let_stay(edit self, key: ConnKey) {
  @forget(key)
  @staying.add(key)
}

pub fn Crowd.let_staff_stay(edit self, key: ConnKey, name: Name) {
  if @latest_of_staff.put(name, key) is some(earlier) { @mark_leaving(earlier) }
  @let_stay(key)
}

// It's safe to repeat, even once the connection has closed.
pub fn Crowd.mark_leaving(edit self, key: ConnKey) {
  if not @arriving.has(key) and not @staying.has(key) { return }
  @forget(key)
  @leaving.push_back(key)
}

// Forgets the leavers that have closed, which the listener doesn't report. A long queue is swept
// less often, so that a flood can't make each newcomer slow.
fn Crowd.sweep(edit self) {
  if @leaving.size() > 100 * @entries_since_sweep { return }
  @entries_since_sweep = 0
  for key in @leaving.keys() {
    if not (key.id() is some(socket) and Net.is_open(socket)) { @forget(key) }
  }
}

// Returns the connection that has to make way, or none if there's room or the newcomer should wait.
pub fn Crowd.pick_to_cut(edit self, now: MonotonicTime) -> ConnKey? {
  @sweep()
  if not @is_full() { return none }
  if @leaving.size() > spared_leavers { return @leaving.pop_front() }

  // Once one has failed to greet in time, waiting for the rest would let a flood hold up the staff.
  key = try @arriving.first()
  is_hurried = @hurries_until is some(end) and now < end
  if not is_hurried and now - @arrived_at[key] < time_to_greet { return none }
  @hurries_until = now + time_to_greet
  @forget(key)
  key
}

// Accepts the next connection, and returns it once the listener has a slot for it.
pub fn accept(listening: net.Conn) -> Net.accept {
  accepted = Net.accept(listening)
  if accepted is :ok(newcomer) {
    make_room()
    Lobby.enter(newcomer.id().key(), Clock.monotonic())
  }

  accepted
}

fn make_room() {
  var pause = 0s  // Even this lets the earlier arrivals read any greeting that they've been sent.
  while Lobby.is_full() and tasks.sleep(pause) is :woke {
    if Lobby.pick_to_cut(Clock.monotonic())?.id() is some(socket) {
      _ = Net.write_some(socket, Notice.bye(:busy).encode())  // unless it's stuck, or has had a BYE
      Net.close(socket)
    }

    pause = 10ms
  }
}

// However a connection's work ends, this is dropped, and it's leaving.
pub unique type Visit { key: ConnKey } cleanup Lobby.mark_leaving(key)

pub fn Visit.new(socket: net.ConnId) -> Visit { Visit { key: socket.key() } }
