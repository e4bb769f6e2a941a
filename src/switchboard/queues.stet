// Who is waiting, who is ready, and connecting the two.
part of switchboard

// A queue isn't stored. It's the calls that wait for a post, in the order of their callers' ids,
// and a caller has one id throughout. So there's no place in it for a transfer to lose.
fn Switchboard.first_in_queue(self, post: Post) -> CallerId? {
  claim if result is some(first) { @queue_of(first) == post }
  claim every caller: CallerId {
    if @queue_of(caller) == post { result is some(first) and first <= caller }
  }

  @callers_waiting_for(post).min()
}

fn Switchboard.callers_waiting_for(self, post: Post) -> List<CallerId> {
  claim every caller: CallerId {
    if result.has(caller) { @queue_of(caller) == post }
  }

  claim every caller: CallerId {
    if @queue_of(caller) == post { result.has(caller) }
  }

  @calls.keys_where((_, call) => call.waiting_for() == post)
}

pub fn Switchboard.queues(self) -> List<QueueSize> {
  posts = @desks.map(desk => Post.desk(desk)) + [Post.senior]
  held_for = @held.keys().map(caller => @calls.at(caller).needed_post())
  posts.map(post => QueueSize {
    post,
    waiting: @calls.count((_, call) => call.waiting_for() == post),
    signed_in: @agents.count((_, agent) => agent.post == post),
    held: held_for.count(needed => needed == post),
  })
}

fn Switchboard.longest_ready(self, post: Post) -> LineId? {
  claim if result is some(line) { @is_ready(line, post) }
  claim every line: LineId {
    if @is_ready(line, post) { result is not none }
  }

  @ready_at(post).min_by(line => (@agents.at(line).ready_since(), line))
}

fn Switchboard.ready_at(self, post: Post) -> List<LineId> {
  claim every line: LineId {
    if result.has(line) { @is_ready(line, post) }
  }

  claim every line: LineId {
    if @is_ready(line, post) { result.has(line) }
  }

  @agents.keys_where((_, agent) => agent.post == post and agent.status is :ready(_))
}

// Connects the staff that a call is waiting for, or else tells everyone on it who is missing.
fn Switchboard.find_staff(edit self, edit tx: Tx, caller: CallerId) {
  claim finds_staff(old self, self, caller)

  @connect_ready_staff(edit tx, caller)
  if @calls.at(caller).waiting_for() is some(post) { @tell_call(edit tx, caller, :wait(post)) }
}

// Whoever joins is told of a question that the caller has yet to answer.
fn Switchboard.connect_ready_staff(edit self, edit tx: Tx, caller: CallerId) {
  claim finds_staff(old self, self, caller) and only_tells_call(old self, self, caller)

  earlier_staff = @calls.at(caller).staff()
  while @calls.at(caller).waiting_for() is some(post) and @longest_ready(post) is some(line) {
    invariant if (old @calls).has(caller) {
      only_adds_staff(old self, self, caller)
    } else {
      not @calls.has(caller)
    }

    invariant if (old self).is_consistent() { @is_consistent() }
    invariant only_tells_call(old self, self, caller)

    @connect(edit tx, caller, line)
  }

  call = @calls.at(caller)
  if call.resolver is not none {
    for line in call.staff() {
      if not earlier_staff.has(line) { @outboxes.tell(edit tx, line, :confirm) }
    }
  }
}

fn Switchboard.connect(edit self, edit tx: Tx, caller: CallerId, line: LineId) {
  // **Privacy.** It reads only this call's conversation, and only to those who are on the call.
  claim before Conversation.each_remark(replayed, _) {
    identical(some(replayed), (old @conversations).get(caller))
  }

  claim before Outboxes.confide(_, _, _, notice) { notice is not :code(_) }
  claim only_tells_call(old self, self, caller)
  claim changes_one_call(old self, self, caller)
  claim if (old self).could_answer(line, caller) { only_adds_staff(old self, self, caller) }
  claim has_new_status(old self, self, line, :on_call(caller))
    and keeps_other_agents(old self, self, line)
  claim (old @calls).get(caller) is some(was)
    and @calls.get(caller) is some(now)
    and @agents.get(line) is some(joined)
    and was.waiting_for() == joined.post
    and if joined.post is :senior {
      now.senior == line and now.agent == was.agent
    } else {
      now.agent == line and now.senior == was.senior
    }

  agent = copy @agents.at(line)
  @tell_call(edit tx, caller, :joined(agent.speaker()))

  call = @calls.at(caller)
  @outboxes.tell(edit tx, line, :call(call, waited: Clock.monotonic() - call.since))
  @catch_up(edit tx, caller, line)

  // allow(slow-guard): it only goes through the desks that this caller has left.
  @calls.at_to_edit(caller).join(line, agent.post, Clock.monotonic())
  @agents.at_to_edit(line).status = :on_call(caller)
}

// Sends the line all that has been said on the call, and then who is on it.
fn Switchboard.catch_up(edit self, edit tx: Tx, caller: CallerId, line: LineId) {
  claim @outboxes.differs_only_at(old @outboxes, line)

  @conversations.at(caller)
    .each_remark(remark => { @outboxes.confide(edit tx, line, :history(remark)) })

  for other in @calls.at(caller).staff() {
    @outboxes.tell(edit tx, line, :joined(@agents.at(other).speaker()))
  }
}
