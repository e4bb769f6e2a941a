# Notes

## Rules that must always hold
1. **Never alone.** At a desk that I've already left, I only have an agent while a senior is with me. That holds after a transfer or a move, when I come back, and when my senior is taken off.
2. **My place.** In every queue, I'm ahead of all who called after me. I keep my place and my waiting time through a transfer, a move, the loss of my agent or senior, and being cut off.
3. **My words.** I never have to repeat myself. Whoever joins my call gets all that was said, and so do I when I come back. Nobody else does.
4. **Routes.** The desk that gets a question first changes only after enough resolved calls support it. A desk that only covers for another teaches the relay no route.
5. **Hang-ups.** However I hang up, and however often I'm cut off, my call is counted once at most, and never as resolved without my `YES`.
6. **My yes.** My `YES` only resolves my call if the staff have said nothing since I was last asked whether it's resolved.
7. **Silence.** An agent or a senior who owes me an answer for the time limit is taken off my call. Nobody is taken off for silence while they owe none.
8. **My code.** My code gets me back to my call if I send it in time. Nobody can come back as me without it, and only one connection at a time speaks for me.
9. **Roles.** Only agents and seniors can take my call, and only managers can see the reports or move a queue.
10. **Room.** However many people are calling, all of the staff can sign in, and a right code is let in.
11. **Moves.** A move never ends my call, or takes me from someone I'm talking to.

## Other rules

### Queues and transfers
- A caller's place and waiting time date from their last menu answer. One who sends `CALL` again, and not `RESUME`, is a new caller: at the back of the queue, and perhaps alone at a desk that they'd left.
- A call goes to the agent who has been ready longest, and a second `READY` doesn't restart that. After each call, an agent is away until they send `READY`.
- If no senior is free, or a desk has nobody signed in, the caller waits with no time limit. While they wait for a senior, the desk serves other callers.
- A transfer lets the desk's agent go, and one to the call's own desk is refused. A desk counts as left even if a senior transfers the call before anyone there answered.
- A senior who joins a call stays through any later transfers and moves, and can do all that its agent can.

### Losing an agent or a senior
- If an agent is cut off, the caller waits for the same desk. If a senior is cut off at a desk that the caller had left, its agent is let go, and the caller waits for another senior.
- Signing in again ends an agent's or a senior's earlier connection, as if they had been cut off.
- An agent owes an answer from when they join a call, and from the caller's accepted `SAY` or `NO` if they didn't owe one already. That ends only with an accepted `SAY` or `RESOLVE` from them or the call's senior, or with their part in the call. So once the staff have said all that they may, each agent in turn is taken off unless they send `RESOLVE`, `TRANSFER` or `DROP`.
- A senior owes an answer from when they join a call until their own accepted `SAY`, `RESOLVE` or `TRANSFER`, and never again on that call unless they rejoin it.
- When someone is taken off for silence, the call goes on as if they had been cut off, and the report counts nothing. Their next `READY` may get them the same caller.

### Resolving and counting
- `CONFIRM` stands until a transfer, a move, a `NO`, or an accepted `SAY` from the call's staff. Only that `SAY` brings `WITHDRAWN`, just before its `SAID` or `OK`.
- Whoever joins while `CONFIRM` stands is sent it, after their `JOINED` lines and before any `WAIT`. If a senior and an agent join at once, both hear of each other first.
- A joint call is credited to its desk. One that a senior resolves with no desk's agent on it is credited to the seniors, counts as `misled`, and is evidence for no desk. The latest `RESOLVE` settles that, whoever joins or is cut off before the caller answers.
- A satisfied caller who leaves without answering counts as a hang-up. A hang-up in the menu isn't counted, and nor is a call that a shutdown ends, whether or not it's held.
- A topic's latest 100 are calls that a desk resolved. They leave out one that was moved and not transferred since, even if it was moved back to its first desk, though the report's counts and `best` include it.
- A learned desk stays until another's evidence is strong. If it's no longer in the helpline's file, calls go to the menu's desk.
- The report ranks topics by `misled / (resolved + 10)`, over all of their calls.
- Whoever sends `YES`, `HANGUP` or `DROP` gets no more answers until the count is saved or has failed. If the disk hangs, other calls go on, but callers who have left still count toward the relay's limit. If it fails, the calls that end meanwhile may not be counted, which is logged.

### Coming back
- A call's code is sent once, to its caller alone, and no other current call has it.
- A call is held even if it's the relay that cuts its caller off. Nobody is connected to it. Its agent and senior are let go, no desk counts as left, and a standing `CONFIRM` keeps its credit.
- Each loss starts the time to return from zero, and the call is only counted when that runs out.
- A held call queues for its own desk, whatever has been learned since, and needs a senior just if the caller has left that desk.
- A caller who comes back gets the senior's `JOINED` before the agent's. If they replace a connection, the staff are sent nothing, and their clocks are untouched.
- `RESUME` with nothing after it gets `BYE bad_greeting`. Any wrong code gets `BYE no_such_call`, even one that isn't UTF-8 or is too long for a line.

### Moves
- `MOVE` adds a desk to `left=` once an agent of that desk has joined the call, even one who was then cut off or never spoke.
- A move doesn't undo a circle. One back to a desk in `left=` makes one, so a topic can have more circles than transfers.
- A held call that's moved stays held, and its time to return runs on. Its caller learns of the move only from `RESUMED`.
- Any two words after `MOVE` are read as desks, so one like `Housing` gets `ERR no_such_desk`.

### Connections
- The helpline's file and the tokens are read at startup. Someone in the file who has no token can't sign in, and the relay starts even if no senior has one.
- Words need something besides spaces and direction marks. The menu's questions and labels follow the same rules as words.
- A line that's too long is refused when it ends. An unfinished line holds up nothing that's sent to its client, and does nothing if the connection ends.
- Five minutes of silence close a connection that is before its greeting, in the menu, partway through a line, or a manager's.
- A client that stops reading is cut off once the network's buffers have been full for a minute or two. They can hold a whole conversation.
- A caller's replaced connection counts as another caller until its `BYE replaced` can be sent. If it isn't reading and the relay is at its limit on callers, it's cut off within a second, without that line.
- A connection that makes way for a newcomer may miss its last line, but the latest four to be refused, replaced or finished are spared, so that an ordinary client gets its `BYE`. If there are no others, the one that has gone longest without a greeting gets `BYE busy` instead. That has a second to greet, unless another was cut like this in the last second.
