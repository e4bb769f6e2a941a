# Notes

## Open questions
- Should transfers have a limit, now that a connection's memory has one again? For now they don't. A call's `left=` would outgrow 16 MB after some hundreds of thousands, and whoever then acted on the call would be cut off.

## Rules that must always hold
1. I'm never sent back alone to a desk that I've already left. A senior is with me.
2. A transfer never costs me my place. In every queue, I'm ahead of all who called after me.
3. I never have to repeat myself. Whoever joins my call gets all that was said, and nobody else does.
4. The desk that gets a question first changes only after enough resolved calls support it.
5. If I hang up, my call never counts as resolved.
6. Only agents and seniors can take my call, and only managers see the reports.
7. However many people are calling, all of the staff can sign in, and my right code gets me back.
8. My `YES` only resolves my call if the staff have said nothing since I was last asked whether it's resolved.
9. An agent who leaves me unanswered for the time limit is taken off my call, and I lose neither my place nor anything that was said.
10. As an agent or a senior, I'm never taken off a call for silence while I owe no answer.
11. If I come back with my code in time, I have my place, my waiting time and all that was said, and I'm still never alone at a desk that I've left.
12. Nobody can come back as me without my code, and only one connection at a time speaks for me.
13. However often I'm cut off, my call is counted once at most, and never as resolved without my `YES`.
14. Only a manager can move a queue.
15. A move never ends my call, or takes me from someone I'm talking to.
16. A desk that only covers for another teaches the relay no route.
17. A senior who never answers is taken off my call, and I keep my place and am never alone at a desk that I've left.

## Other rules
- A caller's place and waiting time date from their last menu answer.
- A call goes to the agent who has been ready longest, and a second `READY` doesn't restart that. After each call, an agent is away until they send `READY`.
- A transfer to the call's own desk is refused. A desk counts as left even if a senior transfers the call before anyone there answered.
- A senior who joins a call stays through any later transfers and moves, and can do all that its agent can.
- If an agent is cut off, the caller keeps their place for the same desk. If a senior is cut off at a desk that the caller had left, its agent is let go, and the caller waits for another senior.
- A desk's agent owes an answer from when they join a call, and from the caller's accepted `SAY` or `NO` if they didn't owe one already. That ends only with an accepted `SAY` or `RESOLVE` from them or the call's senior, or with their part in the call.
- An agent who has owed an answer for the time limit gets `END no_answer` within two seconds, and is away. The call goes on as if they had been cut off, and the report counts nothing. Their next `READY` may get them the same caller.
- A senior owes an answer from when they join a call until their own accepted `SAY`, `RESOLVE` or `TRANSFER`, and never again on that call unless they rejoin it. At the time limit they're taken off, just as an agent is.
- Signing in again ends an agent's earlier connection, as if they had been cut off.
- `CONFIRM` stands until a transfer, a move, a `NO`, or an accepted `SAY` from the call's staff. Only that `SAY` brings `WITHDRAWN`, just before its `SAID` or `OK`.
- Whoever joins while `CONFIRM` stands is sent it, after their `JOINED` lines and before any `WAIT`. If a senior and an agent join at once, both hear of each other first.
- A call's code is 20 random digits, which no other current call has. It lasts the whole call, is sent once, to its caller alone, and is never logged or saved.
- A call is held if its caller's connection ends after the menu, even if it's the relay that cuts them off. Its agent and senior are let go, no desk counts as left, and a standing `CONFIRM` keeps its credit. Nobody is connected to it.
- A caller who comes back gets `RESUMED`, the `HISTORY`, `JOINED` for each of the staff (senior first), `CONFIRM` if it stands, and any `WAIT`. A held call queues for its own desk, whatever has been learned since, and needs a senior just if they've left that desk.
- Coming back to a call that still has a connection ends that one with `BYE replaced`. The staff are sent nothing, and the agent's clock is untouched.
- `RESUME` with nothing after it gets `BYE bad_greeting`.
- A held call ends within two seconds of `seconds_to_return` after its latest loss, and never before. Only then is it counted, as a hang-up.
- `MOVE` acts once, on just the calls that its first desk's `QUEUE` line counts. So a call that needs a senior first stays at that desk, whether it's waiting or held.
- A moved caller keeps their place, their waiting time and all that was said. One who is moved to a desk that they've left needs a senior first, even if its agents are ready. Rule 1 needs that.
- A held call that's moved stays held, and its time to return runs on. It loses any standing `CONFIRM`, and its caller learns of the move only from `RESUMED`.
- A move isn't counted as a transfer, and doesn't undo a circle. It doesn't add to `left=` a desk where the caller has only waited.
- Any two words after `MOVE` are read as desks, so one like `Housing` gets `ERR no_such_desk`.
- A joint call is credited to its desk. One that a senior resolves with no desk's agent on it is evidence for no desk. The latest `RESOLVE` settles that, whoever joins or is cut off before the caller answers.
- A call that has been moved, and not transferred since, is evidence for no desk, even if it was moved back to its first one. It doesn't join its topic's latest 100, but the report's counts and `best` include it. Evidence that's already saved stays.
- A learned desk stays until another's evidence is strong, even if the menu is edited. If it's no longer in the helpline's file, calls go to the menu's desk. Renaming a choice starts its topics afresh.
- The report ranks topics by `misled / (resolved + 10)`, over all of their calls.
- A hang-up in the menu isn't counted, and nor is a call that a shutdown ends, whether or not it's held.
- If the disk fails, calls go on. Those that end meanwhile may not be counted, which is logged.
- The helpline's file and the tokens are read at startup. Someone in the file who has no token can't sign in.
- A line can have 4,096 bytes, and a longer one is refused when it ends. An unfinished line holds up nothing that's sent to its client. Any number of spaces can follow a command's first word, and only `SAY` keeps those after the first.
- Words can't hold control characters, such as tabs, or any direction mark but U+200E, U+200F and U+061C. Those three are passed on unchanged, but words need something besides them and spaces. The same goes for the menu's questions and labels.
- On one call, the caller and the staff can each say 128 KiB, counting 96 bytes extra for each line. More is refused, and nothing is forgotten.
- The relay holds 10,000 callers, counting those in the menu and held calls, or three quarters of the connections that fit on the machine if that's fewer. It holds fewer still if that wouldn't leave a connection for everyone in the file who has a token, and 12 to spare. If that leaves no caller, it exits with code 2. A further `CALL` gets `BYE busy`, but a right code is never refused for that.
- When the connections run out, a newcomer takes the room of one that has been refused or replaced, or has finished, and which may then miss its last line. A manager's earlier connection counts as replaced for this, and otherwise goes on working. If there are four such or fewer, the one that has gone longest without a greeting gets `BYE busy` instead. That has a second to greet, unless another was cut like this in the last second.
- A connection that needs more than 16 MB of memory is cut off. A manager's commands and their replies don't count toward that.
- Five minutes of silence close a connection that is before its greeting, in the menu, partway through a line, or a manager's.
- A client that stops reading is cut off once the network's buffers have been full for a minute or two. They can hold a whole conversation. A line that's unfinished when a connection ends does nothing.

### Settled by the owner
- A call is typed, as lines of text over TCP.
- A call is resolved when the staff ask and the caller says yes. A satisfied caller who leaves without answering counts as a hang-up.
- Someone who sends `CALL` again, and not `RESUME`, is a new caller: at the back of the queue, and perhaps alone at a desk that they'd left.
- Of a topic's latest 100 calls that a desk resolved, one desk needs at least 20, and at least two thirds. The helpline's file can change the 20.
- A joint call has the caller, a senior, and an agent of the desk that they go back to. The agent who made the transfer is let go.
- If no senior is free, or a desk has nobody signed in, the caller waits with no time limit. While they wait for a senior, the desk serves other callers.
- A menu choice is misleading if its calls are resolved, but not by the desk that the menu names. That includes those that a senior resolves alone.
- One client may take all the callers' places, since behind a tunnel every caller has the same address.
- A call can be transferred without limit, though tens of thousands of transfers on one call slow the relay down.
- Whoever sends `YES`, `HANGUP` or `DROP` gets no more answers until the count is saved or has failed. If the disk hangs, other calls go on, but callers who have left still count toward the relay's limit.
- The relay starts even if no senior has a token.
- An agent still owes an answer once the staff have said all that they may. Their `SAY` is refused, so each agent in turn is taken off unless they send `RESOLVE`, `TRANSFER` or `DROP`.
- A replaced connection has a place of its own until its `BYE replaced` can be sent. If it isn't reading and the callers' places are all taken, it's cut off within a second, without that line. The staff's `WELCOME` outranks a flooder's last line too, but an ordinary client still gets its `BYE`.
- Any wrong code gets `BYE no_such_call`, even one that isn't UTF-8 or is too long for a line.
- `MOVE` adds a desk to `left=` once an agent of that desk has joined the call, even one who was then cut off or never spoke.
- A call that `MOVE` sends back to a desk in `left=` is one of the report's `circles`. So a topic can have more circles than transfers.
