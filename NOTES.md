# Notes

## Open questions
SPEC.md leaves these open. Each has the answer that the program gives today.

- **Is a call spoken or typed?** Typed, as lines of text over TCP.
- **Who says that a call is resolved?** An agent asks, and the caller has to say yes. Otherwise an agent could resolve a call whose caller had just gone. So a satisfied caller who leaves without answering counts as a hang-up.
- **How much evidence is enough?** Of a topic's latest 100 calls that a desk resolved, one desk needs at least 20, and at least two thirds. The helpline's file can change the 20.
- **Who is on a joint call?** The caller, a senior, and an agent of the desk that they go back to. The agent who made the transfer is let go.
- **What if no senior is free, or a desk has nobody signed in?** The caller waits for one, with no time limit. While they wait for a senior, the desk serves other callers.
- **What makes a menu choice misleading?** Its calls are resolved at desks other than the one that the menu names.

## Rules that must always hold
1. I'm never sent back alone to a desk that I've already left. A senior is with me.
2. A transfer never costs me my place. In every queue, I'm ahead of all who called after me.
3. I never have to repeat myself. Whoever joins my call gets all that was said, and nobody else does.
4. The desk that gets a question first changes only after enough resolved calls support it.
5. If I hang up, my call never counts as resolved.
6. Only agents and seniors can take my call, and only managers see the reports.

## Other rules
- A caller's place and waiting time date from their last menu answer.
- A call goes to the agent who has been ready longest, and a second `READY` doesn't restart that. After each call, an agent is away until they send `READY`.
- A transfer to the call's own desk is refused. A desk counts as left even if a senior moves the call on before anyone there answered.
- A senior who joins a call stays through any later transfers, and can do all that its agent can.
- If an agent is cut off, the caller keeps their place for the same desk. If a senior is cut off at a desk that the caller had left, its agent is let go, and the caller waits for another senior.
- Signing in again ends an agent's earlier connection, as if they had been cut off.
- A transfer or a `NO` takes back `CONFIRM`.
- A joint call is credited to its desk. One that a senior resolves with no desk's agent on it is evidence for no desk. The latest `RESOLVE` settles that, whoever joins or is cut off before the caller answers.
- A learned desk stays until another's evidence is strong, even if the menu is edited. If it's no longer in the helpline's file, calls go to the menu's desk. Renaming a choice starts its topics afresh.
- The report ranks topics by `misled / (resolved + 10)`, over all of their calls.
- A hang-up in the menu isn't counted, and nor is a call that a shutdown cuts off.
- If the disk fails, calls go on. Those that end meanwhile may not be counted, which is logged.
- The helpline's file and the tokens are read at startup.
- A line can have 4,096 bytes. Words can't hold control characters, such as tabs, or marks that change the direction of text.
- On one call, the caller and the staff can each say 128 KiB, counting 96 bytes extra for each line. More is refused, and nothing is forgotten.
- The relay holds 10,000 callers, counting those in the menu, or three quarters of the connections that fit on the machine if that's fewer. A further `CALL` gets `BYE busy`, and the staff can still sign in.
- Five minutes of silence close a connection that is before its greeting, in the menu, partway through a line, or a manager's.
- A client that takes none of what's being sent to it for a minute is cut off. A line that's unfinished when a connection ends does nothing.
