# Notes

## Open questions
SPEC.md leaves these open. Each has the answer that the program gives today.

- **Is a call spoken or typed?** Typed, as lines of text over TCP.
- **Who says that a call is resolved?** An agent asks, and the caller has to say yes. Otherwise an agent could resolve a call whose caller had just gone. So a satisfied caller who leaves without answering counts as a hang-up.
- **How much evidence is enough?** Of a topic's latest 100 calls that a desk resolved, one desk needs at least 20, and at least two thirds. The helpline's file can change the 20.
- **Who is on a joint call?** The caller, a senior, and an agent of the desk that they go back to. The agent who made the transfer is let go.
- **What if no senior is free, or a desk has nobody signed in?** The caller waits for one, with no time limit. While they wait for a senior, the desk serves other callers.
- **What makes a menu choice misleading?** Its calls are resolved at desks other than the one that the menu names.

## Rules that must always hold
1. I'm never sent back alone to a desk that I've already left. A senior is with me.
2. A transfer never costs me my place. In every queue, I'm ahead of all who called after me.
3. I never have to repeat myself. Whoever joins my call gets all that was said, and nobody else does.
4. The desk that gets a question first changes only after enough resolved calls support it.
5. If I hang up, my call never counts as resolved.
6. Only agents and seniors can take my call, and only managers see the reports.
