# End the Runaround
A helpline relay that learns which desk really resolves each kind of question, and stops callers from being bounced in circles. It speaks lines of UTF-8 text over TCP, so `nc` will do as a client.

A caller answers a menu, and is connected to an agent. Each transfer takes along the conversation and the caller's place in the queue. A transfer back to a desk that they've left becomes a joint call with a senior. The relay counts where each *topic* (a way through the menu) is resolved, sends it there first once the evidence is strong, and shows managers the most misleading choices.

## Running it
    stet build
    export TOKENS=ann:ann-demo-token-0001,bob:bob-demo-token-0001,sam:sam-demo-token-0001,meg:meg-demo-token-0001
    tmp/main --listen 127.0.0.1:7000 --helpline helpline.json --data data

- **helpline.json** is a sample. It lists the desks and their agents, the seniors, the managers and the menu. Add `"calls_to_reroute"` (2 to 100, and 20 by default) to set how many of a topic's latest 100 resolved calls a desk needs. It also needs two thirds of them.
- **TOKENS** has a token for each member of staff. Outside a demo, make each from 16 random bytes.
- **data** keeps the counts and the learned routes. Conversations are never saved, and a restart ends the calls in progress.

It holds up to 10,000 calls. Those take about 130 MB, or 1.7 GB if every caller says as much as they may.

The relay doesn't encrypt, so put it behind a TLS tunnel on any network that you don't trust.

## A call that goes in a circle
Connect once for each person, as with `nc 127.0.0.1 7000`. Lines with `>` are typed, and those with `<` are some of what arrives.

    ann> LOGIN ann-demo-token-0001
    bob> LOGIN bob-demo-token-0001
    sam> LOGIN sam-demo-token-0001
    kim> CALL
    kim< ASK 3 What are you calling about?
    kim> PRESS 1
    kim> PRESS 2
    kim< WAIT housing
    ann> READY
    kim> SAY My rent money is late.
    ann> TRANSFER payments
    bob> READY
    bob< HISTORY caller My rent money is late.
    bob> TRANSFER housing
    kim< WAIT senior
    ann> READY
    sam> READY
    kim< JOINED sam@senior
    kim< JOINED ann@housing
    ann> RESOLVE
    kim> YES
    kim< BYE resolved
    meg> LOGIN meg-demo-token-0001
    meg> REPORT
    meg< TOPIC rent/late menu=housing first=housing best=housing resolved=1 misled=0 transfers=2 circles=1 hang_ups=0 dropped=0

## The protocol
The first line is `CALL` or `LOGIN token`, and anything else closes the connection.

| Who | Sends | To |
|-|-|-|
| A caller | `PRESS n` | answer the menu |
| | `SAY words` | talk, even while they wait in a queue |
| | `YES`, `NO` | answer `CONFIRM` |
| | `HANGUP` | end the call, as closing the connection does |
| An agent or a senior | `READY`, `AWAY` | take one call, or stop waiting for one |
| | `SAY words` | talk to everyone on the call |
| | `TRANSFER desk` | send the call on |
| | `RESOLVE` | ask the caller whether their question is resolved |
| | `DROP` | end the call unresolved |
| A manager | `REPORT`, `QUEUES` | see the topics, or who is waiting now |

| The relay sends | When |
|-|-|
| `ASK n question`, and n lines of `CHOICE number label` | the menu has a question |
| `WELCOME name post` | someone signs in |
| `OK` | it accepts `SAY`, `READY` or `AWAY` |
| `WAIT post` | the call is in the queue for a desk, or for a `senior` |
| `CALL topic desk=… waited=… left=…,…` | an agent gets a call. `waited` is the seconds since the caller first queued, and `left` is there once they've left a desk |
| `HISTORY who words`, `SAID who words` | something was said before they joined, or is said now |
| `JOINED name@post`, `LEFT name@post`, `MOVED desk` | someone is on the call, someone is cut off, or it's transferred |
| `CONFIRM …`, `UNRESOLVED` | the caller is asked whether it's resolved, or says no |
| `END reason` | an agent's part in a call is over |
| `REPORT n`, and n lines of `TOPIC …` | a manager asks. The most misleading is first |
| `QUEUES n`, and n lines of `QUEUE post waiting=… signed_in=…` | a manager asks |
| `ERR reason`, `BYE reason` | it refuses a command, or closes the connection. src/protocol.stet lists the reasons |

In a `TOPIC` line, `menu` is the desk that the menu names, `first` is where calls go today, and `best` is who has resolved the most. `misled` counts the resolved calls that the menu's desk didn't resolve, and `circles` counts the calls that were sent back to a desk.

## What's proved
The first three are about the record that the relay keeps of a call, or of a topic.

- A call never has an agent at a desk that it has left unless it has a senior too, and it never forgets a desk that it has left. It only waits for a senior at such a desk.
- A call's waiting time isn't restarted by a transfer, or by anyone joining or leaving.
- A topic's learned desk changes exactly when a call is resolved at another desk that then has enough of the latest 100, and two thirds of them. The desk that's picked for a new call is the learned one if it's still in the helpline's file, and otherwise the menu's.
- Only a caller's `YES` ends a call as resolved. No hang-up, lost connection or agent's command does. A call that ends any other way adds nothing to the resolved counts or to the evidence.

## What's only tested
- That a caller keeps one record for their whole call, and that their yes does resolve it once they're asked.
- That the right people are connected and let go, in the order that callers arrived, and that each gets all of their own call's conversation and no other. Random shifts compare this with a plain model.
- Reading and writing the protocol, clients that stall, signing in and roles, the helpline's file, and the report.
- That an ended call is counted once under its own topic, and that new calls follow what was learned, through races, crashes and a full disk.
- The built relay with a full queue, and with the longest conversations.

That someone only joins a call from the post that it's waiting for is checked at run time, whenever anyone joins.
