# End the Runaround
People who call a benefits helpline are often passed from desk to desk, and have to repeat themselves each time. This relay connects callers to the helpline's agents, and stops that. Calls are typed, as lines of UTF-8 text over TCP.

A caller answers a menu, and waits for an agent. If they're transferred, their conversation and their place in the queue go with them. If they're sent back to a desk that they've left, a senior joins the call. The relay also counts where each *topic*, or way through the menu, is resolved. Once the evidence is strong it sends that topic there first, and it shows managers the most misleading choices.

## Running it
Build the relay, give each member of staff a token, and start it on the sample helpline.

```sh
stet build
export TOKENS=ann:ann-demo-token-0001,bob:bob-demo-token-0001,sam:sam-demo-token-0001,meg:meg-demo-token-0001
tmp/main --listen 127.0.0.1:7000 --helpline helpline.json --data data
```

Each person connects with a client such as `nc 127.0.0.1 7000`. To play five of them at once, paste this into bash in another terminal. Kim calls about late rent money. Ann at housing passes her to Bob at payments, who sends her back, so Sam joins as the senior. Meg is the manager.

```bash
relay=/dev/tcp/127.0.0.1/7000
exec 3<>$relay 4<>$relay 5<>$relay 6<>$relay 7<>$relay
kim=3 ann=4 bob=5 sam=6 meg=7
send() { printf '%s\n' "${@:2}" >&"$1"; sleep 0.3; }

send $kim CALL 'PRESS 1' 'PRESS 2' 'SAY My rent money is late.'
send $ann 'LOGIN ann-demo-token-0001' READY 'TRANSFER payments'
send $bob 'LOGIN bob-demo-token-0001' READY 'TRANSFER housing'
send $sam 'LOGIN sam-demo-token-0001' READY
send $ann READY 'SAY I have sent it today.' RESOLVE
send $kim YES
cat <&$kim
send $meg 'LOGIN meg-demo-token-0001' REPORT
grep -m1 rent/late <&$meg
```

It prints all that Kim was sent, and then her topic's line in Meg's report. Only the code will differ.

```text
ASK 3 What are you calling about?
CHOICE 1 Help with rent
CHOICE 2 Disability benefit
CHOICE 3 New bank details
ASK 2 What do you need?
CHOICE 1 I want to apply
CHOICE 2 My money is late
CODE 40718265930184726501 If you are cut off, connect again and send RESUME and this code
WAIT housing
OK
JOINED ann@housing
MOVED payments
WAIT payments
JOINED bob@payments
MOVED housing
WAIT senior
JOINED sam@senior
WAIT housing
JOINED ann@housing
SAID ann@housing I have sent it today.
CONFIRM Is your question resolved? YES or NO
BYE resolved
TOPIC rent/late menu=housing first=housing best=housing resolved=1 misled=0 transfers=2 circles=1 hang_ups=0 dropped=0
```

## What's proved
These hold after any series of commands, lost connections and silences.

- **A caller is never sent back alone.** At a desk that they've left, they only have an agent while a senior is on the call.
- **A caller keeps their place.** Their waiting time is never restarted, nobody is connected while an earlier caller waits in the same queue, and nobody waits while someone who could answer is ready.
- **Only a caller's `YES` resolves a call.** It's refused unless the staff have sent `RESOLVE`, and have said nothing since. A call only ends otherwise by `HANGUP`, by `DROP`, or by being held for the whole time limit.
- **A route only changes on strong evidence.** A desk needs enough of the topic's latest 100 calls that count as evidence, and two thirds of them. Hang-ups never count, and nor does a moved call that hasn't been transferred since. No saved count is ever lowered.
- **Silent staff are taken off.** An agent's or a senior's clock runs just while they owe an answer. When it's checked, they're taken off the call exactly if it has reached the time limit.
- **A caller who is cut off can come back.** A current call's code is never refused, and no other code gets that call. Only one connection at a time speaks for a caller.
- **A move takes just the calls that need the first desk next.** It never ends a call, or takes anyone off one.
- **A conversation stays on its call.** Only `SAY` changes it, and its words are only sent to that call's connections.
- **Everyone keeps to their role.** Staff only sign in with their own token, for the job that the helpline's file gives them. Only a manager gets a report or moves a queue.
- **The limit on callers leaves room** for each member of staff, and 12 connections to spare.

`stet prove --list-claims` gives the exact claims. They say nothing of a command that panics or never finishes. They rely on Stet's libraries to drop a refused change, store rows, check tokens, and pass on a manager's commands.

## What's only tested
The proofs depend on some of these, so a mistake here could undo one of them.

- The command that's carried out is the one that was typed, and the desks and settings are those in the helpline's file.
- Everyone is sent exactly the right lines, which random shifts compare with a plain model. That includes the whole conversation for whoever joins, none of it for a replaced connection, and the figures in `QUEUES`.
- Each ended call is passed on to be counted once, through races, crashes and a disk that's full or hangs. New calls follow what was learned, and the report shows it in the right order.
- A clock starts from zero, and a lost connection is noticed. Silent staff and held calls time out within two seconds of their limit.
- A code is 20 random digits, and is never logged, saved or shown in another line. Outsiders' replies don't depend on what's said on a call, though their timing isn't compared.
- The relay counts its staff and connections rightly, and keeps to its limits on callers and memory. Staff and returning callers get in when it's full or flooded. Scripts try this on the built program, at the largest sizes.

Whenever someone joins a call, the relay also checks that they're the kind of staff that it's waiting for.

## Settings
- **`--helpline`** names a JSON file of the desks and their agents, the seniors, the managers and the menu. helpline.json is a sample.
- **`--data`** names the folder that keeps the counts and the learned routes. Conversations and codes are never saved, so a restart ends every call.
- **`TOKENS`** has a token for each member of staff. Outside a demo, make each from 16 random bytes.

| The file can also set | Range | Default | Meaning |
|-|-|-|-|
| `calls_to_reroute` | 2 to 100 | 20 | how many of a topic's latest 100 resolved calls a desk needs, to get that topic first. It also needs two thirds of them |
| `seconds_to_answer` | 1 to 3,600 | 300 | how long an agent or a senior may owe an answer, before they're taken off the call |
| `seconds_to_return` | 1 to 86,400 | 1,800 | how long a call is *held* for a caller who is cut off, before it counts as a hang-up |

The relay doesn't encrypt, so put it behind a TLS tunnel on any network that you don't trust. Run the tunnel on the same machine or a private network, since a nearly full relay limits each public address.

## The protocol
The first line is `CALL`, `RESUME code` or `LOGIN token`, and anything else closes the connection. A wrong code gets `BYE no_such_call`. With a right one, any connection that the call still has gets `BYE replaced`.

| Who | Sends | To |
|-|-|-|
| A caller | `PRESS n` | answer the menu |
| | `SAY words` | talk, even while they wait in a queue |
| | `YES`, `NO` | answer `CONFIRM` |
| | `HANGUP` | end the call for good. After the menu, closing the connection only holds it |
| An agent or a senior | `READY`, `AWAY` | take one call, or stop waiting for one |
| | `SAY words` | talk to everyone on the call |
| | `TRANSFER desk` | send the call on |
| | `RESOLVE` | ask the caller whether their question is resolved |
| | `DROP` | end the call unresolved |
| A manager | `REPORT`, `QUEUES` | see the topics, or who is waiting now |
| | `MOVE from to` | send the calls that are `waiting` or `held` for one desk to another, once |

| The relay sends | When |
|-|-|
| `ASK n question`, and n lines of `CHOICE number label` | the menu has a question |
| `CODE n …` | a caller has finished the menu. n is the 20 digits for `RESUME`, which last the whole call |
| `RESUMED topic desk=…` | a caller comes back. `HISTORY`, `JOINED`, `CONFIRM` and `WAIT` follow, as they apply |
| `WELCOME name post` | someone signs in. A *post* is a desk's name, or `senior`, or here `manager` |
| `OK`, `OK moved=n` | it accepts `SAY`, `READY` or `AWAY`, or a `MOVE` of n calls |
| `WAIT post` | the call is in the queue for a desk, or for a `senior` |
| `CALL topic desk=… waited=… left=…,…` | an agent gets a call. `waited` is the seconds since the caller first queued, and `left` is there once they've left a desk |
| `HISTORY who words`, `SAID who words` | something was said before they joined, or is said now |
| `JOINED name@post`, `LEFT name@post`, `MOVED desk` | someone is on the call, someone is cut off, or it's transferred or moved |
| `CONFIRM …`, `UNRESOLVED` | the caller is asked whether it's resolved, or says no |
| `WITHDRAWN` | the staff speak while `CONFIRM` stands, which takes it back until the next `RESOLVE` |
| `END reason` | an agent's part in a call is over, and they're away until their next `READY` |
| `REPORT n`, and n lines of `TOPIC …` | a manager asks. The most misleading is first |
| `QUEUES n`, and n lines of `QUEUE post waiting=… signed_in=… held=…` | a manager asks. `held` counts the held calls that would need that post first, which aren't in `waiting` |
| `ERR reason`, `BYE reason` | it refuses a command, or closes the connection |

src/protocol.stet explains each reason for `END`, `ERR` and `BYE`.

In a `TOPIC` line, `menu` is the desk that the menu names, `first` is where calls go today, and `best` is who has resolved the most. `misled` counts the resolved calls that the menu's desk didn't resolve. `circles` counts the calls that were sent back to a desk, and `transfers` leaves out moves.

The parts of a command can be separated by any number of spaces, but `SAY` passes on all but the first. Words can hold the marks that keyboards add to right-to-left text (U+200E, U+200F and U+061C), but no other direction mark and no control character.

## Limits
- **The relay holds up to 10,000 callers,** counting those in the menu and held calls, and any more get `BYE busy`. They take about 170 MB, or 1.7 GB if each says as much as they may.
- **It holds fewer if memory or open files are short.** A connection needs 768 KiB of the memory limit (`STET_MEMORY`, or the container's), and 1,024 open files allow 704. Callers get three quarters of the connections at most, and leave one for each member of staff who has a token, and 12 to spare. If no caller fits, the relay exits with code 2.
- **A line can have 4,096 bytes.** On one call, the caller and the staff can each say 128 KiB, counting 96 bytes extra for each line. More is refused, and nothing is forgotten.
- **A connection that needs more than 16 MB is cut off.** A manager's commands don't count toward that, so a move can be of any size.
- **Transfers have no limit.** Very many on one call slow the relay down, and some hundreds of thousands are estimated to outgrow a connection's memory.

When connections run out, a newcomer takes the room of one that has been refused or replaced, has finished, or hasn't sent its first line. So a flood doesn't turn away the staff or a right code, and cuts off no caller, agent or senior. It can still do some harm:
- A flood that sends no first line looks just like staff who have yet to send `LOGIN`. A program that sends it at once gets in, but someone who types it may get `BYE busy`, after only five more connections on a full relay.
- A flood that uses all of a core or of the network delays the staff, and the system may drop their connections. Hold that off with a firewall.
- One client can use up the whole limit on callers, since behind a tunnel every caller has the same address.
- A manager can be signed in twice, but may then lose the earlier connection.
- While the disk hangs, an agent's connection that has sent `DROP` can't make way, so a dozen of those can use up the spare ones.

## What may surprise you
- **A call that needs a senior first can't be moved.** It stays at its desk until a senior joins, even if it was a move that sent it there.
- **A desk that resolves a moved call teaches the relay nothing.** It was only covering for another, unless the call has been transferred since.
- **A caller keeps their place however often they're cut off.** So one who closes and resumes whenever an agent joins can hold up a desk.
- **A learned desk outlasts a menu edit.** After you point a choice at another desk, its calls go to the learned one until the evidence changes. Give the choice a new `name` to start it afresh.
- **Counts don't follow a renamed desk.** Its earlier calls stay under the old name, and so count as `misled`.
- **A senior can leave a waiting call by signing in again.** `AWAY` is refused while they're on it. The caller keeps their place, and waits for another senior if they need one.
