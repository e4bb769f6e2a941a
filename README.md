# End the Runaround
A helpline relay that learns which desk really resolves each kind of question, and stops callers from being bounced in circles. It speaks lines of UTF-8 text over TCP, so `nc` will do as a client.

A caller answers a menu, and is connected to an agent. Each transfer takes along the conversation and the caller's place in the queue. A transfer back to a desk that they've left becomes a joint call with a senior. An agent or a senior who doesn't answer in time is replaced. A caller who is cut off can come back to their call. A manager can move a desk's queue to another desk. The relay counts where each *topic* (a way through the menu) is resolved, sends it there first once the evidence is strong, and shows managers the most misleading choices.

## Running it
    stet build
    export TOKENS=ann:ann-demo-token-0001,bob:bob-demo-token-0001,sam:sam-demo-token-0001,meg:meg-demo-token-0001
    tmp/main --listen 127.0.0.1:7000 --helpline helpline.json --data data

- **helpline.json** is a sample. It lists the desks and their agents, the seniors, the managers and the menu. Add `"calls_to_reroute"` (2 to 100, and 20 by default) to set how many of a topic's latest 100 resolved calls a desk needs. It also needs two thirds of them. Add `"seconds_to_answer"` (1 to 3,600, and 300 by default) to set how long a desk's agent may leave a caller unanswered before they're taken off the call. A senior has as long from joining a call to send their first `SAY`, `RESOLVE` or `TRANSFER`. Add `"seconds_to_return"` (1 to 86,400, and 1,800 by default) to set how long a call is *held* for a caller who is cut off, before it counts as a hang-up.
- **TOKENS** has a token for each member of staff. Outside a demo, make each from 16 random bytes.
- **data** keeps the counts and the learned routes. Conversations and codes are never saved, and a restart ends the calls in progress, including held ones.

It holds up to 10,000 callers, counting those in the menu and held calls. Those take about 170 MB, or 1.7 GB if every caller says as much as they may. A connection that needs more than 16 MB is cut off, but a manager's commands aren't limited, so a move can be of any size.

A line can have 4,096 bytes. On one call, the caller and the staff can each say 128 KiB, counting 96 bytes extra for each line. More is refused, and nothing is forgotten. Transfers have no limit, but very many on one call slow the relay down, and some hundreds of thousands are estimated to outgrow a connection's memory.

It takes fewer if memory or open files are short. A connection needs 768 KiB of the memory limit (`STET_MEMORY`, or the container's), and 1,024 open files allow 704. Callers get three quarters of the connections at most, and always leave one for each member of staff who has a token, and 12 to spare. So with 1,024 files and 207 staff, it takes 485 callers. If there's no room for even one, it exits with code 2, and says so.

The relay doesn't encrypt, so put it behind a TLS tunnel on any network that you don't trust. Run the tunnel on the same machine or a private network, since a nearly full relay limits each public address.

### Floods
When connections run out, a newcomer takes the room of one that has been refused or replaced, or has finished, or else of one that hasn't sent its first line. So a flood doesn't turn away the staff or a right code, and cuts off no caller, agent or senior. These are its limits:
- **A flood that sends no first line** looks just like staff who have yet to send `LOGIN`. A first line then has to arrive before the flood has used up the free connections, which takes only five more on a full relay. A program that sends it as it connects gets in, but someone who types it may get `BYE busy`.
- **A flood that uses all of a core, or of the network,** delays the staff, and the system may drop their connections before the relay sees them. Hold that off with a firewall.
- **One client can take all the callers' places,** since behind a tunnel every caller has the same address. New callers then get `BYE busy`.
- **A manager who is signed in twice** may lose the earlier connection.
- **While the disk hangs,** an agent's connection that has sent `DROP` can't make way, so a dozen of those can use up the spare ones.

## A call that goes in a circle
Connect once for each person, as with `nc 127.0.0.1 7000`. Lines with `>` are typed, and those with `<` are some of what arrives.

    ann> LOGIN ann-demo-token-0001
    bob> LOGIN bob-demo-token-0001
    sam> LOGIN sam-demo-token-0001
    kim> CALL
    kim< ASK 3 What are you calling about?
    kim> PRESS 1
    kim> PRESS 2
    kim< CODE 40718265930184726501 If you are cut off, connect again and send RESUME and this code
    kim< WAIT housing
    ann> READY
    kim> SAY My rent money is late.
    ann> TRANSFER payments
    bob> READY
    bob< HISTORY caller My rent money is late.
    bob> TRANSFER housing
    kim< WAIT senior
    ann> READY
    sam> READY
    kim< JOINED sam@senior
    kim< JOINED ann@housing
    ann> RESOLVE
    kim> YES
    kim< BYE resolved
    meg> LOGIN meg-demo-token-0001
    meg> REPORT
    meg< TOPIC rent/late menu=housing first=housing best=housing resolved=1 misled=0 transfers=2 circles=1 hang_ups=0 dropped=0

## The protocol
The first line is `CALL`, `RESUME code` or `LOGIN token`, and anything else closes the connection. A wrong code gets `BYE no_such_call`. With a right one, any connection that the call still has gets `BYE replaced`.

| Who | Sends | To |
|-|-|-|
| A caller | `PRESS n` | answer the menu |
| | `SAY words` | talk, even while they wait in a queue |
| | `YES`, `NO` | answer `CONFIRM` |
| | `HANGUP` | end the call for good. After the menu, closing the connection only holds it |
| An agent or a senior | `READY`, `AWAY` | take one call, or stop waiting for one |
| | `SAY words` | talk to everyone on the call |
| | `TRANSFER desk` | send the call on |
| | `RESOLVE` | ask the caller whether their question is resolved |
| | `DROP` | end the call unresolved |
| A manager | `REPORT`, `QUEUES` | see the topics, or who is waiting now |
| | `MOVE from to` | send the calls that are `waiting` or `held` for one desk to another, once |

| The relay sends | When |
|-|-|
| `ASK n question`, and n lines of `CHOICE number label` | the menu has a question |
| `CODE n …` | a caller has finished the menu. n is the 20 digits for `RESUME` |
| `RESUMED topic desk=…` | a caller comes back. `HISTORY`, `JOINED`, `CONFIRM` and `WAIT` follow, as they apply |
| `WELCOME name post` | someone signs in |
| `OK` | it accepts `SAY`, `READY` or `AWAY` |
| `OK moved=n` | it accepts `MOVE`, which moved n calls |
| `WAIT post` | the call is in the queue for a desk, or for a `senior` |
| `CALL topic desk=… waited=… left=…,…` | an agent gets a call. `waited` is the seconds since the caller first queued, including any time away, and `left` is there once they've left a desk |
| `HISTORY who words`, `SAID who words` | something was said before they joined, or is said now |
| `JOINED name@post`, `LEFT name@post`, `MOVED desk` | someone is on the call, someone is cut off, or it's transferred or moved |
| `CONFIRM …`, `UNRESOLVED` | the caller is asked whether it's resolved, or says no |
| `WITHDRAWN` | the staff speak while `CONFIRM` stands, which takes it back until the next `RESOLVE` |
| `END reason` | an agent's part in a call is over. `no_answer` means that they ran out of time to answer, and are away until their next `READY`. `caller_lost` means that the caller was cut off |
| `REPORT n`, and n lines of `TOPIC …` | a manager asks. The most misleading is first |
| `QUEUES n`, and n lines of `QUEUE post waiting=… signed_in=… held=…` | a manager asks. `held` counts the held calls that would need that post first, which aren't in `waiting` |
| `ERR reason`, `BYE reason` | it refuses a command, or closes the connection. src/protocol.stet lists the reasons |

In a `TOPIC` line, `menu` is the desk that the menu names, `first` is where calls go today, and `best` is who has resolved the most. `misled` counts the resolved calls that the menu's desk didn't resolve, and `circles` counts the calls that were sent back to a desk, by a transfer or a move.

A move isn't counted in `transfers`, and only adds a desk to `left` if one of its agents had joined the call. It takes back a standing `CONFIRM`, with no `WITHDRAWN`. A caller who is moved to a desk that they've left gets a senior first. A desk that resolves a moved call is only covering for another, so the call is in the report but changes no route, unless it has been transferred since.

The parts of a command can be separated by any number of spaces, but `SAY` passes on all but the first. Words can hold the marks that keyboards add to right-to-left text (U+200E, U+200F and U+061C), but no other direction mark and no control character.

## What may surprise you
- **A call that needs a senior first can't be moved.** It stays at its desk until a senior joins, even if it was a move that sent it there.
- **A caller keeps their place however often they're cut off.** So one who closes and resumes whenever an agent joins stays first in the queue, and can hold up a desk.
- **A learned desk outlasts a menu edit, unless the choice is renamed.** After you point a choice at another desk, its calls go to the learned one until the evidence changes. Give the choice a new `name` to start it afresh.
- **Counts don't follow a renamed desk.** Its earlier calls stay under the old name, and so count as `misled`.
- **A senior can leave a waiting call by signing in again.** `AWAY` is refused while they're on it. The caller keeps their place, and waits for another senior if they need one.

## What's proved
**Calls and queues,** after any series of commands, lost connections and silences:
- A caller never has an agent at a desk that they've left unless a senior is on the call too, and no desk that they've left is forgotten. They only wait for a senior at such a desk. Their agent and senior are signed in at those posts, and are on no other call.
- Their waiting time is never restarted. A call only ends by `HANGUP`, a `YES`, a `DROP` from someone on it, or being held for the whole time limit.
- Nobody is connected while an earlier caller waits in the same queue, and nobody waits for a post where someone is ready. A held call is in no queue, and has no staff.
- A transfer to another of the helpline's desks is never refused.

**Moving a queue:**
- A queue is only moved for a connection that sent a manager's token.
- A move never ends a call, or takes its caller, agent or senior off it.
- It's refused exactly if a desk is unknown or both are the same, and then nothing changes.
- Otherwise it moves every waiting or held call that needs an agent of the first desk next. It changes no other call, so one that needs a senior first stays behind.
- A moved caller keeps their place, their waiting time and all that was said. Any `CONFIRM` is taken back. A held call stays held, and its time to return runs on.
- A move isn't counted as a transfer, and doesn't undo a circle. It adds the first desk to those that the caller has left if one of its agents had joined them, but not if they only waited there.

**Coming back:**
- Losing a caller's connection holds their call, with its time starting from zero, and leaves its staff away. No other call changes.
- A current call's code is never refused, and no two calls share one. Any other code gets no call, and changes nothing.
- A caller who is cut off and comes back keeps their place, their waiting time, their desk, the desks that they've left, and all that was said. A `CONFIRM` still stands, and who would get the credit is unchanged.
- Only one connection at a time speaks for a caller, and only their code lets another replace it. After that, the old one can't affect any call, by a command or by closing. The staff are sent nothing and stay on the call, and the agent's clock is untouched.
- A `CODE` line is only made for a new call, and only sent to its caller.

**Resolving:**
- Only a caller's `YES` resolves a call. No hang-up, lost connection or agent's command does, and a call's outcome can't be changed on its way to being counted.
- That `YES` is refused unless someone on their call has sent `RESOLVE`, with no transfer, move, `NO` or accepted `SAY` from the staff since. While the question stands, it's accepted.
- The credit goes to the call's desk if its agent was on the call at that `RESOLVE`, and otherwise to the seniors.

**Staff who don't answer:**
- An agent's clock runs once they join a call, and after their caller's accepted `SAY` or `NO`. An accepted `SAY` or `RESOLVE` from the call's staff stops it, and so does leaving the call. Nothing else starts, restarts or stops it.
- A senior's clock runs once they join a call. Their own accepted `SAY`, `RESOLVE` or `TRANSFER` stops it, and so does leaving the call. Nothing else starts, restarts or stops it.
- When a clock is checked, its agent or senior is taken off exactly if it has reached the limit, and nobody is taken off for silence at any other time. The caller keeps their place, their desk and all that was said. Their senior stays if the agent is taken off. Their agent stays if the senior is, except at a desk that they've left. That a clock starts from zero, and is checked on time, is only tested.

**Counting and learning:**
- Counting a call adds exactly one to its topic's count for that outcome, and changes no other outcome or topic. A call is evidence exactly if a desk resolved it, and it has never been moved or has been transferred since.
- A topic's learned desk changes exactly when a call is evidence for another desk that then has enough of the latest 100, and two thirds of them. The desk that's picked for a new call is the learned one if it's still in the helpline's file, and otherwise the menu's.
- No write to the saved data lowers a count, changes a topic without counting just one call, adds evidence without a resolved call, or moves a route to a desk with fewer than two calls or two thirds. The store also checks these at each write.

**Privacy and roles:**
- `SAY` changes only its own call's conversation, and only sends to those on that call. No other command changes a conversation, and a new call's is empty. Earlier words are only sent when someone joins a call or comes back to it, and only to that call's connections. That a replaced connection isn't sent them is only tested.
- A report or a list of queues is only made for a connection that sent a manager's token. Staff only sign in with their own token, at the post that lists them. A connection only gives commands as the caller or the agent that it is, and only collects their notices.
- After its first line, a connection's commands are only read if it was given one of the callers' places, or has sent a right code or a valid token.

**Room for the staff:**
- The limit on callers leaves a connection for each member of staff, and 12 to spare. It's only lowered as far as that needs, and the relay only finds no room if that leaves none for a caller. Counting the staff and the connections, and keeping to the limit, are only tested.

**Where the proofs stop.** Everything above depends on these, which are only tested:
- The command that's carried out is the one that was typed. No proof would notice `HANGUP` being passed on as `YES`, or `MOVE`'s desks being swapped.
- The desks, the time limits and the number of calls that's "enough" are those in the helpline's file.
- `SAY` adds its words to the conversation, and keeps the earlier ones. "Keeps all that was said" only means that nothing else changes them.
- Each line is written out as it should be. That includes keeping a caller's code out of every line but `CODE`, and the figures in `QUEUES` and `REPORT`.

The proofs say nothing of a command that panics or never finishes. They rely on the libraries to drop a refused change, to store rows, to check tokens, and to pass a manager's command to the task that runs it and its reply back.

## What's only tested
- That everyone is sent exactly the right lines and refusals. That includes the whole of their own call's conversation for whoever joins, the waiting time that they're shown, and the number in `OK moved=n`. Random shifts compare this with a plain model. They also check who is let go from a call, who has been ready longest, that only `TRANSFER` and `MOVE` change a call's desk, and that nothing but a transfer, a move, a `NO` or the staff's `SAY` takes a question back.
- That outsiders' replies don't depend on a call's words or their length, and that only managers' replies depend on the counts until a route changes. Scenes are played with different secrets, and compared byte for byte. How long a reply takes isn't compared.
- That each ended call is passed on to be counted, once, and that new calls follow what was learned, through races, crashes and a disk that's full or hangs.
- That "enough" is 20 by default.
- That an agent or a senior is taken off within two seconds of `seconds_to_answer` and never before, even if they aren't reading.
- That a held call ends within two seconds of `seconds_to_return`, even if the disk hangs, and isn't counted if a shutdown ends it.
- That a code is 20 random digits, and isn't in the log or the saved data.
- That a connection's end is noticed, and that an agent's ends only their own part in a call.
- Reading and writing the protocol, clients that stall, the helpline's file, and the report's figures and order.
- The built relay with the longest conversations, and with a full queue or a full menu. That includes the limit on callers, that the staff can still sign in, that a full queue can be moved, that a caller or a held call keeps its place, that a replaced connection which isn't reading gives its place up, and that only managers can use more than 16 MB.
- That all of the staff can sign in, and callers can come back, when memory or files are short, when everyone connects at once, and through floods. That a newcomer never takes the room of a caller or of someone's latest sign-in.

That someone only joins a call from the post that it's waiting for is checked at run time, whenever anyone joins.
