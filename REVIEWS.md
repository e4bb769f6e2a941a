# Reviews

## 2027-01-08, at 4b11754

### Bug: one caller who keeps coming back, and never reads, gets staff turned away
- **Input.** Start the sample helpline with `STET_MEMORY=64M`, as test/run.stet does (85 connections, 63 callers). The only caller sends `CALL`, `PRESS 3`, and 31 lines of `SAY` with 4,092 letters each. Then, 100 times a second, they open a socket with `SO_RCVBUF` set to 2048, send `RESUME` and their code, read nothing, and leave it open for 12 seconds. From 8 seconds in, Ann sends her `LOGIN` about four times a second.
- **Right answer.** `WELCOME ann housing` each time. Rule 7 in NOTES.md says that the staff can always sign in, and the owner has settled that it outranks a replaced connection that isn't reading.
- **What it did.** She got `BYE busy` on 11 of 54 tries. With the other 62 places taken by held calls, and 200 connections a second, she got it on 31 of 49. Two lines of `SAY` are enough (9 of 54). She could sign in again within 3 seconds of the flood's end.
- **How far it goes.** It takes a hostile client. It also happened with 512M at 1,000 a second, and with 2G at 2,000 (4 of 41). It didn't happen with room for 14,936 connections, with the default receive buffer, with nothing said on the call, or with `CALL` in place of `RESUME`.

### For the owner to decide
Each of these follows the written rules, but could hurt a caller.
1. **One `MOVE` can change a route.** On fresh data, 20 callers wait about disability/assessment. After `MOVE disability appeals`, Abe resolves them all, and the topic has `first=appeals`. The next 40 callers went to appeals first, though each was then transferred to disability and resolved there. The ticket says both that moved calls are "credited as usual" and that new calls "go where they would have gone". Should covering for a closed desk be evidence?
2. **A `MOVE` can strand a caller, and can't be undone.** Ann transfers Kim from housing to payments, and no senior is signed in. `MOVE payments housing` gets `OK moved=1`, but Kim gets `WAIT senior`. `MOVE housing payments` then gets `OK moved=0`, and she waits with Ann and Bob both ready. Should the manager be told, or be able to move her back?
3. **An agent who never spoke makes a desk count as left** (both open questions in NOTES.md). Bob takes Kim's call, and gets `END no_answer`. After `MOVE payments housing` and `MOVE housing payments`, she waits for a senior with Bob ready. Her call is counted with `transfers=0 circles=1`.

### Tried on the built relay, with no bug found
- **Text:** lines of 4,096 and 4,097 bytes, CRLF, bad UTF-8, control and direction marks, lines that look like HTTP or TLS, huge menu numbers, odd forms of `MOVE`, and wrong codes and tokens.
- **Leaving:** `YES` followed at once by a close, a half-close or a reset. All 600 calls were counted as resolved.
- **Races:** 14 callers, 7 staff and 2 managers' connections acting at random, for 2,105 calls with transfers, moves, lost connections and repeated sign-ins. No caller was alone at a desk that they'd left, the staff got each caller's words in order with no gap, and the report's outcomes matched the callers' own.
- **Size:** moving 10,000 calls, of which 3,000 were held and the rest had said 124 KiB each (11 ms, 1.6 GB). A 64 MB relay with every conversation full. Signing in past silent connections and refused callers.
- **Saved data:** a kill and a restart, a shutdown during 3,000 hang-ups, two relays on one folder, a linked folder, a folder renamed while in use, and files cut short, altered or removed. The counts were kept, or the relay logged the loss or refused to start.
- **The helpline's file:** repeated, misspelled and out-of-range keys, a file cut short, and a menu 12 deep with long names.

## 2027-01-08, second review, at 44d60c2
The code is the same as at the review above, so its bug is still open.

### Bug: ordinary callers lock out a large staff, and then a held call can be lost
- **Input.** Give the sample helpline's payments desk 200 agents, each with a token, and start it under `ulimit -n 1024` (soft and hard). Callers dial and wait until one gets `BYE busy`, which lets 528 in. Then each agent sends `LOGIN` once. Nobody is hostile.
- **Right answer.** `WELCOME` for all 200, since the staff can sign in however many are calling (rule 7 in NOTES.md). A caller who comes back in time gets `RESUMED` (rule 11).
- **What it did.** 176 signed in. The other 24 got `BYE busy`, and so did Sam and Meg. Nothing warned of it at startup.
- **The lost call.** With `seconds_to_return` at 10, and 176 agents and 528 callers connected, one caller was cut off, and one more agent signed in. Her right code got `BYE busy` on all 9 tries, and then `BYE no_such_call`. She was counted as a hang-up.
- **How far it goes.** It takes more staff than a quarter of the connections that fit. By `STET_MEMORY`, 22 of 30 got in at 64M, 86 of 100 at 256M, 172 of 200 at 512M, and 684 of 800 at 2G. When the agents signed in before the callers came, Sam, Meg and a right code were still refused.

### For the owner to decide
1. **One caller can stop a whole desk.** Eve is first in housing's queue, ahead of five others. At each `JOINED`, she closes her connection, and resumes 10 ms later. Ann and Hal sent `READY` 20 times, and got Eve and `END caller_lost` every time. A `DROP` 50 ms later got `ERR no_call`. Nobody else was served, the report and the log showed nothing, and `MOVE` took her along. Sending `READY` and `DROP` in one write did end it, but that drops a caller unseen. Should a caller keep their place however often they do this?
2. **An edit to the menu doesn't move a busy topic.** Payments resolves 100 calls about bank, with no transfers. The operator then points bank at appeals, and restarts. The next 67 callers were still sent to payments, and had to be transferred. NOTES.md allows that, but should it when the relay had only learned the old menu's own desk?
3. **Renaming a desk makes a perfect choice the most misleading.** After those same 100 calls, rename payments to finance throughout the file. Bank then tops the report, with `menu=finance best=payments resolved=100 misled=100`. Should the counts follow the desk?
4. **A senior who has walked away lets the runaround go on.** Sam sends `READY` and nothing more, and is put on Kim's first circle. Ann and Bob sent her round twice more, with Sam silent past `seconds_to_answer` each time. Sue was ready, and was never called. Should seniors have a clock too?
5. **A senior can be stuck in a closed desk's queue.** Sam, the only one signed in, transfers his joint call to appeals, where nobody is. His `AWAY` and `READY` get `ERR on_a_call`, while Lee waits for a senior with Ann ready. Should he be able to leave the call without ending it or reconnecting?
6. **Does rule 7 have to hold in any flood?** These two look like the listener's way of holding off clients, so I don't count them as bugs.
   - A stranger opens connections, sends `HELLO` on each, and then a byte every half second. Ann's `LOGIN` got `BYE busy` on 13 of 48 tries at 64M and 100 a second, and on 10 of 46 at 512M and 1,000. Unlike the first review's bug, it needs no code and no small buffer. It didn't happen with room for 14,936 connections.
   - While 300 callers in the menu poured in blank lines, one `LOGIN` took 12 seconds, and with 3,000, one took 21. It comes and goes, and a run of two minutes had no such delay.

### Tried on the built relay, with no bug found
- **Learning:** 9,000 calls against a separate model, with `calls_to_reroute` at 2, 3, 20, 66, 67 and 100, and a kill every 211 calls. Every first desk matched, through 37 changes of route. A tie for `best` is the same after a restart.
- **The real clock:** the five-minute limits before the greeting, in the menu, partway through a line, and for a manager and a silent agent. Typing a byte at a time after five minutes' wait. A caller who stops reading, whose call was held after a minute.
- **A failing disk:** failed writes and syncs, and a disk that turns full or read-only. Calls went on, the losses were logged, and the report was the same after a restart.
- **Long use:** 100,000 calls at 64M, each cut off, resumed and resolved. Memory stayed at 6 MB, and all were counted.
- **Size:** 10,000 held calls running out at once, all counted within a quarter of a second. Serving a queue of 10,000 (2.5 s). 10,000 callers saying all that they may in lines of 60, 1,025 and 4,092 bytes (1.5 to 1.75 GB).
- **Leaving:** whole sessions sent at once and half-closed, and 2,500 callers who said thanks and `YES`, and left. An agent who sends `SAY` and `TRANSFER`, and resets the connection without reading the replies, can lose the transfer. The call then goes on as if they'd been cut off.
