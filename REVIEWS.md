# Reviews

## 2027-01-08, at 4b11754

### Bug: one caller who keeps coming back, and never reads, gets staff turned away
- **Input.** Start the sample helpline with `STET_MEMORY=64M`, as test/run.stet does (85 connections, 63 callers). The only caller sends `CALL`, `PRESS 3`, and 31 lines of `SAY` with 4,092 letters each. Then, 100 times a second, they open a socket with `SO_RCVBUF` set to 2048, send `RESUME` and their code, read nothing, and leave it open for 12 seconds. From 8 seconds in, Ann sends her `LOGIN` about four times a second.
- **Right answer.** `WELCOME ann housing` each time. Rule 7 in NOTES.md says that the staff can always sign in, and the owner has settled that it outranks a replaced connection that isn't reading.
- **What it did.** She got `BYE busy` on 11 of 54 tries. With the other 62 places taken by held calls, and 200 connections a second, she got it on 31 of 49. Two lines of `SAY` are enough (9 of 54). She could sign in again within 3 seconds of the flood's end.
- **How far it goes.** It takes a hostile client. It also happened with 512M at 1,000 a second, and with 2G at 2,000 (4 of 41). It didn't happen with room for 14,936 connections, with the default receive buffer, with nothing said on the call, or with `CALL` in place of `RESUME`.

### For the owner to decide
Each of these follows the written rules, but could hurt a caller.
1. **One `MOVE` can change a route.** On fresh data, 20 callers wait about disability/assessment. After `MOVE disability appeals`, Abe resolves them all, and the topic has `first=appeals`. The next 40 callers went to appeals first, though each was then transferred to disability and resolved there. The ticket says both that moved calls are "credited as usual" and that new calls "go where they would have gone". Should covering for a closed desk be evidence?
2. **A `MOVE` can strand a caller, and can't be undone.** Ann transfers Kim from housing to payments, and no senior is signed in. `MOVE payments housing` gets `OK moved=1`, but Kim gets `WAIT senior`. `MOVE housing payments` then gets `OK moved=0`, and she waits with Ann and Bob both ready. Should the manager be told, or be able to move her back?
3. **An agent who never spoke makes a desk count as left** (both open questions in NOTES.md). Bob takes Kim's call, and gets `END no_answer`. After `MOVE payments housing` and `MOVE housing payments`, she waits for a senior with Bob ready. Her call is counted with `transfers=0 circles=1`.

### Tried on the built relay, with no bug found
- **Text:** lines of 4,096 and 4,097 bytes, CRLF, bad UTF-8, control and direction marks, lines that look like HTTP or TLS, huge menu numbers, odd forms of `MOVE`, and wrong codes and tokens.
- **Leaving:** `YES` followed at once by a close, a half-close or a reset. All 600 calls were counted as resolved.
- **Races:** 14 callers, 7 staff and 2 managers' connections acting at random, for 2,105 calls with transfers, moves, lost connections and repeated sign-ins. No caller was alone at a desk that they'd left, the staff got each caller's words in order with no gap, and the report's outcomes matched the callers' own.
- **Size:** moving 10,000 calls, of which 3,000 were held and the rest had said 124 KiB each (11 ms, 1.6 GB). A 64 MB relay with every conversation full. Signing in past silent connections and refused callers.
- **Saved data:** a kill and a restart, a shutdown during 3,000 hang-ups, two relays on one folder, a linked folder, a folder renamed while in use, and files cut short, altered or removed. The counts were kept, or the relay logged the loss or refused to start.
- **The helpline's file:** repeated, misspelled and out-of-range keys, a file cut short, and a menu 12 deep with long names.
