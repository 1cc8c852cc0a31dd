# Reviews
The owner has decided all the cases below. Cases 1, 3, 4 and 5 of 2027-01-07 are faults, like its bug, and the rest stay as built.

## 2027-01-06, at 6ce2fc0
**No bug found.** I read the code, and drove the built program over sockets:
- **The timeout.** 25 edge values and odd spellings. Longer and shorter timeouts on waiting and expired selections, from a second console during an advance, and a selection held for 610 s.
- **Controls and events.** Six random lessons of 1,200 actions, with four masters, faults, resent commands, partial polls and reconnects before confirming. Every master got the same events, those added up to the present readings, no resend acted, and the debrief had as many operates as were carried out.
- **Bad input.** 30,000 odd or malformed requests were all answered, and moved nothing. The largest select and operate worked. Scenarios with extreme numbers, a byte order mark or 20,000 script entries ran, and ones that were cut short or had a misspelled key were refused.
- **Consoles.** 20,000 commands piped behind an advance, with the input then closed, and 300 races between one console's advance and another's pause and advance.
- **The largest dam.** With 64 gates and 64 masters, 63 masters each collected 30,000 events at once during an advance of a day. The other master's slowest reply took 0.9 s, and memory with full queues was about 200 MB.

### For the owner to decide
I saw each of these. None breaks a written rule, but each could hurt a lesson. The likeliest come first.
1. **A poll cancels a selection, however long the timeout.** After `timeout 3600`, a master selected, polled and operated, and got NO_SELECT. So a longer timeout doesn't help a trainee whose master goes on polling between the two steps.
2. **A silent master gets at most 10 minutes.** After `timeout 3600`, a master selected and sent nothing for 610 s. Its connection had been closed, and its operate on a new one got NO_SELECT, while `status` showed 3600.0 s. It can't poll to stay connected, because of 1. A master that asked for the link's status about once a minute got SUCCESS. Should a waiting selection keep its connection open?
3. **Anyone with a master's address can take its events.** A second client polled and confirmed as master 1. The first was disconnected at its next request, and on reconnecting had none of its 20 events. demo/master.py's commands always use address 1, so running its `events` during a lesson does this to that trainee.
4. **A resent select and operate undo a stop, after a poll or a reconnect.** Master 1 sent gate 2 to 50%, and master 2 stopped it. After either, master 1's same two requests started the gate again. This is the limit that you set, and README.md gives it.
5. **A frame that's cut short loses the good requests behind it.** After the header alone of a largest frame, the next 16 polls got no reply.
6. **A `pause` on the advancing console is only noticed every 0.1 s.** On the sample dam, that's over two hours of exercise time. `advance 3600` and `pause`, sent together, ran the whole hour.
7. **A stop gives away a failed sensor's true opening.** Gate 2's reading was stuck at 5.0% and offline, and after a stop its analog output read the true 15.0%.

## 2027-01-07, at 8788249
**One small bug, which a class is very unlikely to meet.** I read the code, and drove the built program where the review above didn't:
- **The lake.** On 40 random dams, some below sea level, the levels, flows, openings and the debrief's summary matched a model of my own. README.md's lesson came out as printed.
- **Reads and overflow.** 4,300 mixed reads, in every format and with counts and ranges, from queues of 1 to 400 a class, with missed confirmations and reconnects. Their objects and indications matched a model, apart from events' times, which I didn't compare.
- **The link.** 300 commands as confirmed data, with small segments, repeated frames, link tests and resets. Two masters on one connection, the 30 seconds within a frame, and 3,840 random pairs of addresses.
- **Load.** The exercise kept real time through floods of noise, of the largest reads and of polls that were never read, and another master's slowest reply took 0.5 s. Speeds 1, 3, 7, 33 and 100 kept time. Memory stayed near 5 MB over 32 exercise days and 12,000 connections. Just after 900 idle connections were opened, a new master once waited 4.6 s, and under a second in five more tries.
- **Files and restarts.** A scenario through a link or a pipe, replaced while in use, doubled, or with a repeated key, and the order of 5,000 script entries with many ties. A restart during an advance, and a machine that stalls between select and operate.

### Bug
1. **Master 17060 can't talk to outstation 4641.**
   - Input: the sample scenario with `"dnp3": { "outstation": 4641, "masters": [17060] }`. That master connects, and sends a link reset, a request for the link's status, a poll or a select.
   - Right answer: the usual reply. The scenario was accepted, the master is listed, and its connection begins with 05 64, so NOTES.md gives no reason to close it.
   - What it did: it closed the connection each time with no reply, and logged once that "a session started with HTTP, TLS or STUN". Master 17061, outstation 4640, the two addresses swapped and all the other pairs that I tried worked.

### For the owner to decide
I saw each of these. None breaks a written rule, but each could hurt a lesson. The likeliest come first.
1. **Total outflow leaves out water that goes over the dam.** On the sample scenario, left alone for 1,700 s, trainees read an inflow of 900.0 m³/s, an outflow of 52.8 and a lake that has stopped rising. Should the total include the overtopping?
2. **A long advance can leave a trainee's last reading far out of date.** On the sample scenario, all gates were opened at 1,300 s, before `advance 14400`. The master then collected all of its events, and the last level among them was 108.070 m, with the lake at 102.248 m. No event corrected that in the next hour. It was shown the overflow, so it has to read the present values then.
3. **A blank line keeps `pause` from ending an advance.** On the advancing console I pressed Enter, and then gave `pause`. The blank line counted as a command ahead of it, so all of `advance 86400` ran, and that can't be undone.
4. **A last console line with no newline is dropped, with no error.** I piped in the token, `fault 1 power` and `level 108`, as from a file with no final newline. The first two got `ok`. The last got no reply, and the level was never set.
5. **The first rating row may have flows, though it's the sill.** With the sample's table cut to begin at 104 m, and no inflow, an open gate passed 192.0 m³/s for hours while the lake stayed at 104.000 m. Should such a table be refused?
6. **One trainee can empty the debrief.** 25 direct operates of 407 controls each, all refused, took 0.2 s and pushed out every earlier line of the lesson, leaving `dropped 192`.
7. **A script's `pause` with no `--console` holds for good, with no warning.** The program started as usual, and an operate got SUCCESS, but the gate didn't move.
