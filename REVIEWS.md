# Reviews

## 2027-01-06, at 6ce2fc0
**No bug found.** I read the code, and drove the built program over sockets:
- **The timeout.** 25 edge values and odd spellings. Longer and shorter timeouts on waiting and expired selections, from a second console during an advance, and a selection held for 610 s.
- **Controls and events.** Six random lessons of 1,200 actions, with four masters, faults, resent commands, partial polls and reconnects before confirming. Every master got the same events, those added up to the present readings, no resend acted, and the debrief had as many operates as were carried out.
- **Bad input.** 30,000 odd or malformed requests were all answered, and moved nothing. The largest select and operate worked. Scenarios with extreme numbers, a byte order mark or 20,000 script entries ran, and ones that were cut short or had a misspelled key were refused.
- **Consoles.** 20,000 commands piped behind an advance, with the input then closed, and 300 races between one console's advance and another's pause and advance.
- **The largest dam.** With 64 gates and 64 masters, 63 masters each collected 30,000 events at once during an advance of a day. The other master's slowest reply took 0.9 s, and memory with full queues was about 200 MB.

### For the owner to decide
I saw each of these. None breaks a written rule, but each could hurt a lesson. The likeliest come first.
1. **A poll cancels a selection, however long the timeout.** After `timeout 3600`, a master selected, polled and operated, and got NO_SELECT. So a longer timeout doesn't help a trainee whose master goes on polling between the two steps.
2. **A silent master gets at most 10 minutes.** After `timeout 3600`, a master selected and sent nothing for 610 s. Its connection had been closed, and its operate on a new one got NO_SELECT, while `status` showed 3600.0 s. It can't poll to stay connected, because of 1. A master that asked for the link's status about once a minute got SUCCESS. Should a waiting selection keep its connection open?
3. **Anyone with a master's address can take its events.** A second client polled and confirmed as master 1. The first was disconnected at its next request, and on reconnecting had none of its 20 events. demo/master.py's commands always use address 1, so running its `events` during a lesson does this to that trainee.
4. **A resent select and operate undo a stop, after a poll or a reconnect.** Master 1 sent gate 2 to 50%, and master 2 stopped it. After either, master 1's same two requests started the gate again. This is the limit that you set, and README.md gives it.
5. **A frame that's cut short loses the good requests behind it.** After the header alone of a largest frame, the next 16 polls got no reply.
6. **A `pause` on the advancing console is only noticed every 0.1 s.** On the sample dam, that's over two hours of exercise time. `advance 3600` and `pause`, sent together, ran the whole hour.
7. **A stop gives away a failed sensor's true opening.** Gate 2's reading was stuck at 5.0% and offline, and after a stop its analog output read the true 15.0%.
