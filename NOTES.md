# Notes

## Open questions
- **Should events survive a restart of the program?** SPEC.md only asks for reconnects. Here a restart begins a new exercise with empty queues, and tells each master so by the "device restart" indication.
- **What is "the same master"?** Here it's a DNP3 link address that the scenario lists, on one TCP connection. A reconnect keeps that master's events and cancels its selection. Without secure authentication, anyone who can reach the port can use any listed address.
- **Which event is lost when a queue is full?** Here it's the new one, since SPEC.md says that queued events stay until they're confirmed.
- **Should alarms have room of their own in a queue?** Here the three classes share it. So a master that only polls class 1 has its queue filled by analog events, and then gets the overflow indication and no more alarms. The alternative is a limit for each class.
- **Should a selection reserve its gate?** Here masters don't lock each other out, and if two operate the same gate, the later order stands. The alternative is to refuse other masters until the selection ends.

## What must always hold
1. A gate only starts to move when my operate request matches the selection that I've just made, before that expires. Nobody else's selection will do, and each selection works once.
2. If my master sends a request again because the answer was late, nothing happens a second time. That goes for an operate alone or with its select, until my master sends another request, or sends the select on a new connection.
3. An event stays in my queue, in order, until I confirm a response that carried it, even if I reconnect.
4. If an event is lost because my queue was full, I'm told, and I go on being told until I confirm that I heard.
5. A gate goes toward where it was sent at the instructor's speed, never past it, and stays there. No fault, or repair of one, sets it moving.
6. A damaged, incomplete or misaddressed message does nothing, and doesn't stop the exercise for anyone else.

## Other rules
- A selection is cancelled by any other request from its master, including a poll or an operate that doesn't match, but not by a confirmation. A repeated select doesn't restart its timer. A matching operate that's late gets TIMEOUT, and any other gets NO_SELECT.
- A select with several controls selects nothing unless all are accepted. At the operate, each is carried out in order and gets its own status: LOCAL in local control, and HARDWARE_ERROR with no power.
- A retransmission is a request that's the same as the master's latest, with the same sequence number. While its latest two on a connection, leaving aside confirmations and repeats, are an accepted select and the operate that matches it, either one is, however often and in whatever order they come, and whatever status the operate got. Each gets its first reply apart from the indications, and selects nothing, moves nothing and queues no event.
- After a reconnect a select is new, but a repeated operate alone still gets its first reply. A repeated read gets the same fragment while that's waiting to be confirmed, and otherwise fresh values.
- Once a master has sent a request on a newer connection, a request from it on an older one closes that connection. The newer is the one that was opened later. So give each trainee an address of their own.
- Confirmations have no timeout. One counts until its master's next request or connection.
- While an overflow is indicated, every response to a read asks to be confirmed. The indication ends at a confirmation that leaves room in the queue.
- Events come before present values, in the order that they happened, whatever order a read names them in. An event that's named twice is sent once, and a point once in each format.
- A read gets whatever exists of what it names, and an error indication for the rest. One that can't be parsed, or has a qualifier that reads don't take, gets only the error.
- An analog input has an event when it moves by its deadband, and a flow also when it falls to zero. An opening also has one when its gate stops at a new reading, or its sensor fails or is repaired. Events have the machine's time.
- Frames that are damaged, or are from or for an unlisted address, get no reply. A frame that's cut short takes what follows as its missing bytes, so requests in up to the next 282 bytes are lost with it. A connection is closed if it doesn't begin with 05 64, or is silent for 10 minutes, or for 30 seconds within a frame. Noise or a damaged frame doesn't shorten the 10 minutes, unless it ends as a frame could begin.
- The exercise begins when the program starts, and moves in steps of 100 ms. If the machine stalls for more than a second, the exercise waits for it. Script entries with the same time go in the file's order. Each gives the events that it would at the console, however soon it's undone.
- Levels are within 100,000 m of zero, and flows are at most 1,000,000 m³/s, so that every reading fits in 32 bits.
