# Notes

## Open questions
- Should rule 13 hold while the program is stopping, or once a console's connection has been reset? For now it doesn't: commands that are still waiting behind an advance are dropped then, with no reply. A stop ends the exercise anyway, and a reset console can't be told.

## What must always hold
1. A gate only starts to move when my operate request matches the selection that I've just made, before that expires. Nobody else's selection will do, and each selection works once. One that has expired stays expired, whatever the timeout becomes.
2. If my master sends a request again because the answer was late, nothing happens a second time. That goes for an operate alone or with its select, until my master sends another request, or sends the select on a new connection.
3. An event stays in my queue, in order, until I confirm a response that carried it, even if I reconnect.
4. If an event is lost because my queue had no room for it, I'm told, and I go on being told until I confirm that I heard.
5. A gate goes toward where it was sent at the instructor's speed, never past it, and stays there. No fault, or repair of one, sets it moving.
6. A damaged, incomplete or misaddressed message does nothing, and doesn't stop the exercise for anyone else.
7. However many analog events pile up in my queue, they never cost me an alarm.
8. The same orders and instructions at the same exercise times give the same dam, the same debrief and the same events apart from their times, however I pause, speed or advance.
9. Every order that a gate took is in the debrief exactly once, under its master, or is counted as dropped.
10. Changing the select timeout never starts or stops a gate, and adds or removes no event.
11. Every master's new select gets the timeout that `status` shows.
12. While the lake stays at the top of the dam, total outflow equals inflow. At the sill, no gate passes water.
13. Once my token is accepted, each command that I send, up to a `quit`, is carried out or gets an error.
14. Every master that an accepted scenario lists can talk to its outstation.

## Other rules
- A master is a link address that the scenario lists, and its selection is tied to its connection. A reconnect keeps its events and cancels its selection. Anyone who can reach the port can use any listed address.
- A selection doesn't reserve its gate. If two masters operate the same gate, the later order stands.
- A restart of the program begins a new exercise with empty queues, and tells each master so by the "device restart" indication.
- A selection is cancelled by any other request from its master, including a poll or an operate that doesn't match, but not by a confirmation. A repeated select doesn't restart its timer. A matching operate that's late gets TIMEOUT, and any other gets NO_SELECT.
- A `timeout` that's no longer than a selection has already waited expires it at once, so its matching operate gets TIMEOUT.
- The limit of 3600 seconds is only the console's. A scenario's `select_timeout_seconds` may be longer, and `status` shows it in full.
- A select with several controls selects nothing unless all are accepted. At the operate, each is carried out in order and gets its own status: LOCAL in local control, and HARDWARE_ERROR with no power.
- A retransmission is a request that's the same as the master's latest, with the same sequence number. While its latest two on a connection, leaving aside confirmations and repeats, are an accepted select and the operate that matches it, either one is, however often and in whatever order they come, and whatever status the operate got. Each gets its first reply apart from the indications, and selects nothing, moves nothing and queues no event.
- After a reconnect a select is new, but a repeated operate alone still gets its first reply. A repeated read gets the same fragment while that's waiting to be confirmed, and otherwise fresh values.
- Once a master has sent a request on a newer connection, a request from it on an older one closes that connection. The newer is the one that was opened later. So give each trainee an address of their own.
- Confirmations have no timeout. One counts until its master's next request or connection.
- A master's queue holds up to `event_queue_size` events of each class. An event is only lost if its own class is full for that master, and it's the new one that's lost.
- Each master has one overflow indication, which a loss in any class raises. While it shows, every response to a read asks to be confirmed. It ends when the master confirms a fragment that was first sent after the latest loss, and that confirmation leaves room in every class. So a master that leaves a class full goes on seeing it.
- Events come before present values, in the order that they happened across all classes, whatever order a read names them in. An event that's named twice is sent once, and a point once in each format.
- A read gets whatever exists of what it names, and an error indication for the rest. One that can't be parsed, or has a qualifier that reads don't take, gets only the error.
- An analog input has an event when it moves by its deadband, and a flow also when it falls to zero. An opening also has one when its gate stops at a new reading, or its sensor fails or is repaired. Events have the machine's time.
- Frames that are damaged, or are from or for an unlisted address, get no reply. A frame that's cut short takes what follows as its missing bytes, so requests in up to the next 282 bytes are lost with it. A connection is closed if it doesn't begin with 05 64, or is silent for 10 minutes, or for 30 seconds within a frame. Noise or a damaged frame doesn't shorten the 10 minutes, unless it ends as a frame could begin.
- The exercise begins when the program starts, and moves in steps of 100 ms of exercise time, at any speed. If the machine falls more than a real second behind, the exercise waits for it. Script entries with the same time go in the file's order. Each gives the events that it would at the console, however soon it's undone.
- After a resume or a change of speed, the next step comes a whole step later, and nothing is caught up. A `resume` or a `speed` that changes nothing doesn't disturb the clock.
- On the console that's advancing, a `pause` waits its turn behind any line that isn't blank, even a mistake. A line of Unicode spaces, such as no-break ones, is blank too.
- A console line of more than 1,024 bytes gets `error: that line is too long` and no other reply, even if it's blank. So does one that passes 1,025 bytes with no newline. The console carries on from the next line, unless the token hasn't been accepted yet.
- An advance goes on if its console is closed, and `speed` doesn't end it. Its reply shows the clock paused where it ended, even if another console has resumed since.
- A script's `pause` holds even if there's no console to resume from.
- In the debrief, an invalid control has its reply's status like any other, so it's NO_SELECT in an operate. A jammed gate's order is a SUCCESS. An instruction that changes nothing still has a line. A direct operate that asks for no reply (function 6) has none.
- The peak goes by the true level, before it's rounded. It counts the starting level, and one that a `level` set, however briefly.
- Levels are within 100,000 m of zero, and flows are at most 1,000,000 m³/s, so that every reading fits in 32 bits.
