# Notes

## What must always hold
1. A gate only starts to move when my operate request matches the selection that I've just made on that connection, before that expires. Nobody else's selection will do, and each selection works once. Any other request of mine cancels it, apart from a confirmation or a repeat of the select, which doesn't restart its timer. One that has expired stays expired, whatever the timeout becomes. A matching operate that's late gets TIMEOUT, and any other gets NO_SELECT.
2. If my master sends a request again because the answer was late, with the same sequence number, nothing happens a second time, and it gets its first reply apart from the indications. That goes for its latest request, and for an accepted select along with the operate that matched it, until my master sends another request that isn't a confirmation. On a new connection a select is new, though the operate alone isn't. A repeated read gets the same fragment while that's waiting to be confirmed, and otherwise fresh values.
3. An event stays in my queue, in order, until I confirm a response that carried it, even if I reconnect. A confirmation has no timeout, and counts until my next request or connection.
4. If an event is lost because my queue had no room for it, I'm told, and I go on being told until I confirm that I heard. An event is only lost if its own class is full in my queue, and it's the new one that's lost. I have one overflow indication for all classes, and while it shows, every response to a read asks to be confirmed. It ends when I confirm a fragment that was first sent after the latest loss, and that leaves room in every class.
5. A gate goes toward where it was sent at the instructor's speed, never past it, and stays there. No fault, or repair of one, sets it moving.
6. A damaged, incomplete or misaddressed message does nothing, and doesn't stop the exercise for anyone else.
7. However many analog events pile up in my queue, they never cost me an alarm.
8. The same orders and instructions at the same exercise times give the same dam, the same debrief and the same events apart from their times, however I pause, speed or advance.
9. Every order that a gate took is in the debrief exactly once, under its master, or is counted as dropped.
10. Changing the select timeout never starts or stops a gate, and adds or removes no event.
11. Every master's new select gets the timeout that `status` shows.
12. While the lake stays at the top of the dam, total outflow equals inflow. At the sill, no gate passes water.
13. Once my token is accepted, each command that I send, up to a `quit`, is carried out or gets an error. The one limit is that commands that are waiting behind an advance get no reply if the program stops or their connection is reset.
14. Every master that an accepted scenario lists can talk to its outstation.

## Other rules
### Masters and connections
- A master is a link address that the scenario lists, and anyone who can reach the port can use any listed address. Once a master has sent a request on a newer connection, a request from it on an older one closes that connection. The newer is the one that was opened later.
- Each master is told that the program has started, with empty queues, by the "device restart" indication.
- Frames that are damaged, or are from or for an unlisted address, get no reply. A frame that's cut short takes what follows as its missing bytes, so requests in up to the next 282 bytes are lost with it.
- A connection is closed if it doesn't begin with 05 64, or is silent for 10 minutes, or for 30 seconds within a frame. Noise or a damaged frame doesn't shorten the 10 minutes, unless it ends as a frame could begin.

### Controls
- A selection doesn't reserve its gate. If two masters operate the same gate, the later order stands.
- A select with several controls selects nothing unless all are accepted. At the operate, each is carried out in order and gets its own status: LOCAL in local control, and HARDWARE_ERROR with no power.
- A scenario's `select_timeout_seconds` may be longer than the 3600 that `timeout` allows, and `status` shows it in full.

### Reads and events
- Events come before present values, in the order that they happened across all classes, whatever order a read names them in. An event that's named twice is sent once, and a point once in each format.
- A read gets whatever exists of what it names, and an error indication for the rest. One that can't be parsed, or has a qualifier that reads don't take, gets only the error.
- An analog input has an event when it moves by its deadband, and a flow also when it falls to zero. An opening also has one when its gate stops at a new reading, or its sensor fails or is repaired.
- Levels are within 100,000 m of zero, and flows are at most 1,000,000 m³/s, so that every reading fits in 32 bits.

### The clock and the script
- The exercise begins when the program starts. If the machine falls more than a real second behind, the exercise waits for it.
- After a resume or a change of speed, the next step comes a whole step later. A `resume` or a `speed` that changes nothing doesn't disturb the clock.
- Script entries with the same time go in the file's order. Each gives the events that it would at the console, however soon it's undone.
- An advance goes on if its console is closed, and `speed` doesn't end it. Its reply shows the clock paused where it ended, even if another console has resumed since.

### The console and the debrief
- On the console that's advancing, a `pause` waits its turn behind any line that isn't blank, even a mistake. A line of Unicode spaces, such as no-break ones, is blank too.
- A console line of more than 1,024 bytes gets `error: that line is too long` and no other reply, even if it's blank. So does one that passes 1,025 bytes with no newline. The console carries on from the next line, unless the token hasn't been accepted yet.
- In the debrief, an invalid control has its reply's status like any other, so it's NO_SELECT in an operate. A jammed gate's order is a SUCCESS. An instruction that changes nothing still has a line. A direct operate that asks for no reply (function 6) has none.
- The peak goes by the true level, before it's rounded. It counts the starting level, and one that a `level` set, however briefly.
