# Notes

## Open questions
- **Should events survive a restart of the program?** SPEC.md only asks for reconnects. Here a restart begins a new exercise with empty queues, and tells each master so by the "device restart" indication.
- **What is "the same master"?** Here it's a DNP3 link address that the scenario lists, on one TCP connection. A reconnect keeps that master's events and cancels its selection. Without secure authentication, anyone who can reach the port can use any listed address.
- **Which event is lost when a queue is full?** Here it's the new one, since SPEC.md says that queued events stay until they're confirmed.

## What must always hold
1. A gate only starts to move when my operate request matches the selection that I've just made, before that expires. Nobody else's selection will do, and each selection works once.
2. If my master sends a request again because the answer was late, nothing happens a second time.
3. An event stays in my queue, in order, until I confirm a response that carried it, even if I reconnect.
4. If an event is lost because my queue was full, I'm told, and I go on being told until I confirm that I heard.
5. A gate goes toward where it was sent at the instructor's speed, never past it, and stays there. No fault, or repair of one, sets it moving.
6. A damaged, incomplete or misaddressed message does nothing, and doesn't stop the exercise for anyone else.
