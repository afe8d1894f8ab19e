# Notes

## Open questions
None.

## Rules that must always hold
1. However its trips are shared, my read gets exactly the cells that I asked for, with both halves of each pair from one trip, and never someone else's reply.
2. My controller is never asked for a forbidden cell, or for more than its largest read, and gets one trip at a time.
3. Writes reach the controller once each, in the order they arrived, and no read crosses a write in either direction. So once a write is confirmed, no read that's sent afterward returns data from before it.
4. Every request that the relay accepts gets one reply while I stay connected, even in a shutdown if I catch up within its 10 seconds. I'm never told that a write failed if it may have happened.
5. If I close my connection, every whole write that reached the relay is taken as if I had stayed, in the order I sent them.
6. Reads that wait between the same two writes take the fewest trips that could fetch what they still need, in whatever order they came, while the controller refuses nothing and nothing more arrives.
7. A read that my controller would serve if I were alone is never refused because of someone else's.
8. I never get a value that was older than I allowed when the relay took my request. Only a recent read allows any age, so any other read, and any watch, uses no trip that set out before it joined the line.
9. My watch is never left wrong: if its cells stop changing and I keep reading, my last update comes to show them, or says why it can't.
10. My watch never goes backward, and once I've been told that my write is stored, no later update on that connection has data from before it.
11. However many watches there are, my read or write waits for at most one poll of each.
12. A tool that stops reading holds up nobody else.

## Other rules

### Connections
- Any tool may read and write any controller.
- If either variable has a token of over 255 bytes, the relay exits with code 2 before it listens. The message names the variable and the limit, and never shows the token.
- A connection that has signed in may be silent for any time. Before that, or partway through a frame, it has 60 seconds.
- A relay with no room for another connection closes one that has spent 5 seconds without finishing its first frame. If there's none, the newcomer is told to try again later, even if it's a controller dialing in again.

### Controllers
- A layout is refused if two pairs overlap, a pair is half forbidden or runs past the last cell, or it has pairs and a largest read of 1. Gaps may meet or overlap, even inside a pair, and nothing has to be in order.
- A controller that answers late or wrongly, or speaks unasked, is disconnected. If the relay itself was held up, an answer that has arrived by the time it looks isn't late.
- Trip numbers count up from 1, so an answer that's sent ahead, and is still on its way when the trip sets out, is taken as real.
- Whenever a controller is lost or dials in again, its waiting requests fail, and none is sent again. A new connection is served at once, even if a write on the old one is unanswered.

### Reads and writes
- Reads are combined over any distance that fits in one legal read, so cells that nobody asked for may be read. A controller has to declare a cell as a gap if reading it has a side effect.
- A read never waits for company. It goes as soon as the controller is free, and the oldest waiting read is always on the next read trip.
- A read that waits, and fits in one trip, comes from one trip. A longer one is spread over several, in any order, so only its pairs are sure to be from one moment. It can be on more trips than it would have taken alone.
- Half of a pair may be read, and is cut from a read of the whole pair.
- A read's *own trips* are those that it would take if it were alone from the start. It's given a refusal only for the first of those that it still needs. After any other refusal it keeps the cells that it has, and tries again with its own trips.
- A write is never split or combined. The controller may refuse one that's too large for it.
- A write that fails doesn't stop the requests after it. Wait for its reply if the next one depends on it.
- At most 4,096 requests wait for one controller, not counting the polls of watches.

### Recent reads
- A value's age runs from when its trip set out to when the relay takes the request.
- Every cell of a read trip that the controller answered with values counts, whoever it was for, and even if nobody asked for it.
- A write that the controller refuses holds recent reads back only while it waits, and the values from before it may then be used again.
- A full line turns a recent read away only if it has to join the line.

### Watches
- A watch is turned away with the first failure that applies, in the order 2, 7, 8, 5. Any name may be watched, and all tools together may have 4,096 watches on it. A watch may have the same tag as a request.
- A watch also falls due when it starts, and when its controller dials in. It then joins the back of the line as a read, under every rule for reads, and its values are all from that one poll.
- Watches that fall due together all join before the next trip is chosen. One whose last poll is unfinished skips that turn, which is never made up.
- A watch's result is failure 1 as soon as its controller is offline, and failure 3 while the layout forbids one of its cells. A controller that dials in over a live connection gives its watches failure 1 first, and then their new results.
- If the controller refuses a watch's own trip, the result is that refusal. Until it gets values or the controller dials in again, it's polled separately: it shares a trip only with reads, or other refused watches, that would have sent just the same one.
- A watch ends when it's stopped, or when its tool closes, and no further trip sets out for it. A result that's unsent at a stop still comes before the stop's reply.

### Trips saved
- Trips saved is what the requests and polls would have taken one by one, less the trips made. A recent read that's served at once saves all the trips that it would have taken alone.
- A refused combined read counts against it, so it can be negative. A trip whose callers have all left is neither a saving nor a loss, even if it's refused.
- The count can be a little low while long reads are part done, and stays so if their tools leave. It may be an estimate if a long read is refused partway.
- Both counts start again when the controller dials in.

### Tools that are slow, or leave
- A tool isn't read from while it has yet to be sent the replies to 256 requests, or to 256 watches and stops.
- For a tool that reads slowly, the relay keeps only each watch's newest unsent result, beyond about 64 KB that it has begun to send. That takes the place of the one it replaces, so it can come before the reply to a write that it shows. If any that it replaced was failure 1, that's sent once ahead of it. The tool's requests are still taken meanwhile.
- A tool that leaves the relay unable to send to it for 60 seconds is disconnected, and no more of its writes are taken unless it had closed by then.
- A tool that closes its connection, even just the sending side, has its reads and watches dropped, including those among its remaining frames, and is sent no more replies.
- At most 256 of a closed tool's writes wait at once, so a later request on another connection can get ahead of the rest. A partial last frame is ignored, and a bad frame or a shutdown ends the taking.

### Shutdown
- A shutdown ends every watch, and doesn't wait for a trip that no request needs.
- A request that's still unfinished after 9.4 seconds fails as if its controller had been lost: with 6 if it's the write under way, and otherwise with 1.
- The relay waits up to 9.95 seconds for a tool's system to acknowledge the replies to its requests, and drops whatever the tool sends meanwhile. A tool that's behind with nothing but updates gets half a second to catch up, and may then be reset.
