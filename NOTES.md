# Notes

## Open questions
None.

## Rules that must always hold
1. I get exactly the cells that I asked for, and never someone else's answer.
2. Both halves of a two-cell value come from one read.
3. My controller is never asked for a forbidden cell, or for more than its largest read, and gets one request at a time.
4. Once a write is confirmed, no read that's sent afterward returns data from before it.
5. Writes reach the controller once each, in the order they arrived, and no read crosses a write in either direction.
6. Every request gets one answer while I stay connected, and I'm never told that a write failed if it may have happened.
7. Closing my connection loses none of the writes that reached the relay, and they're made in the order I sent them.
8. However its trips are shared, my read has exactly my cells, each pair from one trip, and nothing fetched before an earlier write.
9. Reads that wait together take the fewest trips, in whatever order they came.
10. My watch is never left wrong: if its cells stop changing and I keep reading, my last update comes to show them, or says why it can't.
11. My watch never goes backward, and once I've been told that my write is stored, no later update on that connection has data from before it.
12. However many watches there are, my read or write waits for at most one fetch of each.
13. I never get a value that's older than I allowed.
14. My ordinary reads and my watches get their values from the controller every time.
15. A read that my controller would serve if I were alone is never refused because of someone else's.
16. If I catch up within a shutdown's 10 seconds, I get the reply to every request that the relay accepted.
17. A tool that stops reading holds up nobody else.

## Other rules
- Every tool and controller needs a token, and any tool may read and write any controller.
- Reads are combined over any distance that fits in one legal read, so cells that nobody asked for may be read. A controller has to declare a cell as a gap if reading it has a side effect.
- Half of a pair may be read, and is cut from a read of the whole pair. It can't be written.
- A write is never split or combined. The controller may refuse one that's too large for it.
- A controller is trusted to stop work on an old connection. A new one is served at once, even if a write on the old one is unanswered.
- A controller is trusted to speak only when asked. Trip numbers count up from 1, so an answer that's sent ahead, and is still on its way when the trip sets out, is taken as real.
- A read never waits for company. It goes as soon as the controller is free, and the oldest waiting read is always on the next read trip.
- Reads that wait between the same two writes take the fewest trips that could fetch what they still need, while the controller refuses nothing and nothing more arrives. No read that waits uses a trip that set out before it arrived.
- A read that waits, and fits in one trip, comes from one trip. A longer one is spread over several, in any order, so only its pairs are sure to be from one moment. It can be on more trips than it would have taken alone.
- A read's *own trips* are those that it would take if it were alone from the start. It's given a refusal only for the first of those that it still needs. After any other refusal it keeps the cells that it has, and tries again with its own trips.
- A write that fails doesn't stop the requests after it. Wait for its reply if the next one depends on it.
- A layout is refused if two pairs overlap, a pair is half forbidden or runs past the last cell, or it has pairs and a largest read of 1. Gaps may meet or overlap, even inside a pair, and nothing has to be in order.
- Trips saved is what the requests would have taken one by one, less the trips made. A refused combined read counts against it, so it can be negative. A trip whose callers have all left is neither a saving nor a loss, even if it's refused. The count can be a little low while long reads are part done, and stays so if their tools leave. It may be an estimate if a long read is refused partway. Both counts start again when the controller dials in.
- A controller that answers late or wrongly, or speaks unasked, is disconnected. If the relay itself was held up, an answer that has arrived by the time it looks isn't late. Whenever one is lost or dials in again, its waiting requests fail, and none is sent again.
- At most 4,096 requests wait for one controller. A tool with 256 unanswered isn't read from until it has been sent some replies. One that leaves the relay unable to send to it for 60 seconds is disconnected, and no more of its writes are taken unless it had closed by then.
- A tool that closes its connection, even just the sending side, has its reads dropped and is sent no more replies. Its whole writes are taken as if it had stayed, with at most 256 waiting at once. So one can still fail, unreported, and a later request on another connection can get ahead of the rest. A partial last frame is ignored, and a bad frame or a shutdown ends the taking.
- A connection that has signed in may be silent for any time. Before that, or partway through a frame, it has 60 seconds.
- A relay with no room for another connection closes one that has spent 5 seconds without finishing its first frame. If there's none, the newcomer is told to try again later, even if it's a controller dialing in again.
- If either variable has a token of over 255 bytes, the relay exits with code 2 before it listens. The message names the variable and the limit, and never shows the token.
- On SIGTERM the relay takes no new requests, and gives the accepted ones up to 10 seconds to finish. It ends every watch, and doesn't wait for a trip that no request needs. A request that's still unfinished after 9.4 seconds fails as if its controller had been lost.
- In a shutdown, the relay waits up to 9.95 seconds for a tool to receive the replies to its requests, and drops whatever it sends meanwhile. A reply counts as received once the tool's system has acknowledged it. A tool that's behind with nothing but updates gets half a second to catch up, and may then be reset.

## Other rules for recent reads
- A recent read is answered at once, with each cell's newest value, if all of its cells were fetched less than its age ago and since the last stored write, and no write to that controller is waiting or under way. Otherwise it's an ordinary read of all of its cells, as it always is with an age of 0.
- A recent read never crosses a write, even one to other cells. A write that the controller refuses holds recent reads back only while it waits, and the values from before it may then be used again.
- A value's age runs from when its trip set out to when the relay takes the request.
- Every cell of a read trip that the controller answered with values counts, whoever it was for, and even if nobody asked for it. The cells of one answer may come from different trips, but a pair's halves don't.
- Nothing is kept from before the controller last dialed in.
- It fails with 1, 2 and 3 as a read does, and with 5 only if it has to join the line.
- One that's answered at once adds to trips saved the trips that it would have taken alone.

## Other rules for watches
- A watch is turned away with the first failure that applies: 2, a bad range; 7, a period under 10 ms; 8, its connection has a watch with that tag; 5, its connection has 1,024 watches, or all tools together have 4,096 on that name. Any name may be watched, and a watch may have the same tag as a request.
- Watches and their fetches don't count toward the limits on waiting requests. But a tool also isn't read from while it has yet to be sent the replies to 256 watches and stops.
- A watch falls due when it starts, when its controller dials in, at each multiple of its period since the relay started, and when a write to any of its cells is stored. It then joins the back of the line as a read, under every rule for reads, and counts as one in trips saved.
- Watches that fall due together all join before the next trip is chosen. One whose last fetch is unfinished skips that turn, which is never made up.
- A watch's first result is always sent, and a later one only if it differs from the last update sent. Values are all of the watch's cells, from one fetch.
- For a tool that reads slowly, the relay keeps only each watch's newest unsent result, beyond about 64 KB that it has begun to send. That takes the place of the one it replaces, so it can come before the reply to a write that it shows. If any that it replaced was failure 1, that's sent once ahead of it. The tool's requests are still taken meanwhile, and the 60 seconds for sending apply.
- A watch's result is failure 1 as soon as its controller is offline, and failure 3 while the layout forbids one of its cells. Neither ends it. A controller that dials in over a live connection gives its watches failure 1 first, and then their new results.
- If the controller refuses a watch's own trip, the result is that refusal. Until it gets values or the controller dials in again, it's fetched separately: it shares a trip only with reads, or other refused watches, that would have sent just the same one.
- A watch ends when it's stopped, or when its tool closes, even just the sending side. No further trip sets out for it. A result that's unsent at a stop still comes before the stop's reply. A watch among a closed tool's remaining frames is dropped, like a read.
