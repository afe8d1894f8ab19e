# Reviews

## 2027-01-07, at 16d6c98
One small bug. I found no wrong or stale value, and no panic.

### Tried, on the built relay
- Five tools at once, with random reads, recent reads, writes, watches and stops, on 40 random layouts, with a controller that sometimes refuses. Each value was traced to its trip, to check its cell, its pair, its age and its order with writes.
- The ends of the ranges, odd names, extreme timeouts, strangers, a full relay, a relay that's paused, and SIGTERM while it's busy.
- Tools that stay busy, backed up, slow to read or silent for over a minute.
- Reads of every cell from either end, down to a largest read of 1; 4,096 watches in six arrangements; 3,000 tools; and a flood of recent reads. Another controller's reads never waited over 30 ms.

### Bugs
**1. A watch isn't told that its controller dialed in again, if the new layout forbids one of its cells.**
- Input: "press" dials in with the layout `03 007d 0000`. A tool that reads promptly sends `13 00000001 05 7072657373 000a 0002 00c8`, and gets its `93` and values. With the old connection still open, "press" dials in with `03 007d 0001 000b 000b`, which makes cell 11 a gap. Then it does that once more.
- Right: each time, `95 00000001 01 01` and then `95 00000001 01 03`. TICKET.md and NOTES.md both say that a controller that dials in over a live connection gives its watches failure 1 first. Only a tool that reads slowly may miss a result.
- Seen: just `95 00000001 01 03` the first time, and nothing the second. Failure 1 does come if the old connection closes first, or if the new layout allows the cells. The harm is small, since the watch's last update is still right.

### For the owner to decide
README.md or NOTES.md allows each of these, but they could hurt a user. I saw each one happen.
- **A tool that closes without waiting can lose writes, and nobody is told.**
  - By a reset. A tool read its welcome, sent 2,000 writes of 100 cells and closed, with a controller that takes 2 ms. Only 752 were made.
  - By a full line. Twenty tools each sent 250 writes and closed their sending side while the controller was busy. Only 4,096 of the 5,000 were made, though rule 7 says that closing loses none.
  - By a shutdown. A tool sent 1,000 writes and closed its sending side, and SIGTERM came 0.1 s later. Only 274 were made. The relay exited with 0, and logged nothing of the rest.
- **An older write can undo a newer one that was confirmed.**
  - A tool wrote 1 to 300 to a cell and closed its sending side. A new connection then wrote 0, and got `91`. The cell ended at 300.
  - A controller dialed in again with a write of 111 unfinished, which got failure 6. A write of 222 got `91`. The controller then finished the old one, which it's trusted not to do, and the cell ended at 111.
- **Cells that nobody asked for are read.** Reads of cells 0 and 90 became one of 0 to 90. That would wipe a cell that clears when it's read, unless it's declared as a gap.
- **A full relay turns away a controller that dials in again,** with `ff 06`. Silent tools keep their places for any time.
- **A tool that closes just its sending side gets no more replies,** even though it's still reading. Its write was made, and it never heard so.
- **Any write sends recent reads to the controller.** After a write to cell 5,000, a recent read of cells 0 to 9, just fetched, took a trip. The ticket's words would answer it at once. This is the first open question in NOTES.md.

### Gaps in the checks
In a scratch copy, all 252 claims were still proved with these slips in place: a watch that fetches the wrong cells, an update with altered values, a stop that drops its tool's waiting reads, and a `panic` in `Line.forget_fetch`. The tests catch the wrong cells. They don't catch a stop that drops those reads only when it ends the tool's last watch. The committed relay answers them correctly.
