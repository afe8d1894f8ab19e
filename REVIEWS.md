# Reviews

## 2027-01-07, at 16d6c98
One small bug. I found no wrong or stale value, and no panic.

### Tried, on the built relay
- Five tools at once, with random reads, recent reads, writes, watches and stops, on 40 random layouts, with a controller that sometimes refuses. Each value was traced to its trip, to check its cell, its pair, its age and its order with writes.
- The ends of the ranges, odd names, extreme timeouts, strangers, a full relay, a relay that's paused, and SIGTERM while it's busy.
- Tools that stay busy, backed up, slow to read or silent for over a minute.
- Reads of every cell from either end, down to a largest read of 1; 4,096 watches in six arrangements; 3,000 tools; and a flood of recent reads. Another controller's reads never waited over 30 ms.

### Bugs
**1. A watch isn't told that its controller dialed in again, if the new layout forbids one of its cells.**
- Input: "press" dials in with the layout `03 007d 0000`. A tool that reads promptly sends `13 00000001 05 7072657373 000a 0002 00c8`, and gets its `93` and values. With the old connection still open, "press" dials in with `03 007d 0001 000b 000b`, which makes cell 11 a gap. Then it does that once more.
- Right: each time, `95 00000001 01 01` and then `95 00000001 01 03`. TICKET.md and NOTES.md both say that a controller that dials in over a live connection gives its watches failure 1 first. Only a tool that reads slowly may miss a result.
- Seen: just `95 00000001 01 03` the first time, and nothing the second. Failure 1 does come if the old connection closes first, or if the new layout allows the cells. The harm is small, since the watch's last update is still right.

### For the owner to decide
README.md or NOTES.md allows each of these, but they could hurt a user. I saw each one happen.
- **A tool that closes without waiting can lose writes, and nobody is told.**
  - By a reset. A tool read its welcome, sent 2,000 writes of 100 cells and closed, with a controller that takes 2 ms. Only 752 were made.
  - By a full line. Twenty tools each sent 250 writes and closed their sending side while the controller was busy. Only 4,096 of the 5,000 were made, though rule 7 says that closing loses none.
  - By a shutdown. A tool sent 1,000 writes and closed its sending side, and SIGTERM came 0.1 s later. Only 274 were made. The relay exited with 0, and logged nothing of the rest.
- **An older write can undo a newer one that was confirmed.**
  - A tool wrote 1 to 300 to a cell and closed its sending side. A new connection then wrote 0, and got `91`. The cell ended at 300.
  - A controller dialed in again with a write of 111 unfinished, which got failure 6. A write of 222 got `91`. The controller then finished the old one, which it's trusted not to do, and the cell ended at 111.
- **Cells that nobody asked for are read.** Reads of cells 0 and 90 became one of 0 to 90. That would wipe a cell that clears when it's read, unless it's declared as a gap.
- **A full relay turns away a controller that dials in again,** with `ff 06`. Silent tools keep their places for any time.
- **A tool that closes just its sending side gets no more replies,** even though it's still reading. Its write was made, and it never heard so.
- **Any write sends recent reads to the controller.** After a write to cell 5,000, a recent read of cells 0 to 9, just fetched, took a trip. The ticket's words would answer it at once. This is the first open question in NOTES.md.

### Gaps in the checks
In a scratch copy, all 252 claims were still proved with these slips in place: a watch that fetches the wrong cells, an update with altered values, a stop that drops its tool's waiting reads, and a `panic` in `Line.forget_fetch`. The tests catch the wrong cells. They don't catch a stop that drops those reads only when it ends the tool's last watch. The committed relay answers them correctly.

## 2027-01-07, second review, at bbc0946
Four more bugs, of which the last two are small. I found no wrong value and no panic.

### Tried, on the built relay
- SIGTERM for tools that are behind by various amounts, with and without watches, that go on sending. A kill and a restart on the same port.
- Controllers that always refuse certain reads, or never answer them. In 3,000 random batches, each read's answer was compared with its answer alone, and the statistics were checked wherever no caller got a refusal.
- Tools that send up to 700 writes and then close, stop sending or reset, even before the welcome or while the relay is paused. Every write was made, in order.
- How far behind a slow reader gets, 200 tools that stop reading, 100 controllers with 40,000 watches, 50,000 short connections, and 1,000 dials over a live connection.
- Frames that look like HTTP or TLS, that fill 65,535 bytes or that come a byte at a time, and odd lists of tokens.

### Bugs
**1. A shutdown loses the reply to a write that was made, if a watching tool is a little behind and sends anything more.**
- Input: "press" has a largest read of 2,048. A tool sends the watch `13 00000001 05 7072657373 0000 0800 000a`, and pauses its reading while the cells change 50 times (about 200 KB of updates). It sends the write `11 00000002 05 7072657373 1388 0007`, which the controller stores. SIGTERM comes 0.2 s later. After another 0.2 s, or 1 s, the tool sends `10 00000003 05 7072657373 0000 0001`. It starts reading again 1.1 s after the SIGTERM.
- Right: it gets `91 00000002`. NOTES.md says that a tool that's behind may be reset "unless that would lose the reply to a request", and the tool can't yet know that it should stop sending.
- Seen: 31 frames and then a reset, with no `91` and no `ff 07`, in all 8 runs with 50 or 70 changes. The relay exits with 0. The `91` does come without that last request, or with 20 or 150 changes.
- It also happens to a tool that stopped its only watch earlier, and is behind by 50 reads of 2,048 cells. That loses about 20 of their replies too. A tool that never watched gets them all.

**2. A long read that succeeds alone is refused because of someone else's read, and isn't tried again.** Here the controller refuses, with code 2, any read that crosses from one block of cells into the next. A layout can't declare that without forbidding a cell.
- Input: the largest read and the blocks are both 128. Three reads wait together: 10 cells from 100, 10 from 128, and 256 from 128.
- Right: all three get their values, as each does alone. NOTES.md says that after a combined read is refused, "the callers try again separately, apart from any who would have sent just that read". Alone, the third takes cells 128 to 255, and 256 to 383.
- Seen: trips for 100 to 227 (refused), 100 to 109, 128 to 137, and 138 to 265 (refused). The third read gets `9e` with code 2, for a trip that it would never have sent alone. README.md's proved rule allows this, since that trip has only its own cells.
- It needs no earlier refusal. With a largest read of 100 and blocks of 200, 400 cells from 0 are read alone in four trips. With a read of 20 cells from 90 waiting too, the trips are 0 to 89, 90 to 189, and 190 to 289, and the long read is refused.
- If those two are watches at 100 ms, the long one's updates go back and forth between `02 02` and its values in every period, though no cell changes.

**3. Watching tools that stop reading slow everyone down, if they're owed long replies.**
- Input: each tool watches 2,048 changing cells of "press" at 10 ms, and reads nothing. After 4 s, each sends 256 recent reads of those cells. Another tool reads one cell of "lathe", over and over.
- Right: about 1 ms for each of those reads, as it is with 200 such tools that send no recent reads. README.md says that a watching tool that reads slowly holds up nobody.
- Seen: 14 ms with 20 such tools, and 200 ms with 200, steadily for the 12 s that I measured. With 200, the relay held 666 MB.

**4. Trips saved goes negative when nothing was combined.**
- Input: a tool reads one cell, and closes while that trip is under way. The controller then refuses it. Another tool asks for the statistics.
- Right: 1 trip and 0 saved, as it is if the controller answers with values. The read would have taken that trip by itself, and NOTES.md counts only a refused *combined* read as a loss.
- Seen: 1 trip and -1 saved.

### For the owner to decide
README.md or NOTES.md allows each of these, but they could hurt a user. I saw each one happen.
- **One watch can keep a controller from serving anyone.** A controller never answered a read of cell 7,000, which one tool watched at 60,000 ms. Each time it dialed in, that fetch went first, and it was dropped with `ff 05`. In five dials out of five, another tool's write and read failed with 1. The watching tool saw only failure 1, so nothing points to it.
- **A slow reader's updates and replies can be over a minute old.** README.md says that it "gets just the newest results", and NOTES.md allows for about 64 KB. But the two sockets hold about 300 KB more, which is never replaced. A tool that read one update a second, of 2,048 cells watched at 100 ms, fell 86 s behind. Its recent read with an age of 500 ms reached it 79 s later, with a value that old.
- **A refused cell that nobody asked for undoes the combining, in every period.** Fifty watches of the even cells from 0 to 98 took 51 trips each period, with a controller that refuses any read of cell 51. Two would do, and it lasts until the controller declares that gap.
