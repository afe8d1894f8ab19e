# Shared line to a controller
A binary TCP relay that lets many tools share slow machine controllers. Each controller dials in and declares its largest read, its forbidden gaps and its two-cell values (*pairs*). The relay sends it one request (a *trip*) at a time. Reads that pile up meanwhile are combined into a few legal ones, and each caller gets its own cells back. Writes keep their order, and no read crosses one. A tool can also watch cells, and is then told when they change, or say that a recent value will do, and skip the line.

## Running it
    stet build
    export TOOL_TOKENS=panel:tool-token-0123456789
    export CONTROLLER_TOKENS=press:press-token-0123456789
    tmp/main --listen 127.0.0.1:5020

Each variable is a comma-separated list of `name:token`, and tools call a controller by the name beside its token. Use random tokens of at most 255 bytes, and a network that you trust, since nothing is encrypted. `--timeout 5s` sets how long a controller has to answer. Nothing is saved to disk.

In another terminal, `python3 demo.py` plays a controller and a tool, and prints:

    read 1: [100, 101]
    read 2: [105, 106, 107]
    write 3: done
    read 4: [999, 101]
    3 trips, 1 saved

## The protocol
A frame is a two-byte size and then that many bytes, the first of which is its kind. Numbers are big-endian, and are shown below with their sizes in bytes. A controller has cells 0 to 65,535, of two bytes each. `x…` repeats to the end of the frame.

| Signing in | Kind and fields |
|-|-|
| A tool's first frame | `01` token (up to 255 bytes) |
| A controller's first frame | `02` token |
| A controller's second frame | `03` largest read:2 (1 to 32,000), number of gaps:2, each gap's first cell:2 and last cell:2, each pair's first cell:2… |
| The relay's welcome | `80` |

A tool may send requests without waiting. Replies come as they're ready, with the tag that the tool chose. A name is a one-byte size and then the controller's name. A request covers 1 to 2,048 cells.

| A tool sends | The relay replies |
|-|-|
| Read: `10` tag:4, name, start:2, count:2 | `90` tag:4, value:2… |
| Recent read: `15` tag:4, name, start:2, count:2, age:2 in milliseconds | The same |
| Write: `11` tag:4, name, start:2, value:2… | `91` tag:4, once the controller has stored it |
| Statistics: `12` tag:4, name | `92` tag:4, trips made:8, trips saved:8 (signed) |
| | or `9e` tag:4, code:1, if the controller refused with that code |
| | or `9f` tag:4, failure:1 |
| Watch: `13` tag:4, name, start:2, count:2, period:2 in milliseconds | `93` tag:4, or `9f` tag:4, failure:1 |
| Stop: `14` the watch's tag:4 | `94` tag:4, even if there's no such watch |

The failures are 1, the controller is offline; 2, a bad range of cells; 3, a forbidden cell; 4, a write to half of a pair; 5, too many requests are waiting, or there are too many watches; 6, the controller was lost after it was sent this write; 7, a period under 10; and 8, this connection has a watch with that tag. **After 6 the write may or may not have happened,** and the same goes for one that has had no reply when your connection ends. After 1 to 5 it hasn't.

A recent read is served at once, with the newest values that the relay has, if each of its cells was on a read trip that set out less than `age` ago. They may be from different trips. Otherwise it's an ordinary read, as it always is with an age of 0. **It never crosses a write,** even one to other cells: it joins the line if a write is waiting for that controller, and uses nothing from before a write that was stored, or from before the controller dialed in.

Between a watch's `93` and its `94` come updates: `95` tag:4, and then `00` value:2…, or `01` failure:1, or `02` the controller's refusal code:1. The first result is always sent, and after that only changes are. Trouble doesn't end a watch. For a tool that reads slowly, a newer result replaces one that the relay hasn't begun to send, and follows failure 1 if the controller was lost meanwhile. A watch is polled at each multiple of its period, on one clock, so watches with the same period share their trips. It's also polled after a write to its cells. A tool may have 1,024 watches, and a controller 4,096.

A tool may close without waiting, and every whole write that reaches the relay is still taken, in order. **But a reset connection can lose bytes on the way.** A tool's system resets it if the tool closes with anything unread, even the welcome, or if a reply or an update arrives after the close. Whatever it had yet to deliver is then lost, which is likely beyond about 64 KB. To send more than that, close just the sending side, and read until the relay closes. Only a reply shows that a write was made.

On SIGTERM the relay takes no more requests, and waits up to 10 seconds for each tool's system to acknowledge the replies that it's owed. It can't see whether the tool has read them. A tool that sends after the relay has gone is reset: Linux still lets it read what had arrived, but some systems don't.

| The relay sends a controller | The controller answers |
|-|-|
| Read: `a0` trip:4, start:2, count:2 | `20` trip:4, value:2… |
| Write: `a1` trip:4, start:2, value:2… | `21` trip:4, once reads will see it |
| | or `2e` trip:4, code:1, to refuse and change nothing |

A controller sends nothing else, and has to stop work on an old connection before it dials in again.

Before it closes a connection, the relay sends `ff` reason:1 if it can. The reasons are 1, a bad frame; 2, a bad token; 3, a bad layout; 4, this controller has dialed in again; 5, too slow; 6, try again later; and 7, shutting down. NOTES.md has the finer rules.

## Limits
- **A slow reader's updates and replies can be over a minute old.** The sockets hold some 300 KB that's never replaced. A recent read's age doesn't cover the time that its reply spends there.
- **A watch of a cell that the controller never answers gets that controller dropped at every dial,** so it serves nobody. Declare such a cell as a gap.
- **A cell that the controller always refuses spoils the combining around it,** even if nobody asks for it. Declare that as a gap too.
- **A closed tool's remaining writes can be lost, unreported,** to a full line or a shutdown.

## What's proved
A *request* here is a read, a recent read, a write or a call for statistics. A *poll* is the read that the relay makes for a watch.

**A controller's line of waiting requests** (src/line.stet), for every layout and order of events:
- No read that it makes touches a gap, exceeds the largest read or cuts a pair. No write touches a gap or half of a pair. A request that has to wait is accepted unless it touches a gap, writes half of a pair or finds the line full.
- A caller gets exactly the cells it asked for, each with the value that was fetched from that address. A read that waits comes from one trip if it fits in one, and a longer one gets both halves of a pair from the same trip.
- A read that waits gets cells only from trips that set out after it arrived, and after every earlier write had finished. No write overtakes a read or another write.
- A recent read is served at once if, and only if, no write is waiting or under way and all of its cells are fresh. A cell is fresh if its last trip set out less than `age` ago, and no write has been stored since. The read gets each cell's newest value, no forbidden cell, and both halves of a pair from one trip. That changes nothing in the line but the statistics.
- A write's caller is told what the controller said: stored, or refused with its code. If the controller is lost, a write that's under way is reported as unconfirmed, and every other request as offline.
- A read is given the controller's refusal only for one of the trips that it would take alone, which lie end to end from its lowest cell, and have just its own cells and their other halves. That a read which is alone does take those trips is only tested.
- A trip whose callers have all left doesn't change trips saved.
- There's one trip at a time, and one can always start if none is under way and something is waiting. The read at the front is on every read trip, and any answer that fits the trip is taken.
- No request gets two replies or is lost, apart from the reads of a tool that has left and the poll of a watch that has ended.
- A poll is a read under all of these rules, but doesn't count toward a full line. A watch never has two polls waiting, and a new one joins at the back. That it then stays behind older reads is only tested.
- No index or sum in it can panic, unless a count overflows.

The proofs know a request by its tool and its tag. So if a tool has two waiting with the same tag, they don't say which reply is for which.

**The hub,** which holds the lines and each tool's unsent replies (src/hub.stet):
- A read or a write is offered to the line that it names, just as it was sent, if that controller is online and the range is good. A request either joins that line once, pushing nobody out, or gets its reply at once. One that's turned away, or asks for statistics, changes no line. A write that's turned away is never reported as made or as unconfirmed.
- An ordinary read is never served at once with values. A recent read gets the fresh values that its line has, or else becomes an ordinary read. Ages are measured by the relay's clock, and a controller that dials in starts with no values.
- Each of a line's replies to a request is queued once for the tool that asked, if it's still connected, and for no other. No two connections get the same id.
- A controller's arrival, trips and loss, and the requests for it, change no other controller's line. When it's lost or replaced, all of its requests get replies, and its old connection can no longer start or finish a trip or make a watch fall due. Losing it makes failure 1 the newest result of every watch that's listed under its name. That the tool is sent it, even if another result follows at once, is only tested.

**A tool's outbox and its watches** (src/outbox.stet, src/send_queue.stet, src/watch.stet):
- Replies to requests are handed over for sending in order, and none is skipped.
- A watch has at most one place in the queue, which holds its newest result, and a newer one doesn't move it. A result doesn't count as sent until it's handed over for sending.
- The check of a new watch's range and period refuses only a bad range (failure 2), or else a period under 10 (failure 7).

**A watch isn't proved from end to end.** It's only tested that the relay polls the watch's own cells, from the controller every time, and that the update has the values that were fetched. Nor is it proved that starting or stopping a watch leaves waiting requests and their replies alone, and the tests cover only part of that.

**The bytes and the tokens** (src/wire.stet, src/frames.stet, src/session.stet, src/controller.stet):
- Replies, updates and trips are written as this page says, and whatever is accepted as a hello, layout, request, watch, stop or answer is read as it says. Every well-formed request, watch, stop and answer is read, and no frame can crash a parser.
- A connection's trips are numbered from 1, through all four bytes, and each answer is checked against its own trip's number.
- The check of a layout's pairs refuses just the cases in NOTES.md.
- A connection is served only if the library's check accepted the token in its first frame, against the list for its own kind. A controller is served under that token's name.

## What's only tested
The loops in src/tool.stet, src/backlog.stet and src/controller.stet carry messages between the sockets, the parsers and the hub. Nothing about them is proved but the trip numbers. These are tested, on a simulated network with two controllers:
- That those loops pass each message on, wake when there's work, and send a controller one request at a time.
- That a controller that has left or spoken unasked isn't sent the next trip.
- That a tool that closes, stops sending or is reset has every whole write that reached the relay taken, in order.
- Timeouts, even when the relay is held up, the limit of 256 requests for a tool, a full relay, reconnecting, and a shutdown that races with requests.
- That a trip's time is taken before it's sent, and that an age of 0 always gives an ordinary read, which relies on the clock never going backward.
- When watches fall due, their limits, and that a refused one is polled separately.
- That a watching tool that reads slowly holds up nobody, still has its requests, stops and close taken, and doesn't delay a shutdown.
- That a tool that's behind in a shutdown gets every reply if it catches up in time, whatever it sends, and delays the exit only while it's owed one.
- The welcome, which failure a request is turned away with, the numbers of the failures and of the reasons for closing, that a good hello or layout is accepted, that the relay starts only if every token fits in a hello, and that no token is logged.

These are tested by examples, or against a model on random requests:
- That reads that wait together take the fewest trips possible, long or short and in any order, that the read at the front is the oldest, and that every request gets its turn.
- That reads try again with their own trips after a refusal, whichever reads the controller refuses, and the count of trips made and saved, including by recent reads.
- That a tool that leaves has its reads dropped from every line, and disturbs nothing else.
- That a watch is never left wrong, never goes backward, shows nothing from before a write that its tool was told of, repeats no update, and has none outside its `93` and `94`. The proofs above cover only parts of that.
- That adding a read to the hub copies no more for long requests, a large layout or many connections, and that no change copies the cells that a tool has yet to be sent.

test/run.stet runs the built relay with 100 tools, the largest layout, a line full of the longest reads and writes, tools that leave 5,000 writes behind, 70,000 numbered trips, the longest recent reads of every cell, and 4,096 of the longest watches. It fails if long writes, many gaps, long reads that wait through many trips or a burst of requests or watches at a full line slow the relay down many times over. test/shutdown.stet shuts it down while a tool is behind and still sending, and test/stalled.stet times a read beside 200 stalled tools that are owed long replies.

It's checked at run time that a message fits in a frame, and that a tool, a watch, a poll or a controller that's looked up is there. Only a bug could fail those checks, and it would end one connection.

## The code
In src/, `span` and `layout` say which reads are legal, `plan` combines them, `cell_set` tracks what each still lacks, `latest` holds the newest values and their times, and `waiting_read` and `line` keep the order and slice the answers. `watch` says when a watch's turn comes, and `outbox` and `send_queue` hold what a tool has yet to be sent. None of those waits. `hub` is the state that connections share, and `session`, `tool` and `controller` serve the connections, using `frames`, `backlog`, `shutdown`, `wire` and `messages`. `tokens` reads the two variables.
