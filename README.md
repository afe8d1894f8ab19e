# Shared line to a controller
An old machine controller answers one request at a time, yet dashboards and technicians all want its *cells*, which are numbered registers. This program is a TCP relay that lets many such *tools* share each controller.

A controller dials in to the relay and declares its *layout*: its largest read, the *gaps* whose cells are forbidden, and the *pairs* of cells that hold one value. The relay sends it one *trip* at a time, which is a read or a write, and waits for its *answer*. Reads that pile up in the *line* meanwhile are combined into as few legal trips as possible, and each tool gets a *reply* with just its own cells. Writes keep their order, and no read crosses one.

A tool can also *watch* cells. The relay then *polls* them, and sends an *update* when they change. Or a tool can make a *recent read*, which skips the line if the relay has values that are new enough.

## Running it
These commands build the relay and start it, with a token for tools and one for a controller called "press":

    stet build
    export TOOL_TOKENS=panel:tool-token-0123456789
    export CONTROLLER_TOKENS=press:press-token-0123456789
    tmp/main --listen 127.0.0.1:5020

In another terminal, run `python3 demo.py`. It plays the press and a tool, which sends two reads, a write and another read. The first two reads share a trip, so it prints:

    read 1: [100, 101]
    read 2: [105, 106, 107]
    write 3: done
    read 4: [999, 101]
    3 trips, 1 saved

`TOOL_TOKENS` and `CONTROLLER_TOKENS` are each a comma-separated list of `name:token`, and tools call a controller by the name beside its token. Use random tokens of at most 255 bytes, and a network that you trust, since nothing is encrypted. `--timeout 5s` sets how long a controller has to answer. Nothing is saved to disk.

To check a change, run `stet prove --thorough` and then `stet test --thorough --scripts`.

## Limits
- **A slow reader's updates and replies can be over a minute old.** The sockets hold some 300 KB that's never replaced. A recent read's age doesn't cover the time that its reply spends there.
- **A watch of a cell that the controller never answers gets that controller dropped at every dial,** so it serves nobody. Declare such a cell as a gap.
- **A cell that the controller always refuses spoils the combining around it,** even if nobody asks for it. Declare that as a gap too.
- **A closed tool's remaining writes can be lost, unreported,** to a full line or a shutdown.

## The protocol
A frame is a two-byte size and then that many bytes, the first of which is its kind. Numbers are big-endian, and are shown below with their sizes in bytes. A controller has cells 0 to 65,535, of two bytes each. `x…` repeats to the end of the frame.

| Signing in | Kind and fields |
|-|-|
| A tool's first frame | `01` token (up to 255 bytes) |
| A controller's first frame | `02` token |
| A controller's second frame | `03` largest read:2 (1 to 32,000), number of gaps:2, each gap's first cell:2 and last cell:2, each pair's first cell:2… |
| The relay's welcome | `80` |

A tool may send requests without waiting. Replies come as they're ready, with the tag that the tool chose. A name is a one-byte size and then the controller's name. A request covers 1 to 2,048 cells.

| A tool sends | The relay replies |
|-|-|
| Read: `10` tag:4, name, start:2, count:2 | `90` tag:4, value:2… |
| Recent read: `15` tag:4, name, start:2, count:2, age:2 in milliseconds | The same |
| Write: `11` tag:4, name, start:2, value:2… | `91` tag:4, once the controller has stored it |
| Statistics: `12` tag:4, name | `92` tag:4, trips made:8, trips saved:8 (signed) |
| | or `9e` tag:4, code:1, if the controller refused with that code |
| | or `9f` tag:4, failure:1 |
| Watch: `13` tag:4, name, start:2, count:2, period:2 in milliseconds | `93` tag:4, or `9f` tag:4, failure:1 |
| Stop: `14` the watch's tag:4 | `94` tag:4, even if there's no such watch |

The failures are 1, the controller is offline; 2, a bad range of cells; 3, a forbidden cell; 4, a write to half of a pair; 5, too many requests are waiting, or there are too many watches; 6, the controller was lost after it was sent this write; 7, a period under 10; and 8, this connection has a watch with that tag. **After 6 the write may or may not have happened,** and the same goes for one that has had no reply when your connection ends. After 1 to 5 it hasn't.

A recent read is served at once, with the newest values that the relay has, if each of its cells was on a read trip that set out less than `age` ago. They may be from different trips. Otherwise it's an ordinary read, as it always is with an age of 0. **It never crosses a write,** even one to other cells: it joins the line if a write is waiting for that controller, and uses nothing from before a write that was stored, or from before the controller dialed in.

Between a watch's `93` and its `94` come updates: `95` tag:4, and then `00` value:2…, or `01` failure:1, or `02` the controller's refusal code:1. The first result is always sent, and after that only changes are. Trouble doesn't end a watch. For a tool that reads slowly, a newer result replaces one that the relay hasn't begun to send, but failure 1 is still sent first if the controller was lost meanwhile. A watch is polled at each multiple of its period since the relay started, so watches with the same period share their trips. It's also polled after a write to its cells. A tool may have 1,024 watches, and a controller 4,096.

A tool may close without waiting, and every whole write that reaches the relay is still taken, in order. **But a reset connection can lose bytes on the way.** A tool's system resets it if the tool closes with anything unread, even the welcome, or if a reply or an update arrives after the close. Whatever it had yet to deliver is then lost, which is likely beyond about 64 KB. To send more than that, close just the sending side, and read until the relay closes. Only a reply shows that a write was made.

On SIGTERM the relay takes no more requests, and waits up to 10 seconds for each tool's system to acknowledge the replies that it's owed. It can't see whether the tool has read them. A tool that sends after the relay has gone is reset: Linux still lets it read what had arrived, but some systems don't.

| The relay sends a controller | The controller answers |
|-|-|
| Read: `a0` trip:4, start:2, count:2 | `20` trip:4, value:2… |
| Write: `a1` trip:4, start:2, value:2… | `21` trip:4, once reads will see it |
| | or `2e` trip:4, code:1, to refuse and change nothing |

A controller sends nothing else, and has to stop work on an old connection before it dials in again.

Before it closes a connection, the relay sends `ff` reason:1 if it can. The reasons are 1, a bad frame; 2, a bad token; 3, a bad layout; 4, this controller has dialed in again; 5, too slow; 6, try again later; and 7, shutting down. NOTES.md has the finer rules.

## What's proved and what's tested
**In short,** it's proved for every layout and every order of events that a tool gets exactly its own cells, that a controller is never asked for an illegal read, and that no read crosses a write. Requests, replies, trips and answers are proved to have the fields that this page gives. The code that waits on sockets and clocks is only tested, and that includes timeouts and shutdowns. So is the saving of trips, and so are watches from end to end.

A *request* here is a read, a recent read, a write or a call for statistics. `stet prove --list-claims` prints the claims themselves.

### Proved
- No read trip touches a gap, exceeds the largest read or cuts a pair, and no write touches a gap or half of a pair. A controller's line has one trip under way at a time.
- A read gets exactly the cells that it asked for, with both halves of a pair from one trip. One that waits, and fits in one trip, comes from one trip.
- A read that waits gets cells only from trips that set out after it arrived, and after every earlier write had finished. No write overtakes a read or another write.
- A recent read is served at once if, and only if, no write is waiting or under way and each of its cells was fetched within its age, since the last stored write.
- A line accepts any request that's legal and finds room, and can always start a trip if it's free and something is waiting. It finishes nothing twice, and drops only the reads of a tool that has left and the poll of a watch that has ended. Each reply to a request is queued once, in order, for the tool that asked if that's still connected, and for no other.
- A write's caller is told what the controller said. If the controller is lost, the write that's under way is reported as unconfirmed, and every other request as offline.
- A read is given a refusal only for a trip that it would take alone. That a read which is alone does take those trips is only tested.
- One controller's arrival, trips and loss change no other's line, and a connection that has been replaced can't start or finish a trip.
- A watch has at most one poll in the line, under the same rules as any read, and at most one place in its tool's queue, which holds its newest result.
- Every well-formed request, watch, stop and answer is read as this page says, and no frame can crash a parser. Each answer is checked against its own trip's number.
- A connection is served only if the library's check accepted its token against the list for its own kind, and a controller only under that token's name.

The proofs know a request by its tool and its tag. So if a tool has two waiting with the same tag, they don't say which reply is for which.

**A watch isn't proved from end to end.** It's only tested that the relay polls the watch's own cells, from the controller every time, and that the update has the values that were fetched. Nor is it proved that starting or stopping a watch leaves waiting requests and their replies alone, and the tests cover only part of that.

No index or sum in a line can panic, unless a count overflows. It's checked at run time that a message fits in a frame, and that a tool, a watch, a poll or a controller that's looked up is there. Only a bug could fail those checks, and it would end one connection.

### Only tested
- The scenes in src/scenes/ run the whole relay on a simulated network and clock. They test that it passes each message on, and how it treats peers that are slow, leave or misbehave. They also test the limits, the numbers of the failures, when watches fall due, shutdowns, and that no token is logged. That an age of 0 always gives an ordinary read relies on the clock never going backward.
- Random requests, checked against slow models, test that reads take the fewest trips, that every request gets its turn, and the counts of trips made and saved. They also test that a watch is never left wrong, never goes backward and is told when its controller is lost.
- The scripts in test/ run the built relay on real sockets. run.stet gives it the largest layout, full lines and the most watches, and fails if those slow it down many times over. shutdown.stet stops it while tools are behind, and stalled.stet times a read beside 200 tools that have stopped reading.

## The code
NOTES.md has the rules that must always hold. The code is in src/:

| Files | What they do |
|-|-|
| `span`, `layout`, `plan` | They say which reads are legal, and combine them. |
| `line`, `waiting_read`, `cell_set`, `latest` | They keep one controller's requests in order, and share out its answers. |
| `watch` | It lists the watches, and says when each falls due. |
| `outbox`, `send_queue` | They hold what a tool has yet to be sent. |
| `hub`, hub/ | The hub is the state that connections share. Its parts are for tools, controllers and watches. Nothing up to here waits. |
| `messages`, `wire`, `frames` | They define the messages and their bytes. |
| `session`, `controller`, `tool`, `backlog` | They serve the connections. |
| `shutdown`, `tool_shutdown` | They keep a shutdown's time, and take each tool through it. |
| `main`, `tokens` | They read the settings, and start the relay. |
| scenes/ | It has a file of tests for each subject, and their shared helpers are in scenes/helpers/. |
