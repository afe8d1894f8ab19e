# Shared line to a controller
A binary TCP relay that lets many tools share slow machine controllers. Each controller dials in and declares its largest read, its forbidden gaps and its two-cell values (*pairs*). The relay sends it one request (a *trip*) at a time. Reads that pile up meanwhile are combined into a few legal ones, and each caller gets its own cells back. Writes keep their order, and no read crosses one.

## Running it
    stet build
    export TOOL_TOKENS=panel:tool-token-0123456789
    export CONTROLLER_TOKENS=press:press-token-0123456789
    tmp/main --listen 127.0.0.1:5020

Each variable is a comma-separated list of `name:token`, and tools call a controller by the name beside its token. Use random tokens, and a network that you trust, since nothing is encrypted. `--timeout 5s` sets how long a controller has to answer. Nothing is saved to disk.

In another terminal, `python3 demo.py` plays a controller and a tool, and prints:

    read 1: [100, 101]
    read 2: [105, 106, 107]
    write 3: done
    read 4: [999, 101]
    3 trips, 1 saved

## The protocol
A frame is a two-byte size and then that many bytes, the first of which is its kind. Numbers are big-endian, and are shown below with their sizes in bytes. A controller has cells 0 to 65,535, of two bytes each. `x…` repeats to the end of the frame.

| Signing in | Kind and fields |
|-|-|
| A tool's first frame | `01` token (up to 255 bytes) |
| A controller's first frame | `02` token |
| A controller's second frame | `03` largest read:2 (1 to 32,000), number of gaps:2, each gap's first cell:2 and last cell:2, each pair's first cell:2… |
| The relay's welcome | `80` |

A tool may send requests without waiting. Replies come as they're ready, with the tag that the tool chose. A name is a one-byte size and then the controller's name. A request covers 1 to 2,048 cells.

| A tool sends | The relay replies |
|-|-|
| Read: `10` tag:4, name, start:2, count:2 | `90` tag:4, value:2… |
| Write: `11` tag:4, name, start:2, value:2… | `91` tag:4, once the controller has stored it |
| Statistics: `12` tag:4, name | `92` tag:4, trips made:8, trips saved:8 (signed) |
| | or `9e` tag:4, code:1, if the controller refused with that code |
| | or `9f` tag:4, failure:1 |

The failures are 1, the controller is offline; 2, a bad range of cells; 3, a forbidden cell; 4, a write to half of a pair; 5, too many requests are waiting; and 6, the controller was lost after it was sent this write. **After 6 the write may or may not have happened,** and the same goes for one that's unanswered when your connection ends. After 1 to 5 it hasn't.

| The relay sends a controller | The controller answers |
|-|-|
| Read: `a0` trip:4, start:2, count:2 | `20` trip:4, value:2… |
| Write: `a1` trip:4, start:2, value:2… | `21` trip:4, once reads will see it |
| | or `2e` trip:4, code:1, to refuse and change nothing |

A controller sends nothing else, and has to stop work on an old connection before it dials in again.

Before it closes a connection, the relay sends `ff` reason:1 if it can. The reasons are 1, a bad frame; 2, a bad token; 3, a bad layout; 4, this controller has dialed in again; 5, too slow; 6, try again later; and 7, shutting down. NOTES.md has the finer rules.

## What's proved
These hold for a controller's line of waiting requests (src/line.stet), for every layout and order of events:
- No read that it makes touches a gap, exceeds the largest read or cuts a pair, and a long read never pauses inside a pair. No write touches a gap or half of a pair.
- A caller gets exactly the cells it asked for, each with the value that was fetched from that address.
- A read gets cells only from trips that set out after it arrived, and after every earlier write had finished. No write overtakes a read or another write, and one is confirmed only when the controller says that it's stored.
- There's one trip at a time, and one can always start if none is under way and something is waiting.
- No request is answered twice or lost, apart from the reads of a tool that has left. If the controller is lost during a write, that write is reported as unconfirmed.

It's also proved that no frame can crash a parser.

## What's only tested
- Everything between the sockets and the line: the bytes of each message, tokens, getting each reply to the right tool, timeouts, reconnecting and shutdown. These run on a simulated network, and the routing is also compared with a model on random requests.
- That a batch of short reads takes the fewest trips possible, that every request gets its turn, that a refusal goes only to those who caused it, and the count of trips saved.
- test/run.stet runs the built relay with 100 tools, the largest layout, and a line full of the longest reads and writes.

## The code
In src/, `span` and `layout` say which reads are legal, `plan` combines them, and `waiting_read` and `line` keep the order and slice the answers. None of those waits. `hub` is the state that connections share, and `session`, `tool` and `controller` serve the connections, using `frames`, `wire` and `messages`.
