# Notes

## Open questions
SPEC.md is a brief, so these were decided here. The owner may want them otherwise.
- **Who may connect?** The spec doesn't say, but a write moves a machine, so every tool and controller needs a token. Any tool may read and write any controller.
- **How near is "nearby"?** Any distance that fits in one legal read. So the relay reads cells that nobody asked for, and a controller has to declare a cell as a gap if reading it has a side effect.
- **What if a caller names half of a two-cell value?** A read gets the half that it asked for, cut from a read of the whole value. A write is refused, since it would leave a value that nobody chose.
- **Is there a largest write?** A controller declares only its largest read. A write is never split or combined, and the controller may refuse one that's too large for it.

## Rules that must always hold
1. I get exactly the cells that I asked for, and never someone else's answer.
2. Both halves of a two-cell value come from one read.
3. My controller is never asked for a forbidden cell, or for more than its largest read, and gets one request at a time.
4. Once a write is confirmed, no read that's sent afterward returns data from before it.
5. Writes reach the controller once each, in the order they arrived, and no read crosses a write in either direction.
6. Every request gets one answer while I stay connected, and I'm never told that a write failed if it may have happened.

## Other rules
