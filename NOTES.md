# Notes

## Open questions
None.

## Rules that must always hold
1. The yarn taken from bobbins equals the yarn wound plus the waste, to the centimeter.
2. Two dye lots are never joined.
3. A ball that is short, or has more joins than allowed, is never graded as first quality.
4. No part of a flaw that the limits reject ends up in a ball.
5. A spindle whose yarn is broken winds nothing until the carriage has come, and no spindle is passed over.
6. Asking about other limits changes nothing, and gives what those limits would really have made of the same yarn.
7. An order is packed only with first-quality balls of its own lot and length, within its own joins, and never more than its count. No ball is packed twice.
8. The yarn loaded equals the yarn still on the frame's bobbins, plus the yarn taken, plus the yarn returned, to the centimeter.
9. PACK winds nothing and takes no time. REPORT, BALLS, PIECES and the clock are the same just after it as just before.
10. Nothing leaves the shelf without a PACK.
11. An open order is never forgotten, except by a SHIFT that says `forget` or a restart.
12. A bobbin is refused as `full` only if it would take the shift past one of its limits, and none that would is accepted.

## Other rules
### Winding
- Dye lots are compared exactly, so `Red` and `red` are never joined.
- A short piece is scrapped even when that saves no join, since a spindle doesn't know what will follow. But the piece that fills a ball is kept, however short it is.
- A ball that passes its allowed joins is still wound to its full length.
- After a full ball, the yarn carries on to the next without the carriage and without a join.
- A short ball comes off as soon as the spindle's next bobbin to use is of another lot, or for another order, or changes between an order and stock. Until then, a spindle that has run out keeps its unfinished ball, even for a filled order.
- If a filled order's unfinished ball is scrapped, the spindle stops at the end of that cut. If the ball ends as a second, no other is begun.
- `flaws_passed` counts every flaw that the limits let by, even one whose piece was then scrapped.

### Time and the carriage
- The clock runs while the frame is idle, and begins again at 0 with each shift. With a `--pace`, seconds that were missed while the server was busy or paused are made up as soon as it's free.
- The carriage first acts on a call in the second after it's made, and a spindle begins to wind in the second after its splice.
- Spindles that call in the same second, for whatever reason, or because of the same PACK, line up by address. They go behind all that were already in line, even those that were loaded since the last second.
- A spindle that gives up a bobbin mid-splice and has another keeps the seconds that the carriage has already spent on it. If its splice ended in that very second, it has to call again.
- Balls that are finished in the same second are numbered by address.

### WHATIF
- It holds the yarn fixed, and not the time. So extra waiting for the carriage shows only as a count of cuts, and each DOFF is repeated at the same place in the yarn, even one that found no ball.
- If a spindle gives up its current bobbin and the next at once, for two different orders, the next counts as never loaded, and takes no ball off.

### Requests
- A blank line may have any of Unicode's white space, such as a no-break space, though only ASCII's separates a request's words.
- A LOAD or a MAKE with several mistakes is told first of those in the line itself, which include a spindle that isn't from 1 to 64. Then it's told of an unknown or a filled order, then of a full shift, and last of a spindle that this row doesn't have.
