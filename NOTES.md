# Notes

## Open questions
None.

## Rules that must always hold
1. The yarn taken from bobbins equals the yarn wound plus the waste, to the centimeter.
2. Two dye lots are never joined.
3. A ball that is short, or has more joins than allowed, is never graded as first quality.
4. No part of a flaw that the limits reject ends up in a ball.
5. A spindle whose yarn is broken winds nothing until the carriage has come, and no spindle is passed over.
6. Asking about other limits changes nothing, and gives what those limits would really have made of the same yarn.
7. An order is packed only with first-quality balls of its own lot and length, within its own joins, and never more than its count. No ball is packed twice.
8. The yarn loaded equals the yarn still on the frame's bobbins, plus the yarn taken, plus the yarn returned, to the centimeter.
9. PACK winds nothing and takes no time. REPORT, BALLS, PIECES and the clock are the same just after it as just before.
10. Nothing leaves the shelf without a PACK.
11. An open order is never forgotten, except by a SHIFT that says `forget` or a restart.
12. A bobbin is refused as `full` only if it would take the shift past one of its limits, and none that would is accepted.

## Other rules
- A flaw is judged once, by the limits in force when its start is reached. Flaws that touch are judged separately.
- Dye lots are compared exactly, so `Red` and `red` are never joined.
- A short ball comes off as soon as the spindle's next bobbin to use is of another lot, or for another order, or changes between an order and stock. Until then, a spindle that has run out keeps its unfinished ball, even for a filled order.
- A short piece is scrapped even when that saves no join, since a spindle doesn't know what will follow.
- A ball that passes its allowed joins is wound to its full length, and graded second.
- After a full ball, the yarn carries on to the next without the carriage and without a join.
- The piece that fills a ball is kept, however short it is.
- `flaws_passed` counts every flaw that the limits let by, even one whose piece was then scrapped.
- WHATIF holds the yarn fixed, and not the time, so extra waiting for the carriage shows only as a count of cuts.
- WHATIF repeats each DOFF at the same place in the yarn, even one that found no ball.
- The clock runs while the frame is idle, and begins again at 0 with each shift.
- With a `--pace`, seconds that were missed while the server was busy or paused are made up as soon as it's free.
- A spindle begins to wind in the second after its splice, and the carriage first acts on a call in the second after it's made. Spindles that call in the same second line up by address, and balls that are finished in the same second are numbered by address.
- A spindle that calls because it gave up a bobbin lines up by address with that second's other callers. It has to call even if its splice ended in that very second.
- A spindle that gives up a bobbin mid-splice and has another keeps the seconds that the carriage has already spent on it.
- If a spindle gives up its current bobbin and the next at once, for two different orders, WHATIF counts the next as never loaded, and it takes no ball off.
- A filled order's yarn is taken only to finish a ball or a cut. If the unfinished ball is scrapped, the spindle stops at the end of that cut, and if it ends as a second, no other is begun.
- A LOAD or a MAKE for an unknown or a filled order is told so before it's told that the shift is full.
- A blank line may have any of Unicode's white space, such as a no-break space, though only ASCII's separates a request's words.
- PACK passes over a ball with more joins than the order allows, and leaves it on the shelf. An order's `scrap_below` doesn't matter to it.
- A second is never on the shelf, even for an order that would allow its joins.
- Spindles that call because of a PACK go behind all that are already in line, even those that were loaded since the last second.
