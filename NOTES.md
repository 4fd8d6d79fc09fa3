# Notes

## Open questions
- **Should flaws that touch be judged as one?** They're judged separately. So under the limit `200x4`, the flaws `5000:250x3 5003:250x3` both pass and can end up in a first-quality ball, though the same yarn written as `5000:250x6` is cut. Judging them together would need a rule for the thickness of two that differ.
- **Should a short piece be scrapped even when that saves no join?** It is, since a spindle doesn't know what will follow. So with 200 m balls and `scrap_below` at 200 m, a flawless bobbin of 399.99 m and then a DOFF give one ball and 199.99 m of scrap, which could have been a short ball.
- **Should the frame's records outlive the server?** SPEC.md describes a simulation and doesn't ask for that, so they're kept in memory, and a restart begins with an empty frame.
- **What does "would have changed" hold fixed?** The yarn, and not the time. Other limits are tried on exactly the yarn that was taken, so the balls and the waste can be compared directly. The extra waiting for the carriage shows only as a count of cuts.
- **What becomes of a ball that passes its allowed joins?** It's wound to its full length and graded second, since a full second is worth more than a short ball.

## Rules that must always hold
1. The yarn taken from bobbins equals the yarn wound plus the waste, to the centimeter.
2. Two dye lots are never joined.
3. A ball that is short, or has more joins than allowed, is never graded as first quality.
4. No part of a flaw that the limits reject ends up in a ball.
5. A spindle whose yarn is broken winds nothing until the carriage has come, and no spindle is passed over.
6. Asking about other limits changes nothing, and gives what those limits would really have made of the same yarn.

## Other rules
- A flaw is judged once, by the limits in force when its start is reached. Flaws that touch are judged separately.
- Dye lots are compared exactly, so `Red` and `red` are never joined.
- A short ball comes off as soon as a bobbin of another lot is the spindle's next to use. Until then, a spindle that has run out keeps its unfinished ball.
- After a full ball, the yarn carries on to the next without the carriage and without a join.
- The piece that fills a ball is kept, however short it is.
- `flaws_passed` counts every flaw that the limits let by, even one whose piece was then scrapped.
- WHATIF repeats each DOFF at the same place in the yarn, even one that found no ball.
- The clock runs while the frame is idle, and begins again at 0 with each shift.
- With a `--pace`, seconds that were missed while the server was busy or paused are made up as soon as it's free.
- A spindle begins to wind in the second after its splice, and the carriage first acts on a call in the second after it's made. Spindles that call in the same second line up by address, and balls that are finished in the same second are numbered by address.
