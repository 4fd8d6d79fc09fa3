# Yarn Winding Frame
This server simulates a row of yarn winders, for a mill whose customers dislike finding joins in a ball. The mill's software connects over TCP, loads bobbins of yarn and polls the spindles. Each spindle cuts the bad flaws out of its yarn, waits for the row's one splicing carriage, and winds balls of a set length, for stock or for shops' orders. The frame reports its balls and its waste, and what other flaw limits would have made of the same yarn.

## A first session
Build the server and start it:

    stet build
    tmp/main --port 7000 --spindles 4 --pace 0

With `--pace 0`, time passes only when you send RUN, so you'll get just the replies below. Connect from another terminal with a program such as `nc 127.0.0.1 7000`, and send the lines marked `>`, without the mark.

Give spindle 1 a bobbin with 300 m of yarn, of the dye lot `rust-2`. Every length is in centimeters. The yarn has two flaws, and the first, `1200:400x5`, starts 1,200 cm along it and is 400% of the normal thickness for 5 cm.

    > LOAD 1 rust-2 30000 1200:400x5 9000:150x8
    OK bobbin=1

Run the frame for eight seconds, and look at the spindle. It has wound 1,200 cm, has cut out that flaw as 5 cm of waste, and is waiting for the carriage to join the ends.

    > RUN 8
    OK clock=8 balls=0
    > POLL 1
    OK status=waiting lot=rust-2 bobbins=1 left=28795 ball_length=1200 ball_joins=0 taken=1205 wound=1200 waste=5

Let it finish. It has made one ball of 200 m, which has a join where the flaw was. One join is allowed, so the ball is first quality.

    > RUN 100
    OK clock=108 balls=1
    > BALLS
    OK lines=1
    ball=1 spindle=1 lot=rust-2 length=20000 joins=1 grade=first

The report accounts for all 30,000 cm. Apart from the ball and the waste, 9,995 cm are still on the spindle, as the start of the next ball. The second flaw was mild enough to pass.

    > REPORT
    OK taken=30000 wound=29995 waste=5 first=1 second=0 short=0 joins=1 in_balls=20000 on_spindles=9995 cut_out=5 scrap=0 flaws_cut=1 flaws_passed=1

Ask what a stricter limit would have done. Cutting out every place of 150% or more would have taken both flaws, and the extra join would have made the ball second quality.

    > WHATIF 150x1
    OK taken=30000 wound=29987 waste=13 first=0 second=1 short=0 joins=2 in_balls=20000 on_spindles=9987 cut_out=13 scrap=0 flaws_cut=2 flaws_passed=0

Now take an order. The shop `ann` wants two `red` balls of 1,200 cm with no joins. A bobbin is for order 1 if it has `#1` in place of its lot. The spindle stops once both balls are packed, and the 2,600 cm that it didn't need are returned.

    > ORDER ann red 2 1200 0 0
    OK order=1
    > LOAD 2 #1 5000
    OK bobbin=2
    > RUN 60
    OK clock=168 balls=3
    > ORDERS
    OK lines=1
    order=1 shop=ann lot=red count=2 status=filled packed=2 spare=0 second=0 short=0 taken=2400 waste=0 returned=2600

### Options
| Option | What it sets |
|-|-|
| `--port` | The port to listen on, at 127.0.0.1. It has to be given. |
| `--spindles` | How many spindles the row has, from 1 to 64. The default is 12. |
| `--pace` | How many simulated seconds pass in each real one, from 0 to 3,600. The default is 1. |

If an option is wrong, the server names it and exits with code 2.

## How it winds
- **Flaws.** The limit `200x4` rejects a flaw of 200% or more that's at least 4 cm long, and `60x10` rejects one of 60% or less that's at least 10 cm long. The limits begin as `300x1 200x4 140x40 60x10`. A flaw is judged once, by the limits in force when its start is reached, and is cut out exactly if any of them rejects it.
- **The carriage.** A spindle takes 500 cm a second. After a cut, and for each new bobbin, it waits for the carriage. The carriage serves spindles in the order they called, and takes a second to move one place and four to splice.
- **Few joins.** When the yarn is cut or runs out, the ball's last piece is unwound as scrap if it's shorter than `scrap_below`. So flaws that are close together cost one join, and one near the start of a ball costs none. With `scrap_below` at the ball's length, no ball has a join.
- **Grades.** A full ball is `first` quality, or `second` if it has more joins than allowed. A ball is `short` if it came off early, for a change of dye lot or of order, or by DOFF.

## Orders
A shop orders so many first-quality balls of one lot. An order has three settings of its own, which are the ball's length, the allowed joins and `scrap_below`, and its bobbins are wound, scrapped and graded by those. Other bobbins are for stock, and go by the shift's settings.

- **Packing.** An order's first-quality balls are `packed` as they're finished, until it has its count and is `filled`. Later ones are `spare`. Within a second, spindles act in order of address.
- **The shelf.** Spare balls and first-quality stock lie on the shelf until a PACK tops up an order with them. A second or a short ball is never there. PACK takes those of the order's lot and length that are within the order's joins, lowest number first, until the order is filled. It ignores `scrap_below`, and doesn't judge a ball's flaws again by newer limits. A spare ball that's packed stops counting in the `spare` of the order that it was wound for, but its yarn stays in that order's `taken`.
- **Giving up bobbins.** A spindle takes a filled order's yarn only to finish a ball or a cut that it has begun, and stops at the very centimeter where it has neither. At the end of that second it gives up all its bobbins for the order. If a PACK fills the order, a spindle with nothing to finish gives them up at once. The yarn on them is `returned`, and is neither taken nor waste.
- **The carriage's line.** A spindle that's left empty leaves the line, even mid-splice. One that gave up its current bobbin and has another keeps its place, or calls if it had none.
- **Reports.** REPORT, BALLS and POLL cover orders and stock together. WHATIF winds each bobbin by the settings that it was loaded for, and never fills or stops an order. It counts a bobbin that was given up as having run out there, or as never loaded if it was still queued.

## Before you write a client
- **Read every reply before you hang up,** even if you send a whole file at once. Otherwise its later lines may never be carried out.
- **An ORDER, a LOAD, a MAKE or a PACK can't be undone.** If a reply is lost, look at POLL before you repeat a LOAD or a MAKE, since each one adds a bobbin, and at ORDERS before you repeat an ORDER.
- **After a PACK, list PACKED from the start,** since a PACK can add balls with lower numbers than those you've seen. Another client may have sent one, so check the count of balls that you listed against the order's `packed`, and list them again if it differs.
- **Write one thick or thin place as one flaw.** Flaws that touch are judged separately.
- **A bobbin that's shorter than `scrap_below` can all go to waste,** even if it has no flaw.
- **Nothing is saved.** A restart loses everything, and a SHIFT forgets the last shift's balls, orders and shelf.
- **There's no sign-in.** Any program on the same machine can send any request.
- **The server may close your connection.** It does so after `ERR unknown` or `ERR long`, when a line takes over 30 seconds to arrive, and after five silent minutes. A line that isn't finished is never carried out.

## The protocol
A request is one line. The reply is `OK` with any fields, or `ERR WORD explanation`, in which case nothing changed. A field with no value is `*`. A line that's empty or has only white space gets `OK`, and changes nothing.

A listing is `OK lines=N` and then N lines, 100 at most. To get more, pass the last number that you saw as AFTER.

| Request | What it does |
|-|-|
| `SHIFT BALL_LENGTH MAX_JOINS SCRAP_BELOW [forget]` | Begins a shift, and forgets all of the last one but its limits, including filled orders and the shelf. It's refused if the frame has yarn on it (`ERR loaded` or `ERR unfinished`), or else if an order is open (`ERR open`). End the line with `forget` to drop open orders on purpose. The server starts with `20000 1 1000` |
| `LIMITS [LIMIT… \| none]` | Shows the flaw limits, or sets up to 16 |
| `ORDER SHOP LOT COUNT BALL_LENGTH MAX_JOINS SCRAP_BELOW` | Places an order, and replies with its number, from 1 in each shift |
| `LOAD SPINDLE LOT LENGTH [FLAW…]` | Gives a spindle a bobbin, to follow those that it has. Spindles are numbered from 1. LOT is `#N` for order N, which mustn't be filled |
| `MAKE SPINDLE LOT LENGTH FLAW_COUNT SEED` | The same, with flaws made up from the seed |
| `RUN SECONDS` | Runs the frame for up to 86,400 seconds, and replies with the clock and the shift's number of balls |
| `DOFF SPINDLE` | Takes the unfinished ball, if any, off a spindle that has run out of yarn |
| `PACK ORDER` | Tops up an order that isn't filled from the shelf. It replies with how many balls it `added`, which may be 0, and how many the order now has `packed` |
| `POLL SPINDLE` | Shows whether it's `empty`, `waiting` or `winding`, the bobbins and yarn that it has left, its unfinished ball and its totals |
| `FRAME` | Shows the clock, the shift's settings, the carriage, its line of `calls`, and the seconds that spindles have `waited` in all |
| `REPORT` | Shows the shift's totals. `wound` is `in_balls` plus `on_spindles`, `waste` is `cut_out` plus `scrap`, and `joins` counts those in finished balls |
| `WHATIF LIMIT… \| none` | Shows the REPORT that these limits would have given for the yarn taken so far, had they been in force all shift |
| `BALLS [AFTER]` | Lists the finished balls |
| `PIECES BALL [AFTER]` | Lists where each piece of a ball came from |
| `ORDERS [AFTER]` | Lists the orders, each with its balls and yarn on all spindles |
| `PACKED ORDER [AFTER]` | Lists an order's packed balls as BALLS does, including those from the shelf. AFTER is a ball's number |

### Errors
| Word | What it means |
|-|-|
| `unknown` | The line is neither a command nor blank. Commands are in capitals. |
| `args` | The command has the wrong number of arguments. |
| `bad` | An argument is malformed or out of range. |
| `misplaced` | A bobbin's flaws overlap, or run past its end. |
| `missing` | There's no such spindle, ball or order. |
| `filled` | A LOAD, a MAKE or a PACK is for an order that has been filled. |
| `loaded` | A SHIFT or a DOFF came while there was still yarn to wind. |
| `unfinished` | A SHIFT came while a spindle had an unfinished ball, which DOFF takes off. |
| `open` | A SHIFT without `forget` came while an order was open. |
| `full` | The shift has no room for this bobbin, or for another order. |
| `long` | The line is over 32 KB. |
| `busy` | The server is too busy for another connection or WHATIF. |

### Limits
- A lot or a shop is up to 32 letters, digits and hyphens.
- A bobbin has up to 10 km of yarn and 1,000 flaws, which can't overlap. A seed is from 0 to 2^56.
- A flaw's or a limit's thickness is from 1% to 1,000%, but not 100%.
- A ball is from 10 m to 10 km, and may be allowed up to 1,000 joins. `scrap_below` is up to 10 km.
- An order is for 1 to 200,000 balls, and a shift may have 1,000 orders.
- A shift may load 10,000 bobbins, 500,000 flaws, and yarn for 200,000 balls, with each order's yarn and stock's rounded up to whole balls. Returned yarn stops counting toward the balls at once, but its bobbins and their flaws still count.

## What's proved
`stet prove` shows that these rules hold for every input. The proofs cover the frame and its records, and not the reading of requests or the wording of replies. They don't rule out a panic, which drops the change that it's in.

**No yarn goes missing.**
- The yarn taken is the yarn wound plus the waste, for each spindle, the whole frame and each WHATIF.
- The yarn loaded is what's still on bobbins plus what was taken or returned, for each spindle and each order.

**A ball is what it's said to be.**
- All of its yarn is of one dye lot, and was loaded for the same order or for stock.
- It's first quality exactly when it has the full length and no more joins than its order allows, or than the shift does if it's stock.
- Each of its pieces is one unbroken run from one of its spindle's bobbins, so every cut or change of bobbin inside it counts as a join. No two bobbins of a shift have the same number.
- Exactly the flaws that the limits reject when they're reached are cut out, and no part of one is in any ball. Limits that reject a flaw also reject a longer or more extreme one.

**The reports are true.**
- BALLS and PIECES draw on just the balls that the spindles made, each once, and REPORT's figures for balls are their totals.
- If the limits haven't changed since the shift's first flaw, every figure of REPORT is what the rules of winding, scrapping and grading make of the yarn taken. src/plain.stet states those rules.
- WHATIF changes nothing, and gives what those rules make of the same yarn under the limits tried. So it matches a real shift under those limits that has the same bobbins, settings and DOFFs, and stops each bobbin at the same place. With orders, a real shift might stop sooner or later.
- PACKED finds just the order's balls, each once and in order. An order's `packed`, `spare`, `second` and `short` count its balls rightly.

**A shop gets what it ordered.**
- An order gets only first-quality balls of its own lot and length, within its own joins, and never more than its count. No ball is packed for two orders.
- Every first that's wound for an order is packed until the order is filled.
- PACK is refused only for an unknown or a filled order. It packs the shelf's suitable balls, lowest number first, until the order is filled or there are no more, and `added` counts them.
- PACK changes no ball, no figure of REPORT and not the clock. Nothing else takes a ball off the shelf during a shift.
- No more yarn can be loaded for a filled order. A spindle that has no ball or cut of it to finish when its turn comes takes none of its yarn, and gives up its bobbins by the end of that second, or at once after a PACK. No other bobbin is ever given up.

**A shift keeps to what it was told.**
- Only a SHIFT that says `forget` loses an open order. Through any other command, the order keeps its number and has no fewer balls.
- A SHIFT is refused exactly when there's yarn on the frame, or an order is open and it doesn't say `forget`. A new shift has no bobbins, balls or orders.
- The settings are those that SHIFT or ORDER gave, and the limits are those that LIMITS gave.
- A bobbin for stock or an open order is refused as `full` exactly when it would take the shift past a limit. Otherwise it's accepted, if its spindle exists.

**Spindles take their turns.**
- RUN works through every second that it's asked for. A winding spindle takes 500 cm a second, until it reaches the end of a cut or a bobbin, or has no more to do for a filled order.
- After a cut, or with a new bobbin, a spindle takes no yarn until the carriage has come.
- Each waiting spindle is in line exactly once. New callers go to the back, and the others keep their places.
- The carriage serves only the first in line, from beside it, and each second of its work brings that splice a second closer.

## What's only tested
- Reading a request, passing it to the frame and writing the reply are only tested. So are made-up bobbins and the options, including `--pace`.
- So are POLL's `lot`, `left` and `ball_joins`, FRAME's `carriage` and `waited`, and an order's `waste`.
- It's only tested that no two pieces name the same yarn.
- If the limits changed part-way through a shift, its scrapping and its counts of flaws are only tested.
- How much of the yarn taken was each order's is only tested. That decides how the order's yarn divides between `taken` and `returned`, and how much room the shift has.
- It's only tested that a spindle stops for a filled order at the very centimeter, and which of the bobbins that it gave up WHATIF counts as never loaded.
- It's only tested that a splice takes four seconds, and that the carriage keeps its place and its progress when bobbins are given up.
- The order of spindles that call in the same second, or for the same PACK, is only tested.

`stet test --scripts` runs the tests, which include the session above. Besides worked examples, they compare random shifts reply by reply with a slow model that has its own clock and carriage. Those shifts have changes of limits, orders and PACK, and some are nearly full. The script test/run.stet runs the built server at its largest sizes, and with 64 clients at once.

## The code
These are in src/, in the order that a request passes through them.

| Where | What's there |
|-|-|
| main, talk | These start the server and handle each connection. |
| protocol, made_up, rejection | These read a line, make up a bobbin's flaws and list the errors. |
| requests, packed | These carry out a request, find a page of PACKED and word the reply. |
| state, room, shelf, ledger | These hold the shift that all clients share, decide what it has room for and top up orders. A ledger is a list that's cheap to copy. |
| frame, carriage, orders | These run the row a second at a time, with its carriage and its book of orders. |
| giving_up/ | This is how the frame and each spindle give up a filled order's bobbins. |
| spindle, balls, tally | These wind yarn into balls, grade them and count where the yarn went. |
| feed, yarn, limits | These draw the yarn off a bobbin and judge its flaws. |
| what_if, history | These wind each spindle's yarn again under other limits. |
| plain, proofs/ | These are only for claims. plain states the rules of winding a centimeter at a time. |

Tests are in the .tests files. client.tests has the helpers that send requests, model.tests is the slow model, and random_shifts.tests compares the program with it. The model and src/plain.stet are kept apart from the spindle that they check, so a change to how a spindle winds has to be made in all three. NOTES.md has the rules that must always hold, and the finer ones that this page leaves out.
