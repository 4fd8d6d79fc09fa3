# Yarn Winding Frame
A simulated row of yarn winders, which a mill's software loads and polls over TCP. Each spindle cuts the bad flaws out of its yarn, waits for the row's one splicing carriage, and winds balls of a set length, for stock or for shops' orders. The frame reports its balls and its waste, and what other flaw limits would have made of the same yarn.

    stet build
    tmp/main --port 7000 --spindles 4 --pace 0

`--spindles` is from 1 to 64 (12 by default). `--pace` is how many simulated seconds pass in each real one, up to 3,600 (1 by default). With 0, only RUN moves the frame, so a session always gives the same replies. The server listens on 127.0.0.1, has no sign-in, and keeps its records in memory.

Connect with a program such as `nc 127.0.0.1 7000`, and send the lines marked `>`, without the mark:

    > LOAD 1 rust-2 30000 1200:400x5 9000:150x8
    OK bobbin=1
    > MAKE 2 moss-7 1000000 120 1
    OK bobbin=2
    > RUN 8
    OK clock=8 balls=0
    > POLL 1
    OK status=waiting lot=rust-2 bobbins=1 left=28795 ball_length=1200 ball_joins=0 taken=1205 wound=1200 waste=5
    > RUN 3600
    OK clock=3608 balls=50
    > PIECES 1
    OK lines=1
    piece=1 bobbin=2 start=0 length=20000
    > BALLS 48
    OK lines=2
    ball=49 spindle=2 lot=moss-7 length=20000 joins=1 grade=first
    ball=50 spindle=2 lot=moss-7 length=20000 joins=0 grade=first
    > REPORT
    OK taken=1030000 wound=1026830 waste=3170 first=47 second=3 short=0 joins=21 in_balls=1000000 on_spindles=26830 cut_out=487 scrap=2683 flaws_cut=24 flaws_passed=98
    > WHATIF 400x1 260x5 170x60 45x30
    OK taken=1030000 wound=1029979 waste=21 first=50 second=0 short=0 joins=4 in_balls=1000000 on_spindles=29979 cut_out=21 scrap=0 flaws_cut=5 flaws_passed=117

## How it winds
Lengths are in centimeters, and thickness is a percentage of normal.

- **Flaws.** `1200:400x5` starts 1,200 cm along its bobbin, and is 400% thick for 5 cm. The limit `200x4` rejects a flaw of 200% or more that's at least 4 cm long, and `60x10` one of 60% or less that's at least 10 cm long. A flaw that any limit rejects is cut out exactly. One thick or thin place must be written as one flaw, since touching flaws are judged separately. The limits begin as `300x1 200x4 140x40 60x10`.
- **The carriage.** A spindle takes 500 cm a second. After a cut, and for each new bobbin, it waits for the carriage. That serves spindles in the order they called, and takes a second to move one place and four to splice.
- **Few joins.** When the yarn is cut or runs out, the ball's last piece is unwound as scrap if it's shorter than `scrap_below`. So flaws that are close together cost one join, and one near the start of a ball costs none. With `scrap_below` at the ball's length, no ball has a join. A bobbin that's shorter than `scrap_below` can all go to waste, even if it has no flaw.
- **Grades.** A full ball is `first` quality, or `second` if it has more joins than allowed. A ball is `short` if it came off early, for a change of dye lot or of order, or by DOFF.

## Orders
A shop orders so many first-quality balls of one lot. A bobbin that's loaded with `#N` for its lot is for order N, and is wound, scrapped and graded by that order's three settings. Other bobbins are for stock, and go by the shift's. On a fresh server:

    > ORDER ann red 2 1200 0 0
    OK order=1
    > LOAD 1 #1 5000
    OK bobbin=1
    > RUN 9
    OK clock=9 balls=2
    > ORDERS
    OK lines=1
    order=1 shop=ann lot=red count=2 status=filled packed=2 spare=0 second=0 short=0 taken=2400 waste=0 returned=2600

- **Packing.** An order's first-quality balls are `packed` as they're finished, until it has its count and is `filled`. Later ones are `spare`. Within a second, spindles act in order of address.
- **The shelf.** Spare balls and first-quality stock lie on the shelf until a PACK tops up an order with them. It takes those of the order's lot and length that are within the order's joins, lowest number first, until the order is filled. It doesn't judge a ball's flaws again by newer limits. A spare ball that's packed stops counting in the `spare` of the order that it was wound for, but its yarn stays in that order's `taken`.
- **Stopping.** A spindle takes a filled order's yarn only to finish a ball or a cut that it has begun, and stops at the very centimeter where it has neither. At the end of that second it gives up all its bobbins for the order. If a PACK fills the order, a spindle with nothing to finish gives them up at once. The yarn on them is `returned`, and is neither taken nor waste.
- **The carriage's line.** A spindle that's left empty leaves the line, even mid-splice. One that gave up its current bobbin and has another keeps its place, or calls if it had none.
- **Reports.** REPORT, BALLS and POLL cover orders and stock together. WHATIF winds each bobbin by the settings that it was loaded for, and never fills or stops an order. It counts a bobbin that was given up as having run out there, or as never loaded if it was still queued.

## The protocol
A request is one line. The reply is `OK` with any fields, or `ERR WORD explanation`, in which case nothing changed (src/rejection.stet lists the words). A line that's empty or has only white space gets `OK`, and changes nothing. A field with no value is `*`. A listing is `OK lines=N` and then N lines, 100 at most. Pass the last number that you saw as AFTER to get more. But a PACK can add balls with lower numbers than those you've seen, so **after a PACK, list PACKED from the start.** Another client may have sent one, so check the count of balls that you listed against the order's `packed`, and list them again if it differs.

| Request | What it does |
|-|-|
| `SHIFT BALL_LENGTH MAX_JOINS SCRAP_BELOW [forget]` | Begins a shift, and forgets all of the last one but its limits, including filled orders and the shelf. It's refused if the frame has yarn on it (`ERR loaded` or `ERR unfinished`), or else if an order is open (`ERR open`). End the line with `forget` to drop open orders on purpose. The server starts with `20000 1 1000` |
| `LIMITS [LIMIT… \| none]` | Shows the flaw limits, or sets up to 16 |
| `ORDER SHOP LOT COUNT BALL_LENGTH MAX_JOINS SCRAP_BELOW` | Places an order, and replies with its number, from 1 in each shift |
| `LOAD SPINDLE LOT LENGTH [FLAW…]` | Gives a spindle a bobbin, to follow those that it has. Spindles are numbered from 1. LOT is `#N` for order N, which mustn't be filled |
| `MAKE SPINDLE LOT LENGTH FLAW_COUNT SEED` | The same, with flaws made up from the seed |
| `RUN SECONDS` | Runs the frame for up to 86,400 seconds, and replies with the clock and the shift's number of balls |
| `DOFF SPINDLE` | Takes the unfinished ball, if any, off a spindle that has run out of yarn |
| `PACK ORDER` | Tops up an order that isn't filled from the shelf. It replies with how many balls it `added`, which may be 0, and how many the order now has `packed` |
| `POLL SPINDLE` | Shows whether it's `empty`, `waiting` or `winding`, the bobbins and yarn that it has left, its unfinished ball and its totals |
| `FRAME` | Shows the clock, the shift's settings, the carriage, its line of `calls`, and the seconds that spindles have `waited` in all |
| `REPORT` | Shows the shift's totals. `wound` is `in_balls` plus `on_spindles`, `waste` is `cut_out` plus `scrap`, and `joins` counts those in finished balls |
| `WHATIF LIMIT… \| none` | Shows the REPORT that these limits would have given for the yarn taken so far, had they been in force all shift |
| `BALLS [AFTER]` | Lists the finished balls |
| `PIECES BALL [AFTER]` | Lists where each piece of a ball came from |
| `ORDERS [AFTER]` | Lists the orders, each with its balls and yarn on all spindles |
| `PACKED ORDER [AFTER]` | Lists an order's packed balls as BALLS does, including those from the shelf. AFTER is a ball's number |

A lot or a shop is up to 32 letters, digits and hyphens. A bobbin has up to 10 km of yarn and 1,000 flaws, which can't overlap. A flaw's or a limit's thickness is from 1% to 1,000%, but not 100%. A seed is from 0 to 2^56. A ball is from 10 m to 10 km, and may be allowed up to 1,000 joins, and `scrap_below` is up to 10 km. An order is for 1 to 200,000 balls. A shift may have 1,000 orders, and may load 10,000 bobbins, 500,000 flaws, and yarn for 200,000 balls, with each order's yarn and stock's rounded up to whole balls. An order's `returned` yarn stops counting toward the balls as soon as it's returned, but those bobbins and their flaws still count.

The server closes a connection after a line that's neither a command nor blank or is over 32 KB, when a line takes over 30 seconds to arrive, and after five silent minutes. A line that isn't finished is never carried out. **Read every reply before you hang up,** even if you send a whole file at once, since later lines may otherwise never be carried out.

An ORDER, a LOAD, a MAKE or a PACK can't be undone. If a reply is lost, POLL before you repeat a LOAD or a MAKE, since each one adds a bobbin, and look at ORDERS before you repeat an ORDER.

## What's proved
The proofs cover the frame and its records. Reading a request, passing it to the frame and writing the reply are only tested. The proofs don't rule out a panic, which drops the change that it's in.

- **The balance.** The yarn taken is the yarn wound plus the waste, for each spindle, the whole frame and each WHATIF. The yarn loaded is what's still on bobbins plus what was taken or returned, for each spindle and each order.
- **Pieces.** Each piece of a ball is one unbroken run from one of its spindle's bobbins, so every cut or change of bobbin inside a ball counts as a join. No two bobbins of a shift have the same number.
- **Dye lots.** All of a ball's yarn comes from bobbins of one dye lot, which were all for the same order or all for stock.
- **Grades.** A ball is first quality exactly when it has its full length and no more joins than allowed. It goes by the settings of the order that it was wound for, or by the shift's if it's stock.
- **Packing.** An order gets only first-quality balls of its own lot and length, within its own joins, and never more than its count. Every first that's wound for it is packed until it's filled. No ball is packed for two orders.
- **An order's balls.** PACKED finds just the balls packed for the order, each once and in order, and `packed` counts them. `second`, `short` and `spare` count the other balls that were wound for it, apart from spares that another order has taken.
- **PACK.** It's refused only for an unknown or a filled order. Otherwise it packs the shelf's suitable balls, lowest number first, until the order is filled or there are no more, and `added` counts them. It changes no ball, no figure of REPORT and not the clock. Only PACK takes a ball off the shelf, though SHIFT forgets the whole shelf.
- **Open orders.** Only a SHIFT that says `forget` loses one. Through any other command, it keeps its number and has no fewer balls. A SHIFT is refused exactly when there's yarn on the frame, or an order is open and it doesn't say `forget`, and then it changes nothing.
- **Filled orders.** No more yarn can be loaded for one. A spindle that has no ball or cut of it to finish when its turn comes takes none of its yarn. Such a spindle gives up the order's bobbins by the end of that second, or at once after a PACK. No other bobbin is ever given up.
- **Room.** A bobbin for stock or an open order is refused as `full` exactly when it would take the shift past its limit on bobbins, flaws or balls, and is otherwise accepted if its spindle exists. Only yarn that was taken or is still on a bobbin counts toward the balls. How much of the yarn taken was each order's is only tested.
- **Flaws.** Each flaw is judged once, by the limits in force when it's reached, so new limits don't apply to yarn that's already wound. Exactly the rejected flaws are cut out, and no part of one is in any ball. Limits that reject a flaw also reject a longer or more extreme one.
- **The records.** BALLS and PIECES draw on just the balls that the spindles made, each once. REPORT's `first`, `second`, `short`, `joins` and `in_balls` are the totals of those balls.
- **Winding.** Every figure of REPORT is what the rules of winding, scrapping and grading make of the yarn that was taken, if the limits haven't changed since the shift's first flaw. src/plain.stet states those rules, a centimeter at a time.
- **WHATIF.** It changes nothing. Every figure is what the same rules make of the same yarn under the limits tried. So it matches the REPORT of a real shift under those limits, if that shift has the same bobbins, settings and DOFFs, and stops each bobbin at the same place. With orders, a real shift might stop sooner or later.
- **Settings.** The ball length, allowed joins and `scrap_below` are those that SHIFT or ORDER gave, and the limits are those that LIMITS gave. No other command changes them. A new shift begins with no bobbins, balls or orders.
- **Time.** RUN works through every second that it's asked for. A winding spindle takes 500 cm a second, until it reaches the end of a cut or a bobbin, or has no more to do for a filled order.
- **The carriage.** After a cut, or with a new bobbin, a spindle takes no yarn until the carriage has come. Each waiting spindle is in line exactly once. New callers go to the back, and the others keep their places. The carriage serves only the first in line, from beside it, and each second of its work brings that splice a second closer.

## What's only tested
- POLL's `lot`, `left` and `ball_joins`, and FRAME's `carriage` and `waited`.
- That no two pieces name the same yarn.
- Scrapping, and the counts of flaws, in the REPORT of a shift whose limits changed part-way.
- That a spindle stops for a filled order at the very centimeter, and which of the bobbins that it gave up WHATIF counts as never loaded.
- An order's `waste`, and how its yarn divides between `taken` and `returned`.
- That a splice takes four seconds, and that the carriage keeps its place and its progress when bobbins are given up, whether by a PACK or at the end of a second.
- The order of spindles that call in the same second or for the same PACK.
- Made-up bobbins and `--pace`.

Random pairs of shifts, with changes of limits, with and without orders and PACK, are compared reply by reply with a plain model (src/model.tests) that has its own clock and carriage. So is the room that's left in shifts that are nearly full. test/run.stet runs the built server at its largest sizes and with 64 clients at once.

## The code
In src/, **feed** draws **yarn** past the **limits**, and a **spindle** winds it into **balls** and keeps a **tally**. The **frame** adds time, the **carriage** and the book of **orders**, **state** keeps the shift's records in **ledger**s, and **what_if** winds each spindle's **history** again. **talk** handles a connection, with **protocol** to read its lines and **requests** to answer them. **plain** and src/proofs/ are only for claims, so a change to how a spindle winds has to be made in **plain** and in the tests' model too.
