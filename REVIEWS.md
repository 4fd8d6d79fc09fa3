# Reviews
The owner has settled all the questions below. README.md and NOTES.md say what holds today.

## 2027-01-09, after PACK
**No bug was found.** All of this was tried on the built server:

- 4,500 random shifts on 1, 3 and 6 spindles, against a new model of README.md and NOTES.md. They had orders, PACK, DOFF, WHATIF, changes of limits, touching flaws, cuts that last several seconds and many ties. All 2.1 million replies agreed.
- README.md's first session, the edges of the arguments' ranges, odd text, the longest line, a line cut short, an HTTP request, and a bad line among good ones.
- 32 clients that load, run and PACK at once at `--pace 3600`. No yarn was lost, and no ball was packed twice. Also 64 WHATIFs at once, 500 connections, a client that never reads, a paused server and a restart.
- Lopsided largest shifts: 10,000 bobbins or 1,000 orders on one spindle, 1,000 PACKs among 191,000 balls, and a ball of 500,000 pieces. Nothing panicked, and the slowest lone request took 0.3 s. While that ball is unfinished, each change takes about 27 ms.

### For the owner to decide
These follow README.md or NOTES.md, so they aren't bugs, but each could hurt a user. The worst is first.

1. **SHIFT forgets open orders and the shelf without warning.** Send `SHIFT 1000 0 0`, `LOAD 1 red 2000`, `RUN 60`, `ORDER ann red 5 1000 0 0`, `LOAD 1 #1 3000` and `RUN 60`. Ann has 3 of her 5 balls, and 2 are on the shelf. Another SHIFT replies `OK`, and all of that is gone. The next shop's order is number 1, so a client that still loads `#1` for Ann winds for that shop. Should SHIFT be refused while an order is open, or keep the orders and the shelf?
2. **A restart loses everything,** including open orders and the limits. Should they be saved?
3. **A mistake can't be taken back.** The same ORDER sent twice makes two orders, and a repeated LOAD adds a second bobbin. No command cancels an order, unloads a bobbin, or returns a packed ball to the shelf. Should there be one?
4. **PACK takes balls that were wound under looser limits.** After `SHIFT 1000 0 0`, `LIMITS none`, `LOAD 1 red 1000 500:900x50`, `RUN 60`, `LIMITS 300x1` and `ORDER ann red 1 1000 0 0`, `PACK 1` packs a ball with a flaw that today's limits reject. No listing shows that. Should it stay on the shelf?
5. **Touching flaws are judged separately.** Under the starting limits, `500:250x6` is cut out, but the same yarn written as `500:250x3 503:250x3` goes into a first-quality ball. Should they be judged as one, or refused?
6. **WHATIF doesn't show the yarn that other limits would save on an order.** After `ORDER ann red 2 1000 0 0`, `LOAD 1 #1 9000 1500:400x1` and `RUN 60`, `WHATIF none` gives `taken=3001 first=3`. With no limits, the order would really have stopped at 2,000 cm and 2 balls. Is that the comparison that the mill wants?
7. **There's no sign-in.** Any program on the same machine can PACK, change the limits or send SHIFT. Is that enough?

## 2027-01-09, a second look
**No bug was found.** This review tried what the one above didn't, again on the built server:

- 1,608 random shifts on 2, 12 and 64 spindles. Each of their 450,000 balls was traced back to the bobbins that were loaded. No two pieces named the same yarn, and each order's balls, waste and returned yarn added up. One long RUN gave the same as many of a second.
- The 804 of those shifts that had no PACK, on the build from before PACK too (efb4c23). Every reply was the same, as TICKET.md asks.
- A paced shift against one that's moved by RUN, the clock over 280 seconds, and polls beside a client that floods the server.
- The timeouts in real time: five silent minutes, a line that trickles in, one that begins just before the five minutes are up, and lines that are always split between writes.
- Good and bad options, lots named `none`, `1` or `HTTP-1`, a client that closes only its sending side, more clients than the server has files for, a SHIFT during WHATIFs, and SIGTERM and SIGINT while it's busy.
- 15 largest shifts in a row, over which memory stayed at 105 MB, and every page of 191,000 balls and of 500,000 pieces. The slowest RUN took 0.9 s, giving up 1,000 orders' bobbins ahead of 9,000 others. A change takes 0.7 ms while 10,000 bobbins are queued, and 4 ms while 64 unfinished balls have 999 joins each.

### For the owner to decide
The seven questions above are still open. These aren't bugs either, but each could hurt a user. The worst is first.

1. **Returned yarn can use up a shift, and strand its open orders.** Send `ORDER ann red 1 1000 0 0`, `ORDER bob red 1 1000 0 0`, `LOAD 1 #1 1000000` 200 times, and `RUN 60`. One ball has been wound and the frame is empty, but `LOAD 1 #2 1000` is `ERR full`. New orders are still accepted. Only SHIFT makes room, and it forgets them all. Should returned yarn stop counting?
2. **A client that follows PACKED can miss balls.** After `SHIFT 1000 0 0`, `LOAD 1 red 1000`, `ORDER ann red 2 1000 0 0`, `LOAD 1 #1 1000` and `RUN 60`, `PACKED 1` lists ball 2. `PACK 1` then adds ball 1. A client that passes the last number it saw, as README.md says to, gets `OK lines=0` from `PACKED 1 2`, and never sees that ball. Should PACK name its balls, or README.md say to list from the start after one?
3. **A file of commands can stop part-way.** A blank line isn't a command, so it gets `ERR unknown`, and the lines after it are dropped. A client that hangs up without reading its replies gets no warning at all: of 1,000 MAKEs sent by bash's `cat FILE > /dev/tcp/…`, 360 were carried out, and `cat` succeeded. Should blank lines be skipped, and should README.md say to read every reply?
4. **Perfect yarn can all go to waste.** After `ORDER ann red 1 20000 0 20000`, `LOAD 1 #1 19000` twice and `RUN 600`, the order has `packed=0` and `waste=38000`. Neither bobbin was as long as `scrap_below`, so neither could have given a ball anything. Should such a LOAD be refused?
5. **Nothing lists the shelf.** BALLS gives the same line for a ball whether it's packed or not. To learn what a PACK would take, which can't be undone, a client has to compare BALLS with every order's PACKED. Should there be a listing?
