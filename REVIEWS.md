# Reviews

## 2027-01-09, after PACK
**No bug was found.** All of this was tried on the built server:

- 4,500 random shifts on 1, 3 and 6 spindles, against a new model of README.md and NOTES.md. They had orders, PACK, DOFF, WHATIF, changes of limits, touching flaws, cuts that last several seconds and many ties. All 2.1 million replies agreed.
- README.md's first session, the edges of the arguments' ranges, odd text, the longest line, a line cut short, an HTTP request, and a bad line among good ones.
- 32 clients that load, run and PACK at once at `--pace 3600`. No yarn was lost, and no ball was packed twice. Also 64 WHATIFs at once, 500 connections, a client that never reads, a paused server and a restart.
- Lopsided largest shifts: 10,000 bobbins or 1,000 orders on one spindle, 1,000 PACKs among 191,000 balls, and a ball of 500,000 pieces. Nothing panicked, and the slowest lone request took 0.3 s. While that ball is unfinished, each change takes about 27 ms.

### For the owner to decide
These follow README.md or NOTES.md, so they aren't bugs, but each could hurt a user. The worst is first.

1. **SHIFT forgets open orders and the shelf without warning.** Send `SHIFT 1000 0 0`, `LOAD 1 red 2000`, `RUN 60`, `ORDER ann red 5 1000 0 0`, `LOAD 1 #1 3000` and `RUN 60`. Ann has 3 of her 5 balls, and 2 are on the shelf. Another SHIFT replies `OK`, and all of that is gone. The next shop's order is number 1, so a client that still loads `#1` for Ann winds for that shop. Should SHIFT be refused while an order is open, or keep the orders and the shelf?
2. **A restart loses everything,** including open orders and the limits. Should they be saved?
3. **A mistake can't be taken back.** The same ORDER sent twice makes two orders, and a repeated LOAD adds a second bobbin. No command cancels an order, unloads a bobbin, or returns a packed ball to the shelf. Should there be one?
4. **PACK takes balls that were wound under looser limits.** After `SHIFT 1000 0 0`, `LIMITS none`, `LOAD 1 red 1000 500:900x50`, `RUN 60`, `LIMITS 300x1` and `ORDER ann red 1 1000 0 0`, `PACK 1` packs a ball with a flaw that today's limits reject. No listing shows that. Should it stay on the shelf?
5. **Touching flaws are judged separately.** Under the starting limits, `500:250x6` is cut out, but the same yarn written as `500:250x3 503:250x3` goes into a first-quality ball. Should they be judged as one, or refused?
6. **WHATIF doesn't show the yarn that other limits would save on an order.** After `ORDER ann red 2 1000 0 0`, `LOAD 1 #1 9000 1500:400x1` and `RUN 60`, `WHATIF none` gives `taken=3001 first=3`. With no limits, the order would really have stopped at 2,000 cm and 2 balls. Is that the comparison that the mill wants?
7. **There's no sign-in.** Any program on the same machine can PACK, change the limits or send SHIFT. Is that enough?
