# Reviews
The owner has since settled all five questions below. README.md now gives a busy queue's peak cost, and the `:too_large` message names the waiting items. The rest stays as it was, and README.md describes the behavior in questions 1, 4 and 5.

## 2027-01-07, second review, at 0397ad1
**No bug was found.** The four questions of the first review, below, are still open, and this one adds a fifth.

### What was tried
All of it was from callers that aren't committed, and in places where the first review didn't look.
- **Other builds.** 20,000 random workloads, and 500 queues with frames of about 2^56 bytes, gave the same output in an optimized build, a development build, JavaScript and WebAssembly. An importing program also passes `stet release`.
- **The same input, put another way.** In those workloads, no plan changed when each item's points were listed in full, or its stream was renamed to an extreme Int. With `will_top_up`, many small takes gave the frames of one large take. Using a copy of a queue never disturbed the original.
- **Known answers.** 8,000 of the workloads, with frames of up to 578 bytes, were checked by an exact search in Python that doesn't follow the planner's steps. No split was left that could be undone. As one stream, each had the fewest small fragments, and the 6,337 that needed none had the fewest frames.
- **Speed with nothing marked,** against the commit before the ticket (7a5928c), on that commit's large tests. Packing at once runs 1.6% more instructions, and queues run 0.7% fewer. The times were too noisy to show so small a change.
- **Twelve more large shapes,** at two sizes. They included a million items half sent at once, a backlog that hovers where its tables are rebuilt, points at which every cut is small, tiny top-ups of a huge frame, and refusals against a backlog. Time grew about in proportion, and the slowest, with two million items packed and then queued, took 5 s.
- **Memory after a burst.** 100,000 queues that had each passed 100 urgent items took 48 MB in all.
- **Eight tasks sharing a queue** kept its numbers, order and count of bytes right.
- **JSON from outside** with a capacity, alignment or step of 0, or a negative size, is refused as it's read.

### For the owner to decide
5. **Should the room that an undone split frees be offered to other items?** It's left empty. That follows the tickets' steps, so it isn't a bug, but neither README.md nor NOTES.md says so. The capacity is 100 and the header is 10, and each item has its own stream.
   - A mark can cost a frame and gain nothing. A whole 50, a splittable 90 and a whole 25 take two frames. Mark the first two, and they stay where they were, but the 25 gets a third frame, though the first has 40 bytes unused.
   - A sender can leave an item waiting that it had room for. Add a splittable 90 and a whole 25, and take 1, with 60 used. The partly filled frame gets nothing, the 90 goes in the new one, and the 25 waits.

One message could be plainer. When `add` refuses an item because too many bytes are waiting, it says "the plan has more bytes than an Int can count", though there's no plan.

## 2027-01-07, at f3fccef
**No bug was found in the program.** One sentence of README.md promised too much (the second example in question 1), and the next commit corrects it.

### What was tried
All of it was from a separate program that imports the package.
- 30,000 random queues, with 1.2 million takes, and the same items packed at once. Every piece, offset, count and refusal matched a new model in Python. They had up to 200 streams, from none to all of the items urgent, capacities up to about 2^50, empty items, unsorted and repeated points, points past the end, and full and overfull top-ups.
- Plans and queues on both sides of 2^63 bytes.
- A million items, with stream numbers that differ only in their high bits, and with various shares urgent. Five million points, reversed or repeated. None of these took over 1.5 s to pack or to pass through a queue.
- Twenty million items and streams passing an item of 2^55 bytes. Memory stayed at 13 MB.
- The README's four examples print what it shows. A `must not panic` program that also prints failures and calls the small helpers is proved. Items that a caller saved as bytes before the mark was added still read back.

### For the owner to decide
The capacity is 100 and the header is 10, unless a case says otherwise.
1. **Should an urgent item behind an ordinary one of its own stream go sooner?** This is question 1 in NOTES.md. The mark does nothing there, and `add` gives no sign of that.
   - The stream defaults to 0, so a caller who only adds the mark gains nothing. In the ticket's case 5 with no streams given, 875 more packets still go before the ping.
   - Other streams' ordinary items hold it up too. With a whole 90 and then an urgent whole 20 in stream 2, the urgent item is in the second frame. List a splittable 900 in stream 1 before them, and it's in the twelfth.
   - Later urgent items can hold it up for ever. Add a whole 90 and an urgent whole 5 in stream 0. Then, a million times, add an urgent whole 90 in stream 1 and take 1. The 5 is never sent, though it's the earliest urgent item.
2. **Is it acceptable that one kind of existing program no longer compiles?** This is question 2 in NOTES.md, and the ticket asked for no change. `Item { size, stream, splits } = item` builds at 7a5928c, and now fails with `fields-left`. The compiler names the fix.
3. **Should the README give a busy queue's peak cost?** It says about 200 bytes for an item, and rebuilds of up to about 0.1 s for a million. A freshly filled queue is near that size. But with a million waiting, each in its own stream, five million adds and takes peaked at 410 MB, and the slowest call took 0.15 to 0.2 s. With those adds urgent, it was 450 MB and 0.2 to 0.3 s. Someone who sets a memory limit from the README would be short by half.
4. **Is a warning enough against topping up an earlier frame?** In one stream, add a whole 50 and a whole 80, and take 2. Add a whole 20, and top up the first frame, with 60 used. The 20 goes there, so it's read before the 80. The README warns of this, and the queue can't tell.

The README's other gaps, that `pack_what_fits` sends past a misfit and that a plan has no limit on its memory, were settled by the owner in the queue's ticket.
