# framefill
This Stet package plans how to pack messages into packets, or records into pages, when an item may be split but every piece of it costs a header. It calls the messages or records *items*, and the packets or pages *frames*. You give it each item's size, its stream and the points where it may be split. It returns the frames and the pieces that go in each, and you write the bytes.

You can pack a whole list at once, or use a [queue](#packing-items-as-they-arrive) for items that arrive over time.

## Packing a list
Add the package to your project with `stet add PATH_TO_THIS_FOLDER local/framefill`. This program packs four items of two streams into frames of 100 bytes:

```stet
import local/framefill { Format, Item, pack }

fn main() {
  format = Format { capacity: 100, header_size: 8, alignment: 4, min_fragment: 16 }
  plan = pack(format, [
    Item { size: 50, stream: 1 },
    Item { size: 120, stream: 1, splits: :at([40, 80]) },
    Item { size: 21, stream: 2 },
    Item { size: 130, stream: 2, splits: :anywhere },
  ])

  for number, frame in plan.frames {
    for piece in frame.pieces {
      bytes = "{piece.start}..{piece.end}"
      Console.print("frame {number}, offset {piece.offset}: item {piece.item}, bytes {bytes}")
    }
  }

  usage = plan.usage
  Console.print("{usage.payload} payload, {usage.overhead()} overhead, {usage.unused} unused")
}
```
```text
frame 0, offset 0: item 0, bytes 0..50
frame 0, offset 60: item 2, bytes 0..21
frame 1, offset 0: item 1, bytes 0..80
frame 2, offset 0: item 1, bytes 80..120
frame 2, offset 48: item 3, bytes 0..44
frame 3, offset 0: item 3, bytes 44..130
321 payload, 55 overhead, 24 unused
```
A piece's header goes at its `offset`, and its payload follows directly, so the payload is aligned only if the header's size is a multiple of the alignment. The piece ends its item if `end` is the item's size. demo/main.stet writes real packets from a plan, and reads them back.

### What you give it
| Field | Meaning | Default |
|-|-|-|
| `Format.capacity` | The room for pieces in a frame. Subtract the frame's own header, if it has one. Offsets and alignment then count from the end of that header | |
| `Format.header_size` | What each piece costs, whole or not | |
| `Format.alignment` | Each piece, with its header, is padded to a multiple of this | 1 |
| `Format.min_fragment` | A fragment with less payload than this is *small* | The header's size |
| `Item.size` | Its bytes. An empty item gets one piece, which is just a header | |
| `Item.stream` | Any number. A stream's items are sent in the order that you list them | 0 |
| `Item.splits` | `:nowhere`, `:anywhere`, `:multiples_of(n)` or `:at(points)`, counted from the item's start | `:nowhere` |
| `Item.is_urgent` | It [goes ahead](#urgent-items) of the ordinary items of other streams | `false` |

The plan and each frame have a `usage`, with `payload`, `headers`, `padding` and `unused`. `overhead()` is the headers and padding together.

### When an item can't fit
`pack` fails with `:never_fit(misfits)`, which lists every item that can never fit, each with the first stretch of its bytes that can't be split and is too long for a frame. To send the rest anyway, write `(plan, misfits) = pack_what_fits(format, items)`. That also sends the later items of a misfit's stream, so if you send the misfit some other way, they may get there first.

Both calls fail with `:point_past_end(item)` if an item lists a point beyond its size, and with `:too_large` if the frames have more bytes in all than an Int can count. If several failures apply, a point past the end is reported first, and `:too_large` last.

## Packing items as they arrive
A `Queue` is made for one format. Add items to it and take frames from it, in any order. This sender may send only two packets at a time:

```stet
import local/framefill { Format, Item, Queue }

fn send_some(edit queue: Queue) {
  for frame in queue.take(2).plan.frames {
    pieces = frame.pieces.map(piece => "item {piece.item}, bytes {piece.start}..{piece.end}")
    Console.print("packet: {pieces.join("; ")}")
  }

  Console.print("{queue.waiting_items()} unfinished, {queue.waiting_bytes()} bytes to go")
}

fn main() {
  var queue = Queue(Format { capacity: 100, header_size: 10 })
  queue.add(Item { size: 250, stream: 1, splits: :anywhere })
  send_some(edit queue)

  queue.add(Item { size: 20, stream: 1 })
  queue.add(Item { size: 5, stream: 2 })
  send_some(edit queue)
}
```
```text
packet: item 0, bytes 0..90
packet: item 0, bytes 90..180
1 unfinished, 70 bytes to go
packet: item 0, bytes 180..250; item 2, bytes 0..5
packet: item 1, bytes 0..20
0 unfinished, 0 bytes to go
```
`add` returns the item's number, which its pieces name, so keep its bytes under that number until a piece ends it. Items are numbered from 0 in the order offered, refused ones included. `add` fails with `:point_past_end` or `:never_fit` as `pack` does, and with `:too_large` if the waiting bytes would be more than an Int can count. A refusal doesn't hold up its stream.

`take(n)` fills up to n new frames from all that's waiting, and the rest waits, even part of an item. It gives fewer only if nothing is left, or if more would have too many bytes to count. Adding everything and then calling `take(Size.largest())` gives the plan that `pack` does.

### Topping up a partly filled frame
A take can add to a frame that you were given before. This log writes each record at once, and appends to its last page:

```stet
import local/framefill { Format, Item, Queue }

const format = Format { capacity: 100, header_size: 10 }

type Journal { queue: Queue, pages: Size = 0, used: Size? = none }

fn Journal.append(edit self, size: Size) {
  @queue.add(Item { size, splits: :anywhere })
  batch = @queue.take(Size.largest(), used: @used, will_top_up: true)
  for at, frame in batch.plan.frames {
    if at > 0 or not batch.is_topped_up { @pages += 1 }
    for piece in frame.pieces {
      bytes = "{piece.start}..{piece.end}"
      Console.print("page {@pages}, offset {piece.offset}: record {piece.item}, bytes {bytes}")
    }

    @used = format.capacity - frame.usage.unused
  }
}

fn main() {
  var journal = Journal { queue: Queue(format) }
  for size in [50, 50, 50] { journal.append(size) }
}
```
```text
page 1, offset 0: record 0, bytes 0..50
page 1, offset 60: record 1, bytes 0..30
page 2, offset 0: record 1, bytes 30..50
page 2, offset 30: record 2, bytes 0..50
```
- **`used`** is how many bytes are already used in a partly filled frame. That frame is filled first, and doesn't count toward the limit. More than the capacity fails with `Overfull`, and changes nothing.
- **`is_topped_up`** says whether the first frame returned is that one. It isn't returned if it gets no piece. Its pieces start at the first aligned offset at or after the used bytes, the bytes skipped count as padding, and its counts leave out the used bytes.
- **`will_top_up`** says that you mean to top up the last frame later. The take then undoes no split, which saves that room. If you always do both, one stream takes no more frames than it would at once.

**Top up only the last frame that you were given.** The queue doesn't know which frame you mean, and pieces in an earlier one could be read before those that they follow.

## Urgent items
Mark an item with `is_urgent: true`, in a list that you pack or as you add it to a queue. It goes ahead of the ordinary items of other streams, even one that's partly sent, which carries on afterwards from where it stopped. This ping doesn't wait for the file:

```stet
import local/framefill { Format, Item, Queue }

fn send_one(edit queue: Queue) {
  plan = queue.take(1).plan
  pieces = plan.pieces().map(piece => "item {piece.item}, bytes {piece.start}..{piece.end}")
  Console.print(pieces.join("; "))
}

fn main() {
  var queue = Queue(Format { capacity: 1200, header_size: 16 })
  queue.add(Item { size: 1_000_000, stream: 1, splits: :anywhere })
  send_one(edit queue)

  queue.add(Item { size: 40, stream: 2, is_urgent: true })
  send_one(edit queue)
}
```
```text
item 0, bytes 0..1184
item 1, bytes 0..40; item 0, bytes 1184..2312
```
Urgent items are numbered, refused and counted as waiting like any others.

**Give urgent items a stream of their own, or one can wait for ever.** No item overtakes another of its stream, so a mark has no effect until the earlier items of that stream have finished, and it doesn't hurry them. In stream 1, the ping would wait for the whole file. Later urgent items of other streams would pass them both, and if enough kept coming, the ping would never be sent.

**Enough urgent items can hold up the ordinary ones for ever.** No room is set aside for those, so it's up to you to limit how much you mark.

## How it chooses
A list and a queue are packed in the same way, a frame at a time. Only an item that's next in its stream can be chosen, and "earliest" means the first that you listed or added.

**Starting a frame.** A new frame starts with the earliest urgent item, or with the earliest item if none of those that can be chosen is urgent. So only urgent items can starve an earlier one. A partly filled frame starts with that same item, if a piece of it may go there. If not, its room is treated as a gap.

**Filling a gap.** The room that's left is offered to the urgent items, and then to the ordinary ones if no urgent item can use it. Within each kind, it goes to the earliest item that can finish there, or else to the earliest that can be split there. That repeats until no item can use the gap, and the frame is then closed.

**Cutting an item.** An item is cut as late as the room allows, but never where that would lead to more small fragments than its split points force.

**Undoing splits.** Once the frames are filled, a split is undone if the frame with the next fragment has room for both. The item may then start later, even if it's urgent, but it finishes in the same frame. The room that this frees stays empty, even if a later item would fit there. Any other split stays, whether or not it saves a frame. A queue only undoes a split if both fragments are in the same take, and undoes none in a take that says `will_top_up`.

One stream gets the fewest frames possible without small fragments, if its items can be sent that way. For several streams that problem is NP-hard, and the earliest item comes before fuller frames, so a plan can have more frames than the same items would need in one stream. It can help to list a large item that can be split after the others, so that it fills their gaps.

## Time and memory
### A list
A million mixed items take under a second and about 300 MB. Time and memory grow with the number of pieces too, by about 240 bytes for each frame of one piece.

**Limit a size that comes from outside before you pack it,** or take its frames from a queue. `:too_large` is no guard on memory, since with frames of an ordinary size, memory runs out long before.

### A busy queue
A queue's memory follows what's waiting, but a busy one takes much more than one that's just been filled. Finished items keep their places until a call rebuilds the queue's tables, when they're full or mostly finished. That call holds the old tables and the new ones at once, and takes time in proportion to the backlog. So plan by the most items that will ever wait together:
- **For memory,** allow 700 bytes for an item, or 1,000 bytes if any are urgent, and 40 bytes for each point that it lists. Then add 50 MB for the process, which holds on to some freed memory. Your own data is extra, and so are the frames that a take returns, at about 260 bytes for each frame of one piece.
- **For the slowest call,** allow 0.5 s for a million items, or 1 s if any are urgent, and in proportion for other backlogs. A take of very many pieces, or an add with very many points, needs time for those too.

Plan by those allowances, and not by the table below. The table has the highest figures that were seen when it was made, with a margin, but its times vary from run to run. In a later set of 56 runs, two were a tenth over the table, though they were within the allowances. An item costs the most when the backlog is just past a power of two.

| Most items waiting | Peak memory | Slowest call | Peak, with urgent items | Slowest, with urgent items |
|-:|-:|-:|-:|-:|
| 10,000 | 12 MB | 0.005 s | 15 MB | 0.01 s |
| 100,000 | 110 MB | 0.03 s | 130 MB | 0.05 s |
| 270,000 | 210 MB | 0.1 s | 290 MB | 0.2 s |
| 530,000 | 360 MB | 0.2 s | 490 MB | 0.3 s |
| 1,000,000 | 500 MB | 0.3 s | 650 MB | 0.5 s |
| 1,100,000 | 630 MB | 0.4 s | 930 MB | 0.7 s |
| 2,100,000 | 1,200 MB | 0.7 s | 1,750 MB | 1.4 s |

Each run made over ten million adds, each in a new stream, took one frame at a time, and emptied the queue at the end. The backlog was steady or swung, and none, half or all of the items were urgent. That was a native build on 64-bit Linux. To measure on your own machine, run slow/busy_queue.sh, which takes about ten minutes. It reports any run that's over either the allowances or the table.

Rebuilds average out to a little for each item. With a million waiting, a million adds and a million takes of one frame take about a second, or two if all are urgent. Finding an urgent item doesn't search the backlog, so with a million ordinary items waiting, a million urgent adds and takes of one frame take about a second too.

## What's proved
These rules are proved for every input, whichever items are urgent, and none is left to a check at run time. The claims are in framefill.stet, queue.stet and proved.stet, and their terms are in rules.stet.

They hold both for a packed list and for all of a queue's takes together, however you mix adds and takes:
- No call panics, and each one ends. Your own program can say `must not panic` and `must terminate`.
- Each byte of an item is sent exactly once and in order, or a queue still counts it as waiting. An item that's reported or refused isn't sent at all.
- No item starts until the earlier items of its stream have finished, or have been reported or refused.
- Every piece starts and ends at a permitted point, or at an end of its item.
- No other way to cut an item would give it fewer small fragments. One that can't be avoided may be as short as a byte.
- No frame is empty, and none overflows, counting headers and padding.
- A frame's pieces are aligned and lie back to back, so a receiver can find each header from the one before. They start at offset 0, or in a topped-up frame at the first aligned offset at or after the used bytes, which they never touch.
- The counts of payload, headers, padding and unused space are right, for each frame and for the whole plan or take.
- Marking an item as urgent changes neither whether it can fit nor whether its points are valid.

For `pack` and `pack_what_fits`, these hold too:
- A point past an item's end is always refused, and the first such item is named.
- If the points are valid, every item that can never fit is listed, once each and in order, with a stretch that shows why. No other item is listed, and `pack` fails with that list whenever it isn't empty.
- A plan has at most one frame for each item, plus two for each `max_payload()` bytes of payload.
- The only other failure is `:too_large`, which can only happen if that many frames would hold more bytes than an Int can count. It never happens with up to 2^40 items, 2^40 bytes in all and frames of up to 2^20 bytes.

For a queue, these hold too:
- Items are numbered in the order offered, and the count of unfinished items is right.
- An item is refused just if it has a point past its end, can never fit, or would make the waiting bytes too many, and is given the first of those reasons that applies. That holds until 2^56 items have used up the numbers, when the rest are refused as too large.
- A take is refused just if more than the capacity is used, and then it changes nothing.
- No take gives more new frames than you asked for. It gives fewer only if nothing is left, or if one more, with the rest of any partly filled frame, would make too many bytes to count.

The proofs don't cover running out of memory, or how long a call takes. They're about the plan, and not about the code of yours that writes it out, or that says how many bytes are used. Streams stay in order only if frames are read in the order that you got them, and you top up only the last.

## What's only tested
**Which piece goes where isn't proved.** So it's only tested that gaps and partly filled frames are filled at all, that urgent items go first, that later ordinary items can't starve an earlier one, and that the right splits are undone. Random lists, and random mixes of adds and takes, are compared with a plain model that tries every byte.

**How good a plan is, beyond the limit above, isn't proved.** The number of frames for one stream is compared with an exhaustive search. Other tests check that one plain take gives the plan that `pack` does, and that one stream that's always topped up takes no more frames than that. They also check that ordinary items never make an urgent one finish later in a plan, as long as no stream has both kinds.

**Some details of the answers aren't proved.** Tests check the text of each failure, and that it's true whether you packed at once or added to a queue. They check that a misfit names the *first* stretch that's too long, and that `:too_large` comes only when the actual plan is too large. They also check that a partly filled frame which isn't returned doesn't count toward a take's bytes, and what `Piece.size` and `Usage.overhead` return.

**Time and memory are measured.** A million items are packed, and passed through a queue, in shapes that would expose quadratic time, and a test checks that a queue lets go of finished items. The figures on this page were measured by hand, and slow/busy_queue.sh checks a queue's peak memory and slowest call.

## Where things are
| Place | What it holds |
|-|-|
| The top folder | What you import, in framefill.stet and its part queue.stet. rules.stet has the terms of the claims, and proved.stet checks those terms |
| planner/ | The private modules that do the work, some with their own tests beside them |
| planner/proofs/ | Terms and lemmas that were written by hand for the proofs of the module with the same name |
| proofs/ | What `stet prove` saved from its long searches. Commit it, and don't edit it |
| tests/ | The tests of what a caller sees, which `stet test` runs, with their helpers and the plain model |
| test/ | Whole programs and a script, which `stet test --scripts` runs too. They pack large inputs, and import the package as a user would |
| slow/ | The measurement of busy queues, which is run by hand |
| demo/ | A program that writes real packets and reads them back |

If you change the planner, start from planner/cuts.stet, which says which cuts are right, and planner/sequence.stet, which says what the schedule has to keep true. planner/heads.stet and planner/chooser.stet choose the next item, and planner/backlog.stet keeps a queue's waiting items.
