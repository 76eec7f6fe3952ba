# framefill
A Stet package that plans how to pack messages into packets, or records into pages, when items may be split but every piece costs a header. You give it sizes, streams and split points. It returns the frames and their pieces, and you write the bytes.

Add it to your project with `stet add PATH_TO_THIS_FOLDER local/framefill`, and then:

```stet
import local/framefill { Format, Item, pack }

fn main() {
  format = Format { capacity: 100, header_size: 8, alignment: 4, min_fragment: 16 }
  plan = pack(format, [
    Item { size: 50, stream: 1 },
    Item { size: 120, stream: 1, splits: :at([40, 80]) },
    Item { size: 21, stream: 2 },
    Item { size: 130, stream: 2, splits: :anywhere },
  ])

  for number, frame in plan.frames {
    for piece in frame.pieces {
      bytes = "{piece.start}..{piece.end}"
      Console.print("frame {number}, offset {piece.offset}: item {piece.item}, bytes {bytes}")
    }
  }

  usage = plan.usage
  Console.print("{usage.payload} payload, {usage.overhead()} overhead, {usage.unused} unused")
}
```
```text
frame 0, offset 0: item 0, bytes 0..50
frame 0, offset 60: item 2, bytes 0..21
frame 1, offset 0: item 1, bytes 0..80
frame 2, offset 0: item 1, bytes 80..120
frame 2, offset 48: item 3, bytes 0..44
frame 3, offset 0: item 3, bytes 44..130
321 payload, 55 overhead, 24 unused
```
A piece's header goes at its `offset`, and its payload follows directly, so the payload is aligned only if the header's size is a multiple of the alignment. The piece ends its item if `end` is the item's size. demo/main.stet writes real packets from a plan, and reads them back.

## What you give it
| Field | Meaning | Default |
|-|-|-|
| `Format.capacity` | The room for pieces in a frame. Subtract the frame's own header, if it has one. Offsets and alignment then count from the end of that header | |
| `Format.header_size` | What each piece costs, whole or not | |
| `Format.alignment` | Each piece, with its header, is padded to a multiple of this | 1 |
| `Format.min_fragment` | A fragment with less payload than this is *small* | The header's size |
| `Item.size` | Its bytes. An empty item gets one piece, which is just a header | |
| `Item.stream` | Any number. A stream's items are sent in the order that you list them | 0 |
| `Item.splits` | `:nowhere`, `:anywhere`, `:multiples_of(n)` or `:at(points)`, counted from the item's start | `:nowhere` |

The plan and each frame have a `usage`, with `payload`, `headers`, `padding` and `unused`. `overhead()` is the headers and padding together.

## When an item can't fit
`pack` fails with `:never_fit(misfits)`, which lists every such item, each with a stretch of its bytes that can't be split and is too long for a frame. To send the rest anyway, write `(plan, misfits) = pack_what_fits(format, items)`. That also sends the later items of a misfit's stream, so if you send the misfit some other way, they may get there first.

Both fail with `:point_past_end(item)` if an item lists a point beyond its size, and with `:too_large` if the frames have more bytes in all than an Int can count. That's no guard on memory: with frames of an ordinary size, memory runs out long before.

## How it chooses
1. Each frame starts with the earliest unfinished item, so later items can't starve it.
2. The gap that's left goes to the earliest item that's next in its stream and can finish there.
3. If there's none, the earliest such item that can be split there is, as late as possible. If there's none of those either, the frame is closed.
4. At the end, a split is undone if the frame with the next fragment has room for both.

It looks ahead in each item, so a cut never leads to more small fragments than the item's split points force. One stream gets the fewest frames possible without small fragments, if its items can be sent that way. For several streams that problem is NP-hard, and the plan may not have the fewest. It can help to list a large item that can be split after the others, so that it fills their gaps.

A million mixed items take under a second and about 300 MB. Time and memory grow with the number of pieces too, by about 240 bytes for each frame of one piece, so limit a size that comes from outside before you pack it.

## What's proved
These hold for both functions and for every input. The claims are in framefill.stet, and their terms are in rules.stet. Nothing is left to a check at run time.
- A call never panics, and it ends. Your own program can say `must not panic` and `must terminate`.
- Each item is either covered exactly once and in order, or is reported and not sent at all.
- Of the items that are sent, none overtakes another of its stream.
- No frame overflows, counting headers and padding. Its pieces are aligned, and lie back to back from offset 0, so a receiver can find each header from the one before.
- The counts of payload, headers, padding and unused space are right, for each frame and for the plan.
- Every piece starts and ends at a permitted point, or at an end of its item.
- No other way to cut an item would give it fewer small fragments. One that can't be avoided may be as short as a byte.
- No frame is empty. A plan has at most one frame for each item, plus two for each `max_payload()` bytes of payload.
- A point past an item's end is always refused, and the first such item is named.
- Otherwise, every item that can never fit is listed, once each and in order, with a stretch that shows why. No other item is listed, and `pack` fails with that list whenever it isn't empty.
- The only other failure is `:too_large`, and only if a plan with as many frames as that bound allows would have more bytes than an Int can count. So it never happens with up to 2^40 items, 2^40 bytes in all and frames of up to 2^20 bytes.

**Where the proofs stop.** They don't cover running out of memory, or how long a call takes. They're about the plan, and not about the code of yours that writes it out.

**Only tested:**
- Which piece goes where, in steps 1 to 4 of "How it chooses", and so that gaps are filled at all. Plans are compared with those of a plain model that tries every byte.
- That one stream gets the fewest frames, which is compared with an exhaustive search.
- That `:too_large` comes only when the actual plan is too large, and not whenever that bound would allow it.
- That a misfit names the *first* stretch that's too long, the text of each failure, and what `Piece.size` and `Usage.overhead` return.
- That a million items can be packed, in shapes that would expose quadratic time.

If you change the planner, start from planner/cuts.stet, which says which cuts are right, and planner/sequence.stet, which says what the schedule has to keep true.
