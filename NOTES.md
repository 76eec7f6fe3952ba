# Notes

## Open questions
None.

## Rules that must always hold
These hold for a plan that's packed at once, and for all of a queue's takes together.
1. Every byte of my item is sent exactly once, and its fragments come in order. Until a queue has handed a byte out, it counts it as waiting.
2. An item never starts before the earlier items of its stream have finished, or been left out or refused, even if it's urgent.
3. No frame is empty or overflows, counting headers and padding. Its pieces are aligned and back to back, and never touch the bytes that I said were used. Each of its other bytes is counted once, as payload, overhead or unused space.
4. My item is only split where I said that it may be, and gets no more small fragments than those points force on it.
5. An item is left out only if it can never fit. A queue also refuses one that has a point past its end, or that it couldn't count. Marking it as urgent changes none of that.
6. I'm told of every such item, and a failure's message is true whether I packed at once or added to a queue.
7. An urgent item that's next in its stream is offered each frame, and each gap, before any ordinary item is.
8. No take gives more new frames than I asked for. It gives fewer only if nothing is left, or if more would have too many bytes to count.
9. Adding everything to a queue and taking it all in one plain take gives the plan that packing at once does. Over many takes, one stream needs no more frames than that, if I always top up the last frame and say that I will.
10. No input makes a call panic or run forever, though a large enough plan can fill memory.
11. A queue's memory follows what's waiting, and a busy one takes no more than README.md says to allow. Apart from a rebuild, no add or take costs time in proportion to the backlog, or to the bytes that it leaves waiting, even to find an urgent item.

## Other rules
- A frame's last piece is padded too. So with a capacity of 1500, a header of 20 and an alignment of 8, a whole item of 1480 bytes is refused.
- A whole item never counts as a small fragment, however short it is.
- A small fragment is cut only when rule 4 leaves no other way on. It's then as long as that rule allows, and isn't shortened to fit a gap. So if a piece can carry 90 bytes and under 60 is small, 91 bytes go as 90 and 1.
- A mark can change how many frames a plan has, and so whether a plan of about 2^63 bytes is `:too_large`.
- Listed split points may be unsorted or repeated, and may include 0 and the item's size.
- A format whose header doesn't fit in a frame isn't refused. Every item is reported instead, even an empty one, whose stretch is then 0..0.
- A failure's message names the first three misfits, and counts the rest.
- A `Usage` that a caller builds can't have a negative count, or more overhead than an Int can hold.
- An empty item waits in a queue like any other, though it adds no waiting bytes.
- A queue that has used up its 2^56 numbers gives the usual message for `:too_large`, which doesn't mention that limit.
- A take that says 0 bytes are used tops up an empty frame, which doesn't count toward its limit.
