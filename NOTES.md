# Notes

## Open questions
None.

## Rules that must always hold
These hold for a plan that's packed at once, and for all of a queue's takes together.
1. Every byte of my item is sent exactly once, and its fragments come in order. Until a queue has handed a byte out, it counts it as waiting.
2. An item never starts before the earlier items of its stream have finished, or been left out or refused, even if it's urgent.
3. No frame overflows, counting headers and padding, and its pieces are aligned and back to back.
4. My item is only split where I said that it may be.
5. An item is left out only if it can never fit, and then I'm told. A queue also refuses one that has a point past its end, or that it couldn't count.
6. Every byte of every frame is counted once, as payload, overhead or unused space, apart from those that I said were already used.
7. My item gets no more small fragments than its split points force on it.
8. No frame is empty.
9. No input makes a call panic or run forever, though a large enough plan can fill memory.
10. No take gives more new frames than I asked for, or touches used bytes. It gives fewer only if nothing is left, or if more would have too many bytes to count.
11. One stream takes no more frames from a queue than it would at once, if I always top up the last frame and say that I will.
12. Adding everything to a queue and taking it all in one plain take gives the plan that packing at once does.
13. A queue's memory follows what's waiting. An ordinary add or take costs no time in proportion to the backlog, or to the bytes that it leaves waiting. Nor does finding an urgent item.
14. An urgent item that's next in its stream is offered each frame, and each gap, before any ordinary item is.
15. Marking an item as urgent never changes whether it's accepted. If I mark nothing, urgency changes no plan or take, and costs no time.
16. README.md's figures for a queue aren't below what a busy one really takes.
17. A failure's message is true whether I packed at once or added to a queue.

## Other rules
- A frame's last piece is padded too. So with a capacity of 1500, a header of 20 and an alignment of 8, a whole item of 1480 bytes is refused.
- A whole item never counts as a small fragment, however short it is.
- A small fragment is cut only when rule 7 leaves no other way on. It's then as long as that rule allows, and isn't shortened to fit a gap. So if a piece can carry 90 bytes and under 60 is small, 91 bytes go as 90 and 1.
- The earliest item comes before fuller frames, so several streams can take more frames than the same items would in one.
- A split needn't save a frame. It's only undone if the next fragment's frame has room. An urgent item's split is undone too, so it may start later, but it finishes in the same frame.
- A mark can change how many frames a plan has, and so whether a plan of about 2^63 bytes is `:too_large`.
- Listed split points may be unsorted or repeated, and may include 0 and the item's size.
- A format whose header doesn't fit in a frame isn't refused. Every item is reported instead, even an empty one, whose stretch is then 0..0.
- If several failures apply, the first item with a point past its end is reported before any misfit, and a misfit before `:too_large`.
- A misfit names the first stretch that's too long. A failure's message names the first three misfits, and counts the rest.
- A `Usage` that a caller builds can't have a negative count, or more overhead than an Int can hold.
- An empty item waits in a queue like any other, though it adds no waiting bytes.
- A piece can only name 2^56 items, so once a queue has been offered that many, it refuses the rest as too large. The message is the usual one, and doesn't mention that limit.
- A take that says 0 bytes are used tops up an empty frame, which doesn't count toward its limit.
