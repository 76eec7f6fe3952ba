# Notes

## Open questions
The spec is a short brief, so these were decided without the owner.
- **Is the last piece of a frame padded too?** Taken as yes, as in SCTP, since a plan that counts the padding is safe for formats that leave it out. If the capacity isn't a multiple of the alignment, its last few bytes are never used, and an item that needs them is reported. So with a capacity of 1500, a header of 20 and an alignment of 8, a whole item of 1480 bytes is refused.
- **Is "too small" a ban or a preference?** Taken as a preference. An item that can only be sent with a small fragment is still sent, since it does fit. Only their number is kept down, and not their shortness: if a piece can carry 90 bytes and under 60 is small, 91 bytes go as 90 and 1, not 60 and 31.
- **Does an item that can never fit hold up its stream?** `pack` fails and plans nothing. `pack_what_fits` leaves the item out and carries on with the rest of its stream. If the caller sends that item later, it has been overtaken. The alternative is to hold back the rest of the stream, and report those items too.
- **Should a caller be able to limit a plan's size?** There's no limit. One item of 2^33 bytes in frames of 1200 takes 1.7 GB to plan, so an unchecked size can end the caller's program. The alternative is an optional limit on frames, with a failure of its own.
- **Does the earliest item come before fuller frames?** Taken as yes, so that nothing starves. In frames of 1200 with headers of 16, a splittable 600,000 bytes and another stream's 1000 whole items of 588 take 1507 frames in that order, and 1017 in the other. Now and then, several streams even take a frame more than the same items would in one.
- **Must every split save a frame?** Taken as no, since that needs a search. A split is only undone if the next fragment's frame has room. In frames of 100 with headers of 10, items of 55, 75, 25 and 40 take three frames either way, but the 75 is split if it may be.

## Rules that must always hold
1. Every byte of my item is sent exactly once, and its fragments come in order.
2. An item never starts before the earlier items of its stream have finished or been left out.
3. No frame overflows, counting headers and padding, and its pieces are aligned and back to back.
4. My item is only split where I said that it may be.
5. An item is left out only if it can never fit, and then I'm told.
6. Every byte of every frame is counted once, as payload, overhead or unused space.
7. My item gets no more small fragments than its split points force on it.
8. No frame is empty.
9. No input makes a call panic or run forever, though a large enough plan can fill memory.

## Other rules
- A whole item never counts as a small fragment, however short it is.
- A small fragment is cut only when rule 7 leaves no other way on. It's then as long as that rule allows, and isn't shortened to fit a gap.
- Listed split points may be unsorted or repeated, and may include 0 and the item's size.
- A format whose header doesn't fit in a frame isn't refused. Every item is reported instead, even an empty one, whose stretch is then 0..0.
- If several failures apply, the first item with a point past its end is reported before any misfit, and `pack` reports misfits before it finds a plan too large.
- A misfit names the first stretch that's too long. A failure's message names the first three misfits, and counts the rest.
- A `Usage` that a caller builds can't have a negative count, or more overhead than an Int can hold.
