# Notes

## Open questions
The spec is a short brief, so these were decided without the owner.
- **Is the last piece of a frame padded too?** Taken as yes, as in SCTP, since a plan that counts the padding is safe for formats that leave it out. If the capacity isn't a multiple of the alignment, its last few bytes are never used, and an item that needs them is reported.
- **Is "too small" a ban or a preference?** Taken as a preference. An item that can only be sent with a small fragment is still sent, since it does fit.
- **Does an item that can never fit hold up its stream?** `pack` fails and plans nothing. `pack_what_fits` leaves the item out and carries on with the rest of its stream.

## Rules that must always hold
1. Every byte of my item is sent exactly once, and its fragments come in order.
2. An item never starts before the earlier items of its stream have finished.
3. No frame overflows, counting headers and padding, and its pieces are aligned and back to back.
4. My item is only split where I said that it may be.
5. An item is left out only if it can never fit, and then I'm told.
6. Every byte of every frame is counted once, as payload, overhead or unused space.
7. My item gets no more small fragments than its split points force on it.
8. No frame is empty.
9. No input makes a call panic or run forever, though a large enough plan can fill memory.

## Other rules
- A whole item never counts as a small fragment, however short it is.
- Where every way on makes a small fragment, the longest such cut is made, and it isn't shortened to fit a gap.
- Listed split points may be unsorted or repeated, and may include 0 and the item's size.
- A format whose header doesn't fit in a frame isn't refused. Every item is reported instead, even an empty one.
- If several failures apply, the first item with a point past its end is reported before any misfit, and `pack` reports misfits before it finds a plan too large.
- A misfit names the first stretch that's too long. A failure's message names the first three misfits, and counts the rest.
- A `Usage` that a caller builds can't have a negative count, or more overhead than an Int can hold.
