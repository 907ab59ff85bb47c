# Notes

## Open questions about the spec
SPEC.md is a short brief. These are the answers that the program gives where it's silent.

- **Who is a neighbor?** The seats are in one line, so a neighbor is whoever sits directly ahead or behind.
- **What's in the table?** The brief gives none, so it's invented. It's in src/moods.stet.
- **What stops a chain of moods?** The brief only limits moves. Here a mood also changes at most once per stop, so that every reshuffle ends. If its cause is still there at the next stop, it changes again then.
- **Who goes first?** Moods change before anyone moves, and the passenger nearest the front goes first. That's asked afresh after every step, so a move can set off more changes.

## Rules that must always hold
1. A seat holds one passenger, and nobody vanishes or turns up in two seats.
2. Nobody moves twice at one stop, and every reshuffle comes to an end.
3. Only someone uncomfortable moves, and they take the nearest free seat that suits them better. Of two as near, they take the one toward the front.
4. A mood changes only as the printed table says, and every step is shown with its true reason.
5. The same choices always produce the same ride.
6. I win exactly when everyone has stepped off, at their own stop, in the mood on their ticket.
7. Every route can be won.
