# Notes

## Open questions about the spec
SPEC.md is a short brief. These are the answers that the program gives where it's silent.

- **Who is a neighbor?** The seats are in one line, so a neighbor is whoever sits directly ahead or behind.
- **What's in the table?** The brief gives none, so it's invented. It's in src/moods.stet.
- **What stops a chain of moods?** The brief only limits moves. Here a mood also changes at most once per stop, so that every reshuffle ends. If its cause is still there at the next stop, it changes again then.
- **Who goes first?** Moods change before anyone moves, and the passenger nearest the front goes first. That's asked afresh after every step, so a move can set off more changes.
- **Should one key both skip and drive on?** Enter does both. If it's pressed to skip just after the bus has settled, it drives on, and that stop's reasons can only be read again by undoing a seat. The alternative is to let ← go back over a drive.
- **Should a restart be undoable?** r clears the ride at once, even a winning one, and u doesn't bring it back. It could ask first, or be undone.
- **Should a paused reshuffle resume?** Once paused, it can only be stepped or skipped. A key could set it playing again.
- **Must a route's tip help to win it?** Two state a rule that's no use there, and could be reworded. Seaside Special's speaks of going full circle, which takes four changes, and it has time for three. Wedding Party's is about ties, and none of its winning rides has one.

## Rules that must always hold
1. A seat holds one passenger, and nobody vanishes or turns up in two seats.
2. Nobody moves twice at one stop, and every reshuffle comes to an end.
3. Only someone uncomfortable moves, and they take the nearest free seat that suits them better. Of two as near, they take the one toward the front.
4. A mood changes only as the printed table says, and every step is shown with its true reason.
5. The same choices always produce the same ride.
6. I win exactly when everyone has stepped off, at their own stop, in the mood on their ticket.
7. Every route can be won.

## Other rules that a player would notice
- Passengers are seated in the order of their tickets, and the reshuffle waits until everyone at the stop is seated. Those who have just boarded may move too.
- At a stop, passengers step off before anyone boards. There's no reshuffle in between.
- A seat suits someone better if it has fewer unwelcome neighbors, or for Cheer, if it has any company. It needn't be perfect, and a mover doesn't think about how it would change their mood.
- Once the bus has settled, anyone who is still uncomfortable gets a line that says why they stay. If those lines don't all fit below the last step's reason, that reason stays in sight, and the rest are reached by scrolling.
- When a stop's lines don't all fit, their heading says how many more there are, and that ↑ and ↓ reach them.
- A missed ticket doesn't end the ride. It's marked, and the bus goes on to the end of the line.
- A hint or a refusal takes the place of the prompt, until the player presses ← or → or the ride changes.
- Every route is open from the start, and hints and undos cost nothing.
- A ride waits while the menu or the rules are showing, or the window is too small.
- Nothing is saved. Wins and unfinished rides last until the program ends.
