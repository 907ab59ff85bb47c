# Notes

## Open questions about the spec
- **Should Market Day's tip lose its "and maybe a lonely neighbor"?** All 37 winning rides use a seat that someone left by stepping off, so the tip points the right way, and it stays. But in none of them does that leave anyone lonely. It could read "Whoever steps off leaves a seat, and someone else will need it."

## Rules that must always hold
1. A seat holds one passenger, and nobody vanishes or turns up in two seats.
2. Nobody moves twice at one stop, and every reshuffle comes to an end.
3. Only someone uncomfortable moves, and they take the nearest free seat that suits them better. Of two as near, they take the one toward the front.
4. A mood changes only as the printed table says, and every step is shown with its true reason.
5. The same choices always produce the same ride.
6. I win exactly when everyone has stepped off, at their own stop, in the mood on their ticket.
7. Every route can be won.
8. Undoing a restart gives me back exactly the ride that I had, with all that I could undo in it.
9. Pausing and playing never change what happens on a ride.
10. What a route's tip says will happen does happen on a ride that wins it.

## Other rules that a player would notice
- The seats are in one line, so a neighbor is whoever sits directly ahead or behind.
- The table of moods is the one in README.md and src/moods.stet.
- A passenger's mood changes at most once per stop. If its cause is still there at the next stop, it changes again then.
- Moods change before anyone moves, and the passenger nearest the front goes first. That's asked afresh after every step, so a move can set off more changes.
- Passengers are seated in the order of their tickets, and the reshuffle waits until everyone at the stop is seated. Those who have just boarded may move too.
- At a stop, passengers step off before anyone boards. There's no reshuffle in between.
- A seat suits someone better if it has fewer unwelcome neighbors, or for Cheer, if it has any company. It needn't be perfect, and a mover doesn't think about how it would change their mood.
- Once the bus has settled, anyone who is still uncomfortable gets a line that says why they stay. If those lines don't all fit below the last step's reason, that reason stays in sight, and the rest are reached by scrolling.
- When a stop's lines don't all fit, their heading says how many more there are, and that ↑ and ↓ reach them.
- A missed ticket doesn't end the ride. It's marked, and the bus goes on to the end of the line.
- A hint or a refusal takes the place of the prompt, until the player presses ← or → or the ride changes.
- Enter both skips a reshuffle and drives on. After one Enter too many, u and then Enter plays that stop again.
- In a reshuffle, Space pauses it or sets it playing, and the key bar says which. It takes no step itself, and the next step comes after the usual wait, in full. On a settled bus it does nothing, so a pause that comes late can't drive off.
- After a restart, u or Backspace brings back the old ride and its cursor, at the same stop and step, even if it was finished. An unfinished reshuffle plays on, even if it had been paused. A hint or a refusal doesn't come back.
- Seating someone lets the old ride go for good, and nothing else does. While there's one to bring back, the key bar says "u undo restart" in place of "u undo" and "r restart".
- If nobody has been seated, r does nothing.
- Every route is open from the start, and hints and undos cost nothing.
- A ride waits while the menu or the rules are showing, or the window is too small.
- Nothing is saved. Wins and unfinished rides last until the program ends.
