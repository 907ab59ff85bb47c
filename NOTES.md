# Notes

## Open questions about the spec
None.

## Rules that must always hold
1. A seat holds one passenger, and nobody vanishes or turns up in two seats.
2. Nobody moves twice at one stop, and every reshuffle comes to an end.
3. Only someone uncomfortable moves, and they take the nearest free seat that suits them better. Of two as near, they take the one toward the front.
4. A mood changes only as the printed table says, and every step is shown with its true reason.
5. The same choices always produce the same ride.
6. I win exactly when everyone has stepped off, at their own stop, in the mood on their ticket.
7. Every route can be won.
8. Undoing a restart gives me back exactly the ride that I had, with all that I could undo in it.
9. Pausing and playing never change what happens on a ride.
10. What a route's tip says will happen does happen on a ride that wins it.
11. Leaving and coming back gives me exactly the wins and rides that I had, with all that I could undo.
12. Whatever is in the file, every ride that I'm shown has come from its route's start by the rules.
13. A save is never left half written, just one copy has it at a time, and a file that the game refused is never changed.
14. If I restart a ride and then press only Enter, everyone whom I had seated on it gets the same seat again.
15. Nobody is seated until I press a key to seat them.
16. The game never writes over anything but what it last read or wrote there itself.
17. A kill loses at most the last second, even if I had suspended the game by Ctrl-Z.

## Other rules that a player would notice
- The seats are in one line, so a neighbor is whoever sits directly ahead or behind.
- The table of moods is the one in README.md and src/moods.stet.
- A passenger's mood changes at most once per stop. If its cause is still there at the next stop, it changes again then.
- Moods change before anyone moves, and the passenger nearest the front goes first. That's asked afresh after every step, so a move can set off more changes.
- Passengers are seated in the order of their tickets, and the reshuffle waits until everyone at the stop is seated. Those who have just boarded may move too.
- At a stop, passengers step off before anyone boards. There's no reshuffle in between.
- A seat suits someone better if it has fewer unwelcome neighbors, or for Cheer, if it has any company. It needn't be perfect, and a mover doesn't think about how it would change their mood.
- Once the bus has settled, anyone who is still uncomfortable gets a line that says why they stay. If those lines don't all fit below the last step's reason, that reason stays in sight, and the rest are reached by scrolling.
- When a stop's lines don't all fit, their heading says how many more there are, and that ↑ and ↓ reach them.
- A missed ticket doesn't end the ride. It's marked, and the bus goes on to the end of the line.
- A hint or a refusal takes the place of the prompt, until the player presses ← or → or the ride changes.
- Enter both skips a reshuffle and drives on. After one Enter too many, u and then Enter plays that stop again.
- In a reshuffle, Space pauses it or sets it playing, and the key bar says which. It takes no step itself, and the next step comes after the usual wait, in full. On a settled bus it does nothing, so a pause that comes late can't drive off.
- After a restart, u or Backspace brings back the old ride and its cursor, at the same stop and step, even if it was finished. An unfinished reshuffle plays on, even if it had been paused. A hint or a refusal doesn't come back.
- Ctrl-H does just what Backspace does, since some terminals send that for it.
- Seating someone lets the old ride go for good, and nothing else does. While there's one to bring back, the key bar says "u undo restart" in place of "u undo" and "r restart".
- If nobody has been seated, r does nothing.
- After a win, Enter goes on to the next route.
- Each route remembers the seat that I last chose for each passenger, and not one that they moved to. The cursor starts there when their turn comes, or if it's taken, on the free seat nearest to it, with a tie going toward the front. Only seating them again changes it, even if the seat was taken when their turn came.
- For someone who has never been seated on the route, the cursor starts on the free seat nearest the last one chosen, or on seat 1 for the first in line.
- Every route is open from the start, and hints and undos cost nothing.
- A ride waits while the menu or the rules are showing, or the window is too small.
- The game opens on the menu, with the route that was last chosen. Each ride is at the same stop and step, with the same cursor and reasons, and a restart can still be undone. A win stays ticked, even if its ride was undone or restarted.
- The remembered seats are saved. A save from before they were remembered gives the seats of each ride, or of the ride behind its restart, and its cursor stays where it was left.
- An unfinished reshuffle comes back from a save paused. One that was behind a restart plays on when that's undone, as it always does. A hint or a refusal isn't saved.
- The game is saved on q, Ctrl-C, a closed terminal or a signal to stop. Ctrl-Z waits for all that was pressed before it to be saved. If that fails, the game is suspended anyway.
- A save that's damaged, in use, or can't be read or made stops the game from starting. It exits with 1, and prints one line with the file's name, what's wrong, and that `--no-save` plays without it. With no home folder and neither option, the line says that in place of a name.
- A save is damaged if it isn't a save, is cut short, has had a byte changed, or holds a ride that the rules can't produce, or remembers a seat or a passenger that its route doesn't have. So is a file of over a megabyte, which no save comes near.
- A missing save is made as the game starts. A file that the player may not write is refused. A good save on a full disk, or in a folder that takes no new files, opens, and shows "Not saved" at the first change.
- A link is followed, and stays a link. Each save goes where the name leads at that moment, so a link may be made, changed or removed during play.
- If a save fails during play, the last good one stays, and the menu and the ride show "Not saved" until one works. It's tried again on leaving, at Ctrl-Z, and at each change to what's saved, which a pause or a change of page isn't.
- A save that's deleted during play is made again at the next change. If I quit with no further change, it stays deleted, since that's how I start over.
- The save is written only if its file is missing, is empty, or holds exactly what this copy last read or wrote there. Anything else counts as a failed save, and nothing is loaded or merged from it. The reason is "damaged" for a damaged file, and "changed" for a good save, even one that's read-only or that another copy has open. It's "in use" if another copy has taken a file that could otherwise be written.
- If the try on leaving fails, that's said on standard error, and q exits with 1. Ctrl-C and signals exit as they otherwise would. If all is saved already, leaving writes nothing.
- A saved route is known by its title. If its number of seats, number of stops or tickets differ, it starts afresh, isn't won and remembers no seats. A new route starts afresh, and one that's gone is dropped. If that was the chosen route, the first is chosen.
