# Notes

## Open questions about the spec
None.

## Rules that must always hold
1. A seat holds one passenger, and nobody vanishes or turns up in two seats.
2. Nobody moves twice at one stop, and every reshuffle comes to an end.
3. Only someone uncomfortable moves, and they take the nearest free seat that suits them better. Of two as near, they take the one toward the front.
4. A mood changes only as the printed table says, and every step is shown with its true reason.
5. The same choices always produce the same ride, however I pause and play it.
6. I win exactly when everyone has stepped off, at their own stop, in the mood on their ticket.
7. Every route can be won, and what its tip says will happen does happen on a ride that wins it.
8. Nobody is seated until I press a key to seat them.
9. Undoing a restart gives me back exactly the ride that I had, with all that I could undo in it.
10. If I restart a ride and then press only Enter, everyone whom I had seated on it gets the same seat again.
11. Leaving and coming back gives me exactly the wins and rides that I had, with all that I could undo.
12. Whatever is in the file, every ride that I'm shown has come from its route's start by the rules.
13. A save is never left half written, and just one copy has it at a time.
14. The game never writes over anything but an empty file or what it last read or wrote there itself, so a file that it refused is never changed.
15. A kill loses at most the last second, even if I had suspended the game by Ctrl-Z.

## Other rules that a player would notice
These are the ones that neither SPEC.md nor README.md gives.

### The ride
- Passengers are seated in the order of their tickets. Nothing reshuffles until everyone at the stop is seated, and then those who have just boarded may move too.
- A seat suits someone better if it has fewer unwelcome neighbors, or for Cheer, if it has any company. It needn't be perfect, and a mover doesn't think about how it would change their mood.
- A missed ticket is marked, and the bus goes on to the end of the line.
- A win stays ticked, even if its ride is undone or restarted.

### The screen and the keys
- Once the bus has settled, anyone who is still uncomfortable gets a line that says why they stay. If a stop's lines don't all fit, the last step's reason stays in sight, and the heading says how many more ↑ and ↓ can reach.
- A seat that's taken or isn't there is refused. A hint or a refusal takes the place of the prompt until I press ← or → or the ride changes, and doesn't come back when a restart is undone or a save opens.
- A ride waits while the menu or the rules are showing, or the window is too small.
- The key bar says whether Space will pause or play. Space takes no step itself, and the next comes after the usual wait, in full. On a settled bus it does nothing, so a pause that comes late can't drive off. A pause never carries over to another reshuffle.
- After a win, Space goes on as Enter does, and the last route leads to the menu. After a loss, neither does anything.
- If nobody has been seated, r does nothing. While a restart can be undone, the key bar says "u undo restart" in place of "u undo" and "r restart".
- Undoing a restart brings back the ride's cursor, stop and step, even if it was finished. An unfinished reshuffle plays on, even if it had been paused or has come from a save.
- The seat that's remembered is the one that I chose, and not one that the passenger moved to. Only seating them again changes it, even if it was taken when their turn came.
- For someone who has never been seated on the route, the cursor starts on the free seat nearest the last one chosen, or on seat 1 for the first in line. Of two free seats as near, the cursor always starts on the front one.

### The save
- It keeps the chosen route, each ride's cursor and the remembered seats. One from before seats were remembered gives the seats of each ride, or of the ride behind its restart, and its cursor stays where it was left.
- A saved route is known by its title. A new or changed route starts afresh, isn't won and remembers no seats. One that's gone is dropped, and if that was the chosen route, the first is chosen.
- A missing save is made as the game starts, with mode 600. A save keeps any mode that I give it, and nothing is left beside it.
- A save is damaged if it isn't a save, is cut short, has had a byte changed, is over a megabyte, holds a ride that the rules can't produce, or remembers a seat or a passenger that its route doesn't have.
- A refusal to start exits with 1, and prints one line with the file's name, what's wrong, and that `--no-save` plays without it. With no home folder and neither option, the line says that in place of a name.
- A file that I may not write is refused. A good save on a full disk, or in a folder that takes no new files, opens, and shows "Not saved" at the first change. That shows on the menu and the ride. A pause or a change of page doesn't count as a change.
- The game is saved on q, Ctrl-C, a closed terminal or a signal to stop, unless all is saved already. If that fails, it's said on standard error, and q exits with 1. Ctrl-C and signals exit as they otherwise would.
- Ctrl-Z waits for all that was pressed before it to be saved. If that fails, the game is suspended anyway.
- A save that's deleted during play is made again at the next change. If I quit with no further change, it stays deleted, since that's how I start over.
- Nothing is loaded or merged from a file that takes the save's place during play. The reason that saving fails is "damaged" for a damaged file, and "changed" for a good save, even one that's read-only or that another copy has open. It's "in use" if another copy has taken a file that could otherwise be written.
- A link stays a link. Each save goes where the name leads at that moment, so a link may also be changed or removed during play.
