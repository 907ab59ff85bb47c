# Moods on the Bus

A seating puzzle for the terminal. You choose a seat for each passenger at each stop. Neighbors then change one another's moods, and anyone uncomfortable moves, one step at a time, with the reason beside it. Have everyone step off in the mood on their ticket. There are ten routes.

       ╭─────┬───────┬─ Bo ──┬───────┬─ Ada ─╮
      / (._.)│       │ (>_<) │       │ (o_O) │
    ╭─╯      │       │Temper │       │ Worry │
    o   BUS  │       │→Temper│       │→Worry │
    ╰──(O)───┴───1───┴───2───┴───3──(O)──4───╯
    ╌╌╌╌╌╌╌╌╌╌╌╌ ┗━━━━━━━━━━━━━━━━━━━━━━━▲ ╌╌╌
     Ada (o_O) Cheer → Worry   rattled by Bo's Temper
     Ada (o_O) seat 1 → 4      can't stand Bo's Temper; nearest better seat

## Playing
It needs a terminal of at least 80 by 24.

    stet build
    tmp/main

For a first win, press Enter, then 1, 2 and 3. Watch the cheer spread, and press Enter to drive on.

| Mood | beside | turns to | can't stand |
|-|-|-|-|
| Cheer | Temper | Worry | sitting alone |
| Worry | Worry | Temper | Temper |
| Temper | Gloom | Gloom | any neighbor |
| Gloom | Cheer | Cheer | Worry |

Moods change first, and then people move, with the front going first. A mover takes the nearest free seat that suits them better, and a tie goes toward the front. At each stop, a passenger changes mood at most once and moves at most once.

| Key | What it does |
|-|-|
| 1 to 8, or ← → and Enter or Space | Seats the next passenger |
| ← → in a reshuffle | Pauses it, and steps back or forward |
| Space in a reshuffle | Pauses it, or sets it playing |
| Enter | Skips to the end of a reshuffle, or drives on |
| ↑ ↓ | Scrolls the reasons, or chooses a route |
| h | Points to a seat that can win, or says how far to undo |
| u or Backspace | Takes back the last seat, or a restart |
| r | Restarts the route, which can be undone until you seat someone |
| m or Esc, ?, q | Menu, rules, quit |

Each passenger's cursor starts on the seat that you last gave them on that route, or on the nearest free one if it's taken. So after an undo or a restart, you can change one seat and press Enter for the rest.

## Your save
The game saves as you play, in the file `.moods-on-the-bus` in your home folder. It opens on the menu, with every win and every ride as you left them, and all that you could undo. An unfinished reshuffle comes back paused.

| Option | What it does |
|-|-|
| `--save FILE` | Keeps the game in another file, so that two people can share a computer. A missing or empty file is a new game |
| `--no-save` | Plays a new game, and reads and writes no save |

You can't give both. **To start over,** quit and delete the save: `rm ~/.moods-on-the-bus`.

If the save is damaged, is in use by another copy, or can't be read or made, the game says so and doesn't start, and the file stays as it was. If a save fails during play, as on a full disk, the last good one stays, and the screen shows "Not saved" until one works. It tries again at each change, and when you leave or press Ctrl-Z.

The game writes its save only if the file is missing, is empty, or holds exactly what this copy last read or wrote there. Anything else that you put there during play, such as a backup, stays as it is. You play on with your own game and "Not saved" shows, until you move that file aside. To play from a backup, quit and start again. If the save is a link, even one made during play, all this goes for the file that it leads to. There's one limit: the file is checked as each save begins, so one that arrives in the very instant of a save, before the disk has finished it, may be written over.

In a later version, a route keeps its game unless its title, its number of seats or stops, or its tickets have changed.

## What's proved
These hold for any route and any choices.

**The bus**
- A seat holds one passenger and nobody is in two. Everyone is on the bus from the stop where they're seated until the stop on their ticket, and steps off there in the mood that they were in.
- Whoever is next in line gets the seat that you chose, in the mood that they board in. A seat is refused only if it's taken or isn't there.
- Nobody moves twice or changes mood twice at one stop, and everyone may again at the next.
- Moods change, and passengers are uncomfortable, exactly as the table above says. Two unwelcome neighbors are worse than one.
- Each step of a reshuffle is the one that the rules above call for, including the nearest seat and the tie, and nothing else changes. Someone who is comfortable never moves.
- Every reshuffle ends, whether it's watched or skipped, and only when no step is left.

**The reasons**
- A step records the neighbor who caused a change, or the neighbors that a mover left, and records a tie exactly when there was one.
- The excuse for staying put is "has moved" exactly when that passenger has moved at this stop. Otherwise no free seat is better.

**The game**
- Whatever you undo, pause or skip, the ride has come from the route's start by the rules. The seats that you choose are all that the rules leave open, so the same choices give the same ride. The compiler also checks that a ride can't read a clock, a random number or anything else outside it.
- Undoing a restart gives back exactly the ride that you had, with its cursor and all that you could undo in it, and with no pause, hint or refusal. That ride is kept until you seat someone. If nobody has been seated, a restart does nothing.
- With no restart to undo, undo goes back to just before the last seat that you chose, even at an earlier stop. Stepping back takes back just the last step.
- Pausing or playing changes nothing but whether the reshuffle is paused.
- Stepping either way pauses a reshuffle, and a pause never carries over to another.
- A ride counts as won exactly when everyone has stepped off in the mood on their ticket. A route counts as won from then on, and not before.
- If the ride can still be won, a hint points to a seat that can win. If it can't, the hint gives the fewest seats to undo before it can.
- A hint or a refusal is true for as long as it shows, and goes once the cursor or the ride moves on.
- While someone is waiting, the cursor is on a free seat.
- A route remembers the seat that you last chose for each passenger, and only seating them again changes it.
- When a passenger's turn comes, the cursor starts on their remembered seat, or on the nearest free one if it's taken. Undoing a restart or opening a save puts the cursor back where it was left instead.
- After a restart, everyone whom you had seated on that ride finds their seat free, so long as you give those before them the same seats again.

**The save**
- A save that's read back unchanged always gives you the chosen route and every win, ride, cursor and remembered seat exactly, with all that could be undone, a restart included. An unfinished reshuffle is paused, and there's no hint or refusal. This assumes that the routes haven't changed, and that no two share a title.
- Whatever a save holds, every ride that it gives has come from its route's start by the rules, and so has any ride behind a restart.
- When a save opens in a version with other routes, a route keeps its game if its title, numbers of seats and stops, and tickets are the same. Any other starts afresh, isn't won and remembers no seats. The chosen route is the one with the saved title, or else the first.
- Opening a save changes no file that's there, and nothing else writes to a file unless a save has opened. So a file that's refused at the start stays as it was.
- A save goes ahead only if the game has just found the file missing, empty, or holding this copy's own save. That's the one that it opened or last saved, or one that it has since tried to save and the disk failed to finish.

## Where the proofs stop
They stop at the game's state, in src/game.stet, at a save's bytes, in src/save.stet, and at when the file may be replaced, in src/save_file.stet. Nothing is proved about how a reason, a hint or a refusal is put into words, what's drawn, which key does what, or the timer that plays a reshuffle. Nor is it proved that the latest game reaches the disk, that the file is read back whole, or that the file which the game checks before a save is the one that it then replaces.

The proofs don't rule out a crash. These are checked as the game runs: indexes and arithmetic that the compiler couldn't prove safe, that there's a free seat for whoever is waiting, and that a hint finds some point from which the route can be won.

## What's only tested
- That each of the ten routes can be won, that following the hints wins it, and that they name the seat that they point to.
- That what a tip says will happen does happen on a ride that wins its route.
- The wording of the reasons, and which neighbors they blame. On every bus of five seats, and generated ones of eight, each line is compared with what an onlooker who sees only the seats would say.
- That each step's reason is on the screen when the step is taken, and that the bus, the tickets and the menu show the game as it is. Random rides on every route are read at every step, in windows of 24 to 40 rows. If you skip a reshuffle, the last step's reason is in sight. Whenever lines are out of sight, the screen says so, and ↑ and ↓ reach them.
- The keys, including every seat of every route, and the cursor, the timer and the rest of the screen.
- That pressing only Enter after a restart gives everyone the same seat again, that nobody is seated until you press a key, and that of two seats as near a taken one, the front one is offered.
- That a restart can still be undone after the menu, the rules or another route.
- That a reshuffle that's set playing waits in full before its next step, and that Space does nothing on a settled bus.
- That the game keeps up with any key that's held down, on the largest route.
- That the game is saved on q, Ctrl-C or a signal, and that a kill loses at most the last second, even while hints are being searched for, or after Ctrl-Z.
- That a kill, a power cut or a failing disk in mid-save leaves the save before or the save after, whole. Those are tried on a simulated disk.
- That a damaged file is refused without a crash, including a save that's cut short anywhere or changed in any one bit.
- That whatever is copied or moved into the save's place during play is left alone, unless it's empty or the game's own, and that saving goes on once it's gone.
- That a link is followed and stays a link, even if it's made or changed during play.
- That just one copy has a save at a time, even when several start together.
- The options, the messages and exit codes, and "Not saved".
- That no two routes share a title, and that a save still opens when the routes change, or if it's from before seats were remembered.

As a check on the claims themselves, every bus of up to six seats, and generated ones of eight, are also compared with a plain version of the rules.
