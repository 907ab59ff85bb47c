# Moods on the Bus

Moods on the Bus is a seating puzzle for the terminal. Passengers wait at the stops along a route, and you choose a seat for each. Neighbors then change one another's moods, and anyone uncomfortable moves, so one new passenger can set off a chain all the way down the bus. You win a route by having everyone step off in the mood on their ticket. There are ten routes, and you can play them in any order.

## Your first win
You need `stet` to build the game, and a terminal of at least 80 by 24 to play it. In this folder, run:

    stet build
    tmp/main

1. Press Enter to ride the first route, Sunny Side. Ada and Bo board in Gloom and Cy in Cheer, and all three should step off in Cheer.
2. Press 1, 2 and 3 to seat them side by side.
3. Watch for three seconds, as Cy cheers up Bo and Bo cheers up Ada. The screen then says "All settled".
4. Press Enter to drive on. The screen says "Ding ding!", and you've won. Press Enter for the next route, or q to quit.

## Reading the picture
This is part of the screen on the third route, Musical Chairs, after Ada was given seat 1 and Bo seat 2.

       ╭─────┬───────┬─ Bo ──┬───────┬─ Ada ─╮
      / (._.)│       │ (>_<) │       │ (o_O) │
    ╭─╯      │       │Temper │       │ Worry │
    o   BUS  │       │→Temper│       │→Worry │
    ╰──(O)───┴───1───┴───2───┴───3──(O)──4───╯
    ╌╌╌╌╌╌╌╌╌╌╌╌ ┗━━━━━━━━━━━━━━━━━━━━━━━▲ ╌╌╌
    Tickets  Ada ──── Bo ───── Cy ────────────
     on at   A Cheer  A Temper B Worry
     off at  C Worry  B Temper C Temper

    At Depot ─────────────────────────────────
     Ada (o_O) Cheer → Worry   rattled by Bo's Temper
     Ada (o_O) seat 1 → 4      can't stand Bo's Temper; nearest better seat

- The front of the bus is on the left, with the driver. Each window is a seat, with its number below it.
- A window shows a passenger's name, their face and their mood. The mood after → is the one on their ticket. A ! beside a face means that they're uncomfortable.
- The road marks the latest step, with an arrow for a move or sparks for a change of mood. While someone is waiting for a seat, they're shown at your cursor, above a ▲.
- Stops have letters. Ada's ticket says that she boards at A in Cheer, and should step off at C in Worry.
- The last lines give each step at this stop, with its reason. Bo's Temper turned Ada to Worry, and she then moved away from him.

## The rules
At each stop, some passengers step off, you seat those who are waiting, and then the bus reshuffles by this table. A neighbor is whoever sits directly ahead or behind.

| Mood | beside | turns to | can't stand |
|-|-|-|-|
| Cheer | Temper | Worry | sitting alone |
| Worry | Worry | Temper | Temper |
| Temper | Gloom | Gloom | any neighbor |
| Gloom | Cheer | Cheer | Worry |

Moods change before anyone moves, and the passenger nearest the front goes first. That's asked afresh after every step, so a move can set off more changes. A mover takes the nearest free seat that suits them better, and a tie goes toward the front. A passenger changes mood at most once and moves at most once at a stop, and may do both again at the next.

## The keys
| Key | What it does |
|-|-|
| ↑ ↓, Home or End, and then Enter or Space | Chooses a route in the menu, and rides it |
| 1 to 8, or ← → and then Enter or Space | Seats the next passenger |
| ← → in a reshuffle | Pauses it, and steps back or forward |
| Space in a reshuffle | Pauses it, or sets it playing |
| Enter | Skips to the end of a reshuffle, drives on, or goes to the next route after a win |
| ↑ ↓ on a ride | Scrolls the reasons |
| h | Points to a seat that can win, or says how many seats to undo |
| u, Backspace or Ctrl-H | Takes back a restart, or else the last seat, even at an earlier stop |
| r | Restarts the route, which can be undone until you seat someone |
| m or Esc | Goes to the menu |
| ? | Shows the rules |
| q | Quits |

Hints and undos cost nothing. Each passenger's cursor starts on the seat that you last gave them on that route, or on the nearest free one if it's taken. So after an undo or a restart, you can change one seat and press Enter for the rest. If you drive on by mistake, u and then Enter plays that stop again.

## Your save
The game saves as you play, in the file `.moods-on-the-bus` in your home folder. It opens on the menu, with every win and every ride as you left them, and all that you could undo. An unfinished reshuffle comes back paused. **To start over,** quit and delete the save: `rm ~/.moods-on-the-bus`.

| Option | What it does |
|-|-|
| `--save FILE` | Keeps the game in another file, so that two people can share a computer. A missing or empty file is a new game |
| `--no-save` | Plays a new game, and reads and writes no save. It can't be given with `--save` |

If the save is damaged, is in use by another copy, or can't be read or made, the game says so and doesn't start, and the file stays as it was. If a save fails during play, as on a full disk, the last good one stays, and the screen shows "Not saved" until one works. It tries again at each change, and when you leave or press Ctrl-Z.

The game writes its save only if the file is missing, is empty, or holds exactly what this copy last read or wrote there. Anything else that you put there during play, such as a backup, stays as it is. You play on with your own game and "Not saved" shows, until you move that file aside. To play from a backup, quit and start again. If the save is a link, even one made during play, all this goes for the file that it leads to. There's one limit: the file is checked as each save begins, so one that arrives in the very instant of a save, before the disk has finished it, may be written over.

In a later version, a route keeps its game unless its title, its number of seats or stops, or its tickets have changed.

## What's proved
`stet prove` proves these for any route and any choices.

- **The bus follows the rules above.** A seat holds one passenger, and nobody vanishes. Each step is the one that the rules call for, and records its true cause. Every reshuffle ends.
- **The same choices give the same ride,** whatever you undo, pause or skip. A ride is won exactly when everyone has stepped off in the mood on their ticket.
- **Undo goes back to just before your last seat,** and undoing a restart gives back exactly the ride that you had. After a restart, everyone whom you had seated is offered the same seat again, so long as you give those before them theirs.
- **A hint is right.** Its seat can lead to a win, or its count is the fewest seats to undo.
- **A save's bytes give back every win and ride,** if the routes are the same and no two share a title. Whatever a save holds, each ride that it gives has come from its route's start by the rules.
- **Opening a save changes no file that's there.** A save goes ahead only if the game has just found the file missing, empty, or holding a save that this copy read, wrote or tried to write.

The proofs don't rule out a crash. As it runs, the game checks some indexes and arithmetic, that there's a free seat for whoever is waiting, and that a hint finds some point from which to win.

## What's only tested
`stet test --scripts` tests the rest, and none of it is proved.

- **The routes.** Each of the ten can be won, has a title of its own, and has a tip that comes true on a winning ride.
- **All that you see and press.** That covers the picture, the wording of reasons and hints, the keys (even held down), the timer, the options, the messages and the exit codes.
- **The save on the disk.** Quitting or a signal saves the game, a kill loses at most the last second, and a simulated power cut leaves a whole save. A damaged file is refused, an older version's save opens, links are followed, and just one copy has a save at a time. It's also only tested that the file which the game checks is the one that it then replaces.
