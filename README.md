# Moods on the Bus

A seating puzzle for the terminal. You choose a seat for each passenger at each stop. Neighbors then change one another's moods, and anyone uncomfortable moves, one step at a time, with the reason beside it. Have everyone step off in the mood on their ticket. There are ten routes.

       ╭─────┬───────┬─ Bo ──┬───────┬─ Ada ─╮
      / (._.)│       │ (>_<) │       │ (o_O) │
    ╭─╯      │       │Temper │       │ Worry │
    o   BUS  │       │→Temper│       │→Worry │
    ╰──(O)───┴───1───┴───2───┴───3──(O)──4───╯
    ╌╌╌╌╌╌╌╌╌╌╌╌ ┗━━━━━━━━━━━━━━━━━━━━━━━▲ ╌╌╌
     Ada (o_O) Cheer → Worry   rattled by Bo's Temper
     Ada (o_O) seat 1 → 4      can't stand Bo's Temper; nearest better seat

## Playing
It needs a terminal of at least 80 by 24.

    stet build
    tmp/main

For a first win, press Enter, then 1, 2 and 3. Watch the cheer spread, and press Enter to drive on.

| Mood | beside | turns to | can't stand |
|-|-|-|-|
| Cheer | Temper | Worry | sitting alone |
| Worry | Worry | Temper | Temper |
| Temper | Gloom | Gloom | any neighbor |
| Gloom | Cheer | Cheer | Worry |

Moods change first, and then people move, with the front going first. A mover takes the nearest free seat that suits them better, and a tie goes toward the front. At each stop, a passenger changes mood at most once and moves at most once.

| Key | What it does |
|-|-|
| 1 to 8, or ← → and Enter | Seats the next passenger |
| ← → in a reshuffle | Pauses it, and steps back or forward |
| Enter or Space | Skips to the end of a reshuffle, or drives on |
| ↑ ↓ | Scrolls the reasons, or chooses a route |
| h | Points to a seat that can win, or says how far to undo |
| u or Backspace | Takes back the last seat |
| r | Restarts the route |
| m or Esc, ?, q | Menu, rules, quit |

## What's proved
- A seat holds one passenger and nobody is in two. Everyone is on the bus from the stop where they're seated until the stop on their ticket, and steps off there in the mood that they were in.
- Nobody moves twice or changes mood twice at one stop, and every reshuffle ends.
- Each step of a reshuffle is the one that the rules above call for, including the nearest seat and the tie, and nothing else changes. It ends only when no step is left. Someone who is comfortable never moves.
- A passenger is uncomfortable exactly when the table's last column says so.
- A ride counts as won exactly when everyone has stepped off in the mood on their ticket.

The compiler also checks that a ride can't read a clock, a random number or anything else outside it, so the same choices give the same ride.

## What's only tested
- The table's other columns, and that two unwelcome neighbors are worse than one. Every bus of up to six seats, and generated ones of eight, are compared with a plain version of the rules.
- That every route can be won, and that following the hints wins it.
- That undoing, pausing and skipping don't change a ride.
- The screen, the keys and the wording of the reasons.

Indexes and arithmetic that the compiler couldn't prove safe are checked as the game runs.
