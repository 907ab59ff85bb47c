# Reviews

## 2027-01-07, at d51dd5a

### What I tried
All of it was in the built program, on a terminal.
- About 60,000 random keys over 540 sittings, ended by q, Ctrl-C, a signal or a closed terminal. The bus, cursor, prompt, hints and menu always agreed with a separate model of the rules, including undos, restarts and remembered seats.
- Odd keys, a paste, windows from 1 by 1 to 500 by 300, and the timer. The slowest of 14 hints on Last Bus Home took 0.7 seconds.
- Saves with odd names, behind links, and in a folder that moves. Pipes and devices as saves, a limit on file size, a second copy, kills as it saves, and signals during a hint or on a stalled terminal.
- 500 saves that were cut short, or altered and given a good checksum. None crashed it, and none that was refused was changed.
- A save from the build before seats were remembered, and saves that are deleted or replaced during play.

I didn't try a really full disk, a power cut, or a file that the player may not write.

### Bugs
**1. A file that's copied over the save during play is destroyed without a word, though the game would refuse it.**
- Input: run `tmp/main --save s`, with no such file, and press Enter and 1. Wait a second, and in another shell run `echo hello > t; cp t s`, or `echo hello > s`. Then press 2 and q.
- The right answer: `s` still holds "hello", the screen shows "Not saved", and q exits with 1. NOTES.md says, "If a file that the game would refuse has taken its place, that's left alone, and the game is 'Not saved'." That is what happens with `mv t s`.
- What it did: it replaced "hello" with a save, showed no warning, and exited with 0.

### For the owner to decide
Each of these looks deliberate, and I saw each happen.
1. **A good save that's put back during play is lost at the next change, with no warning.** Win Sunny Side with `--save backup`, and quit. Start with `--save s`, run `mv backup s`, and press ↓ and q. The win is now in no file. Likewise, if you delete the save while one copy is open, and win a route in a second copy and quit it, the first copy's next change wipes out that win. A test expects the overwriting, but neither README.md nor NOTES.md tells of it. Should such a save be left alone too?
2. **Trying one seat can make the game forget a winning seat that you never meant to change.** This follows from the open question in NOTES.md. Win Last Bus Home with seats 5, 6, 3, 7, 5, 1, 3 and 3. Press r, 6, and then only Enter. Bo's seat is taken, so he's offered another, and nothing says so. Press r and 5 to put Ada back: Bo's cursor is on seat 4, and Enter alone now meets 3 tickets of 8. The winning ride can't be brought back. Should the screen say when the seat that's offered isn't the remembered one?
3. **A second r doesn't put the cursor back.** On Sunny Side, press 3, 1, 4, r, ←, r and Enter. Ada gets seat 2, and her seat 3 and the old ride are gone. That's the rule that r does nothing if nobody is seated, but a player may take it for "restart, and then only Enter".
4. **An older save that was left just after a restart doesn't repeat its ride.** In the build at 57999b6, press 3, 1, 4, r and q on Sunny Side. In this one, Enter alone then gives seats 1, 2 and 4, and remembers those. The older build also calls a save from this one "damaged", which could lead someone to delete it.
