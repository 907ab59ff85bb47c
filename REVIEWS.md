# Reviews

## 2027-01-07, at d51dd5a

### What I tried
All of it was in the built program, on a terminal.
- About 60,000 random keys over 540 sittings, ended by q, Ctrl-C, a signal or a closed terminal. The bus, cursor, prompt, hints and menu always agreed with a separate model of the rules, including undos, restarts and remembered seats.
- Odd keys, a paste, windows from 1 by 1 to 500 by 300, and the timer. The slowest of 14 hints on Last Bus Home took 0.7 seconds.
- Saves with odd names, behind links, and in a folder that moves. Pipes and devices as saves, a limit on file size, a second copy, kills as it saves, and signals during a hint or on a stalled terminal.
- 500 saves that were cut short, or altered and given a good checksum. None crashed it, and none that was refused was changed.
- A save from the build before seats were remembered, and saves that are deleted or replaced during play.

I didn't try a really full disk, a power cut, or a file that the player may not write.

### Bugs
**1. A file that's copied over the save during play is destroyed without a word, though the game would refuse it.**
- Input: run `tmp/main --save s`, with no such file, and press Enter and 1. Wait a second, and in another shell run `echo hello > t; cp t s`, or `echo hello > s`. Then press 2 and q.
- The right answer: `s` still holds "hello", the screen shows "Not saved", and q exits with 1. NOTES.md says, "If a file that the game would refuse has taken its place, that's left alone, and the game is 'Not saved'." That is what happens with `mv t s`.
- What it did: it replaced "hello" with a save, showed no warning, and exited with 0.

### For the owner to decide
Each of these looks deliberate, and I saw each happen.
1. **A good save that's put back during play is lost at the next change, with no warning.** Win Sunny Side with `--save backup`, and quit. Start with `--save s`, run `mv backup s`, and press ↓ and q. The win is now in no file. Likewise, if you delete the save while one copy is open, and win a route in a second copy and quit it, the first copy's next change wipes out that win. A test expects the overwriting, but neither README.md nor NOTES.md tells of it. Should such a save be left alone too?
2. **Trying one seat can make the game forget a winning seat that you never meant to change.** This follows from the open question in NOTES.md. Win Last Bus Home with seats 5, 6, 3, 7, 5, 1, 3 and 3. Press r, 6, and then only Enter. Bo's seat is taken, so he's offered another, and nothing says so. Press r and 5 to put Ada back: Bo's cursor is on seat 4, and Enter alone now meets 3 tickets of 8. The winning ride can't be brought back. Should the screen say when the seat that's offered isn't the remembered one?
3. **A second r doesn't put the cursor back.** On Sunny Side, press 3, 1, 4, r, ←, r and Enter. Ada gets seat 2, and her seat 3 and the old ride are gone. That's the rule that r does nothing if nobody is seated, but a player may take it for "restart, and then only Enter".
4. **An older save that was left just after a restart doesn't repeat its ride.** In the build at 57999b6, press 3, 1, 4, r and q on Sunny Side. In this one, Enter alone then gives seats 1, 2 and 4, and remembers those. The older build also calls a save from this one "damaged", which could lead someone to delete it.

## 2027-01-07, second review, at a561071

The code is the same as in the review above, so its bug and its questions still stand.

### What I tried
All of it was in the built program, on a terminal.
- The reasons, against a separate model, for each of the 38,313 ways that a reshuffle can start on the ten routes, at 80 by 24. The faces, the "!" marks, every line, the count of hidden lines and the scrolling all agreed. So did 1,200 of them in taller windows.
- Ctrl-Z, followed by `fg`, `bg`, `kill`, `kill -9`, `exit` or a closed terminal. Starting in the background, in a pipeline, or with a stream closed.
- Errors injected into the system calls of a save, once or from then on: a full disk, denied access, and a failed sync, rename or lock. The save always opened afterward with its win, and q exited with 0 only if the last change was in it. On a disk that takes 4 seconds to save, q and Ctrl-C lost nothing. A signal there lost the last seat, and said so.
- Odd home folders, chains of links, hard links, and a link, folder or pipe that takes the save's place during play.
- Seven settings of TERM, NO_COLOR, and the other codes that terminals send for keys.
- 113 hints on Last Bus Home, of which the slowest took 0.6 seconds. Over 600 rides in one sitting, the open files stayed the same and memory stayed near 4 MB.

I didn't try a power cut, a network disk or a second user.

### Bugs
All three are small, and none harms what was already saved.

**1. If the save is moved during play and a link is left in its place, nothing more is saved.**
- Input: run `tmp/main --save s`, with no such file, and press Enter. In another shell run `mkdir sync; mv s sync/t; ln -s sync/t s`, as you would to keep it in a synced folder. Press 1, 2, 3, Enter and Enter, which wins, and then q. The save in the home folder does the same.
- The right answer: the win is saved through the link. NOTES.md says, "A link is followed, and stays a link", and this isn't a file that the game would refuse: the next sitting opens that same link and saves through it.
- What it did: it showed "Not saved", exited with 1, and said that "the path is a link that this program can't follow" and "access is denied". The next sitting had no win.

**2. Backspace does nothing on a terminal that sends it as Ctrl-H.**
- Input: on a terminal whose Backspace sends the byte 8, with `stty erase ^H`, press Enter, 1 and Backspace. Pressing Ctrl-H sends the same byte.
- The right answer: Ada's seat is taken back, since README.md gives "u or Backspace" for that.
- What it did: nothing, and Bo was still waiting. It works if Backspace sends the byte 127.

**3. A change made just before Ctrl-Z stays unsaved while the game is suspended, so a kill much later loses it.**
- Input: on Last Bus Home, press 1 and 2. Then press h, 3 and Ctrl-Z, about 0.15 seconds apart, so that the last two come while the hint is being searched for. Wait five seconds, run `kill -9 %1`, and start the game again. It also happens with no hint, if two seats and Ctrl-Z all come within a tenth of a second.
- The right answer: Cy is in seat 3, as after `fg` or a plain `kill %1`. NOTES.md says, "A kill loses at most the last second."
- What it did: Cy was still waiting for a seat.

### For the owner to decide
Each of these looks deliberate, and I saw each happen.
1. **Pressing "Enter for the rest" runs on into the next route.** Win Cold Shoulder with seats 1, 3 and 2, and press r. Win Sunny Side, press r, and then press Enter seven times where five would do. The sixth opens Cold Shoulder, and the seventh seats Ada there, so its restart can no longer be undone. Its tick and its remembered seats are kept. Should going on from a win take another key?
2. **If the save is deleted during play and you quit with no further change, every win is gone, with no warning and exit 0.** One more change before q would have written them all back. That follows from "If all is saved already, leaving writes nothing", though by then nothing is saved. Should leaving make the save again?
