# Reviews

The bugs below have since been fixed, as have the double click, the dismissed notice and the reload after a damaged save. README.md says what holds today.

## 2027-01-08, at 791484d

One bug was found. It needs the previous version of the page as well as this one.

### Bug: the best week counts raisins that the rat never ate

**Input.** Open the previous version (21622fd) in a tab, and leave it alone. Serve this version at the same address, and open it in a second tab. There, in a browser with no best week yet, go to the raisin or its dish in all 28 trials, and read the paper.

**Right answer.** "Your best week: 42 nibbles", as it says when there's no old tab. The results and the paper come to 42, and the ticket and README.md say that the best week goes by what the rat really ate. README's limits allow for a move in the old version, but none was made.

**What it did.** The paper says "was paid 42 nibbles", and beside it is "Your best week: 54 nibbles", with no warning. The 54 is saved. It's still there after closing the old tab, reloading, or playing another week.

A rollback does the same with one tab: finish that week, load the previous version without pressing anything, and load this one again. The best week goes from 42 to 54, and the paper still says 42.

### For the owner to decide

- **Should a double click on the drop button spend two keepsakes?** After 15 naps it dropped both the paper clip and the button, and a drop can't be taken back. It may be deliberate, since you can drop one and then another. Double clicks on the choices and on moving on count once.
- **Is it acceptable that a move after a rollback rewrites the week?** README's limits say that it does. A raisin chaser had 18 nibbles before trial 13, played it in the previous version, and had 24 back in this one. A move in the version from before the professor (d650303) erased a drop. The limits overstate it for a tab that was left open: there the move was refused with "Your changes couldn't be saved on this device", and the week was unharmed.
- **Should a week that was under way keep raisins that the new rule forbids?** It does, as README.md says, though the ticket's first must-hold has no exception. A raisin chaser who upgrades after trial 11 ends with 45 nibbles and not 42, and the appendix doesn't mark trials 9 to 11.

### What was tried

All of it was on the built site, in Chromium.

- 144 whole weeks, by eight kinds of rat, with and without drops, against a separate model of the rules. It compared each prediction, hint, meal, mood, doubt, nest and bag, and each paper's counts, appendix marks and collection. They had 323 inquiries, of which 63 came while he had the raisin and 16 after trial 28. Nothing differed.
- Double clicks on every move of a week at 360, 820 and 1366 pixels, keys behind the question about starting over, sorting the appendix, and pictures at 360 and 1366 pixels.
- Killing the browser at six points, full storage as the paper came out, and damaged saves. A crash or full storage lost nothing. After a damaged save, each reload sets up a new first trial until you choose, which is harmless.
- Two tabs choosing in the same millisecond, and a save that was edited to drop a keepsake that it hadn't won. Both did what README.md says.
- Real upgrades from the previous build after trials 8, 9 and 11, and rollbacks and open tabs of two earlier builds.

### Where the proofs say less than README.md did

Each of these slips was planted in a scratch copy of rules/game.stet. `stet prove` passed with each, and tests failed. README.md now calls these parts tested.

- `Game.diary` ignores the drops, so the paper counts inquiries that never happened.
- `Game.move_on_from` moves on twice, so her call is skipped.
- `Game.older_trials` is always 0, so an upgraded week loses raisins that it ate.

## 2027-01-08, a second review, at 1e39dd4

One new bug was found, in two forms. It needs full storage for one move, and then a second tab. The code hasn't changed since the review above, so that bug is still open too.

### Bug: after one refused save and a second tab, papers and trials are lost though there's room

To fill storage, put a long text in another localStorage key at the game's address. To make room, remove it.

**Input, for papers.** Nap until Sunday night. Fill storage but for 20 characters, and press "Read her paper". The page says "Your changes couldn't be saved on this device". Make room. Open the game in a second tab, press nothing, and close it. In the first tab, play a week in which she's never right, and then one of bell, nap, lever and visit in turn. Press "Study her again", reload, and nap through one more week to see the collection.

**Right answer.** Two papers, and the best of those weeks. README.md says, "The next move that finds room saves the week and any new paper", and every later move had room. Without the second tab, the new paper is saved.

**What it did.** Before the reload it showed "2 of 8 papers published" and "Your best week: 93 nibbles". After it, they were 1 of 8 and 59, and "On Being Studied by a Rat" was gone. The weeks themselves were saved all along.

**Input, for the week.** Nap twice. Fill storage, nap in trial 3, and make room. Open a second tab, which is at trial 3, ring the bell there, and close it. In the first tab, move on, nap until trial 21 is sealed, and reload.

**Right answer.** The first tab joins the saved week, and its later moves are saved. README.md says that all tabs play the same week, and that a tab that's behind is brought up to date by its next move.

**What it did.** The first tab played on in a week of its own, and saved none of it. The reload went from trial 21 back to the bell in trial 3. Without the second tab, it opens at trial 21.

Each form happened five times out of five. The first notice stays up until it's dismissed. If it's dismissed when room is made, nothing warns of either loss.

### For the owner to decide

- **Should a dismissed notice come back while saves still fail?** It doesn't, even with one tab. With storage left full, three more trials went unsaved with no warning.
- **Should Enter move on after the help is closed?** The focus returns to "How to play", so Enter opens the help again, though the help says "Enter moves on". After Cancel, it likewise asks again about a new week. That's usual for a button, and nothing is lost.

### What else was tried

All of it was on the released site, in Chromium, and showed no other bug.

- The ticket's six cases under 12 seeds, including 0 and the largest.
- Killing the browser when localStorage on disk still had an earlier week's paper, or nothing, and coming back in one, two or three tabs at once. With the earlier paper, it was then killed again. Nothing was lost.
- Storage that's blocked, site data cleared under an open tab, plain HTTP, the Back button, a tab frozen through the end of a week, and a first visit in three tabs at once.
- Double taps by touch on each choice and each move onward, for a whole week, at two speeds on four phone and tablet screens. Each counted once.
- Held keys, Space, modifiers, the number pad, a French keyboard (which needs Shift), keys behind the help, and a week with the sound on.
- Three weeks in each of 11 windows from 320 to 2560 pixels wide, checking for overflow and that what comes next is in view. A 320-pixel window with a scroll bar scrolls sideways by 6 pixels, and a phone of that width doesn't.
- Dark mode, and forced colors. In a dark forced theme the gauges and the notebook's marks vanish, and the figures are dim, but the game can be played from its words.
