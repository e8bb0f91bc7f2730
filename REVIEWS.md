# Reviews

## 2027-01-08, at 791484d

One bug was found. It needs the previous version of the page as well as this one.

### Bug: the best week counts raisins that the rat never ate

**Input.** Open the previous version (21622fd) in a tab, and leave it alone. Serve this version at the same address, and open it in a second tab. There, in a browser with no best week yet, go to the raisin or its dish in all 28 trials, and read the paper.

**Right answer.** "Your best week: 42 nibbles", as it says when there's no old tab. The results and the paper come to 42, and the ticket and README.md say that the best week goes by what the rat really ate. README's limits allow for a move in the old version, but none was made.

**What it did.** The paper says "was paid 42 nibbles", and beside it is "Your best week: 54 nibbles", with no warning. The 54 is saved. It's still there after closing the old tab, reloading, or playing another week.

A rollback does the same with one tab: finish that week, load the previous version without pressing anything, and load this one again. The best week goes from 42 to 54, and the paper still says 42.

### For the owner to decide

- **Should a double click on the drop button spend two keepsakes?** After 15 naps it dropped both the paper clip and the button, and a drop can't be taken back. It may be deliberate, since you can drop one and then another. Double clicks on the choices and on moving on count once.
- **Is it acceptable that a move after a rollback rewrites the week?** README's limits say that it does. A raisin chaser had 18 nibbles before trial 13, played it in the previous version, and had 24 back in this one. A move in the version from before the professor (d650303) erased a drop. The limits overstate it for a tab that was left open: there the move was refused with "Your changes couldn't be saved on this device", and the week was unharmed.
- **Should a week that was under way keep raisins that the new rule forbids?** It does, as README.md says, though the ticket's first must-hold has no exception. A raisin chaser who upgrades after trial 11 ends with 45 nibbles and not 42, and the appendix doesn't mark trials 9 to 11.

### What was tried

All of it was on the built site, in Chromium.

- 144 whole weeks, by eight kinds of rat, with and without drops, against a separate model of the rules. It compared each prediction, hint, meal, mood, doubt, nest and bag, and each paper's counts, appendix marks and collection. They had 323 inquiries, of which 63 came while he had the raisin and 16 after trial 28. Nothing differed.
- Double clicks on every move of a week at 360, 820 and 1366 pixels, keys behind the question about starting over, sorting the appendix, and pictures at 360 and 1366 pixels.
- Killing the browser at six points, full storage as the paper came out, and damaged saves. A crash or full storage lost nothing. After a damaged save, each reload sets up a new first trial until you choose, which is harmless.
- Two tabs choosing in the same millisecond, and a save that was edited to drop a keepsake that it hadn't won. Both did what README.md says.
- Real upgrades from the previous build after trials 8, 9 and 11, and rollbacks and open tabs of two earlier builds.

### Where the proofs say less than README.md did

Each of these slips was planted in a scratch copy of rules/game.stet. `stet prove` passed with each, and tests failed. README.md now calls these parts tested.

- `Game.diary` ignores the drops, so the paper counts inquiries that never happened.
- `Game.move_on_from` moves on twice, so her call is skipped.
- `Game.older_trials` is always 0, so an upgraded week loses raisins that it ate.
