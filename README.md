# The Rat Studies Back

You are a laboratory rat. Ines has one week to predict you, or there's no thesis. In each of 28 trials she seals a prediction, and you ring the bell, press the lever, take a nap or visit her. Her notebook, her experiments and her nightly call home follow whichever of her five theories is winning. You can teach her a false law about the lamp and live on Gruyère, or rescue her thesis, or be so unpredictable that she finds you out. But Professor Vetch doubts a rat that's too predictable, and his inquiries can sink her, and cost you the raisin. The week ends with her paper, and there are eight to collect.

Click a choice or press 1 to 4, press 5 to drop a keepsake, and press Enter to move on. The hints show which theories expect each choice and what it would do to his doubt, so turn them off to work out the envelope yourself. The week and your papers are saved in your browser, and outlast its crash.

    stet run --watch     # serves the page, and needs Node 22.15 or later
    stet test --scripts  # some of the tests need Chromium
    stet prove
    stet release         # writes the site to site/dist

It's written in Stet, whose pages are experimental. It has been tried only in Chromium.

## Limits

- **A scheme that's out of reach doesn't say so.** It's shown like any other.
- **The last of two tabs may win.** If both move within a few milliseconds, each shows its own result, and then both settle on one.
- **Players may edit their own saves,** and so take back a choice or a drop.
- **A damaged save that's too large to back up can't be replaced.** One of 3 MB is enough. The page warns, and reloads change trial 1.
- **A version from before the professor knows nothing of drops.** A move that's made in it after a rollback forgets that week's drops. In such a tab that was left open, the move is refused. It shows the collection as it last had it, and can't harm the new one.
- **A version from before he took raisins gives them back.** After a rollback and a move in it, all of that week's trials so far count as played under its rules, so the nibbles can rise. The new rule starts again with the next trial. In such a tab that was left open, the move is refused, and the week is unharmed.
- **After a rollback, a tab of this version that was left open may stop saving.** Once the earlier version has made a move, Stet refuses this one's saves until it's reloaded. The warning says that they aren't saved.
- **An earlier version's best week counts only until this one first opens.** It's copied within two seconds, or as soon as there's room, and stays even if that version had inflated it. A better week that's played in an earlier version afterward counts only if this one shows its ending. Its paper is collected either way, unless that version is from before the professor. The earlier version may go on showing a best week of its own.

## The rules that it keeps

### Proved

These hold for every seed and every week of choices. The files are in site/src/rules.

- **Every prediction is fixed before you choose, and uses only earlier trials.** Her plan is a function of those trials and of a seed that's drawn as the week begins (study.stet). At every stage of a trial, the page is handed the plan that was sealed, whatever you choose then or later (situation.stet).
- **She favors the theory with the best record,** and seals what it expects. Her rival is the best of the others. She never switches for a tie, and any other tie goes to the higher theory (student.stet). A record has one point for each choice that its theory expected beforehand (trials.stet).
- **Each theory means what its name says.** Stomach expects the raisin (or its empty dish), Habit your last choice, Boredom the one that you've left longest, and Friendship a visit if she hums and otherwise a nap. No pair of different choices fits more trials than her Lamp Law, and she keeps it on a tie (theories.stet, student.stet).
- **In every trial, the favorite and its rival expect different things.** Such a test can always be built, and the seed only picks the setup (theories.stet, student.stet).
- **The paper's counts match your choices exactly.** That covers how often each thing was chosen, predicted and correctly predicted, and how often she was right in all. No trial is left out or counted twice (paper.stet, game.stet).
- **Spirits, treats, schemes, doubt, inquiries and endings follow the numbers in the sections below.** The claims have their own copies of those numbers, so a slip in a table is refused. A visit never lowers her spirits, though an inquiry after it can (mood.stet, treats.stet, doubt.stet, diary.stet, days.stet, paper.stet).
- **No raisin is eaten or offered in the four trials after an inquiry,** and in every other trial it's worth its nibble. The exception is a trial that was played before the game had this rule, which keeps its raisin. Telling which trials those are is only tested (evidence.stet, diary.stet, treats.stet).
- **A choice gets exactly the meal that its hint offered,** and the count of nibbles goes up by that much. No later choice or drop changes an earlier meal (situation.stet, diary.stet).
- **She's never famous after an inquiry,** and she's retracted exactly when she has 16 or more right and two or more inquiries. A retraction is never her theory's paper (paper.stet, game.stet).
- **Neither the professor nor a keepsake changes a setup, a prediction, a record or the paper's counts.** The same seed and choices give the same envelopes, whatever is dropped. Nor does a drop change any trial that's already in the diary (situation.stet, diary.stet).
- **A keepsake is dropped only after it's won, and only once.** A drop counts exactly when your tab is up to date, the envelope is sealed, he has some doubt and the nest isn't empty. It takes the oldest keepsake, and no move but a new week takes it back (game.stet, nest.stet).
- **A choice answers the trial that you saw, or none.** It counts exactly when your tab is up to date and the envelope is still sealed. Moving on is ignored in a tab that's behind, and never changes a choice. A new week replaces only the game that you saw, and one that's started without asking never replaces a week that's under way (game.stet).
- **Unsaved moves never replace a trial that only another tab has played,** and they're kept if the saved week is one that your tab has shown (game.stet). Keeping track of what it has shown, and reading what's saved, are only tested.
- **The week runs in order.** Each day has four trials, and the step after the last of them is her call. That a press takes only one step, and so can't skip the call, is only tested (game.stet).
- **Adding a paper to your collection never loses or repeats one,** and merging two tabs' collections keeps just the papers of both (shelf.stet).
- **Working out a game's trials, diary and paper never panics** (situation.stet, game.stet).

Four claims in site/src/app.stet cover every button and key. None chooses or moves on without the check for a tab that's behind, and none uses the rule for abandoning a week until you've said yes. They rely on Stet's experimental model of a page.

### Where the proofs stop

No claim says what the page draws or saves. These are only tested:

- **That the ending and the drops go by the week that you saw.** The rules above for fame, retraction and keepsakes are proved of the diary that they're given. No claim says that it's the diary that the page showed, with the same inquiries and the same days won (`Game.diary`).
- **That the page shows those values, and keeps the envelope shut until you choose.** One test plays whole weeks under two seeds, and compares each trial with a tally that it keeps from the screen alone, including his doubt, the hints, what each result says that you ate and how long he has the raisin. Others read back the nest, the appendix, the charts, the paper's other numbers and the endings at their limits.
- **That the page says and draws who has the raisin.** The tests read back the inquiry's scene, the bag, the words by day and by night, and the appendix's marks.
- **That play.stet gives the rules the right games, and saves nothing else.** The tests cover reloads, two tabs, a tab that's behind at each stage or by a drop, a save that's damaged or removed, and weeks from before the professor and from before he took raisins.
- **That each paper reaches your collection, and that what's saved is kept.** The tests cover an earlier version's saves, and test/crash.mjs kills a real browser during a week and after it.
- **That a move is saved if there's room, and warned of if there isn't.** Generated mixes of moves, full storage, second tabs and reloads are compared with a plain history. test/full_storage.mjs fills a real browser's storage.
- **That a double click or tap makes one move,** which is tried on the game's buttons at each stage.
- **That your best week is the best that you really ate.** The tests write what an earlier version would, under each of its keys, before the week ends and after it.
- **That each day's scheme can be won, and each theory still published,** which is tried on generated seeds.
- **That a day stays won as the week goes on.** Generated weeks of choices and drops are compared with a running tally of the nest, the nibbles, his doubt and her spirits.
- **That her thesis panel and her calls promise nothing that inquiries have ruled out.** The panel's words are tried for every score. Of her calls, one episode looked forward to fame, and a test sees that it's replaced.
- **That each move leaves what comes next in view,** which is tried in three sizes of window.
- **The calls, the keys and the words.** The tests read a sample of the dialogue and the endings, and not every line. They play a trial with the sound on, but nobody has listened to it.

A save is checked as it's loaded. If its stage or its count of newer choices doesn't fit its choices, or it drops a keepsake twice or before a trial that hasn't come, it's refused and you get a new week, which is saved at once. If a version from before `:unsent` left a week under way, that comes back instead. Nothing checks that an edited save won what it dropped.

The claims about tabs take it that one saves at a time. A browser has no lock on its storage, so if two save within a few milliseconds, one move may be lost.

## What the brief left open

- A theory scores only for what it expected beforehand. She starts with Stomach, and a tie for rival, or for a new favorite, goes to the theory that's higher in the notebook.
- You were asleep when she first came in, so Habit begins by expecting a nap.
- The Lamp Law gives each color a different choice. She keeps the pair that she has until another fits more of the trials.
- The seed only picks among the setups that tell her two best theories apart.
- Her spirits run from 0 to 10, and start at 5. A correct prediction or a visit adds 1, and anything else takes off 2.
- When she's right, you get her favorite theory's treat: three helpings if her spirits were 0 or 1, two at 2 or 3, none at 10, and otherwise one. A helping is 1 nibble under Stomach, 2 under Habit, 3 under Boredom or Friendship, and 5 under the Lamp Law. The raisin is one more nibble, unless the professor has it.
- With 16 right she passes, and with 22 she's famous, unless there were inquiries. With 3 or fewer she finds you out. If more than half of the trials left her spirits at 3 or less, her future is a wearier one. Eight visits get you adopted.
- Each day's scheme wins a keepsake for your nest. From Monday on, they ask for 2 correct predictions, a change of favorite, 3 correct, 2 visits, 15 nibbles, 2 choices that her rival theory expects, and 4 correct. Earlier choices can put one out of reach.
- All of a browser's tabs play the same week, and a choice can't be taken back. If a tab has fallen behind, its next move only brings it up to date. So does a yes to starting over, if another tab has played on since the question was asked.
- If storage is full, the page warns and plays on. Each move that can't be saved brings the warning back if you've dismissed it, and it goes once everything is saved. The next move that finds room saves the week, any new paper and the settings, and so does closing or reloading the tab once there's room.
- If a tab has unsaved moves, and another saves a move that it didn't make, the saved week wins, and the first joins it by its next move. Otherwise the unsaved moves are kept. If no week was saved when they were made, they also win over another tab's new week that has no choice yet. The collection keeps both tabs' papers, and the better best week.
- What was saved before the page used Stet's `:unsent` area is carried over, and left where it was. So going back to such a version shows the game as that version last had it.

## Professor Vetch

- His doubt starts each week at 0. A correct prediction adds 1, or 2 if its treat comes to 5 nibbles or more without the raisin. A wrong one takes off 2, down to 0.
- A trial that brings his doubt to 8 or more is scored and fed as usual, and then he holds an inquiry. His doubt returns to 0, and her spirits fall to 3 if they're higher, even after a visit. She mentions it in that night's call.
- While an envelope is sealed and his doubt is above 0, you can drop the oldest keepsake in your nest, and then another. Each takes 3 off his doubt, down to 0. It's gone from the nest, but its day still shows as won. A drop is saved as a choice is, and can't be taken back. A double click or tap drops one, as do any clicks that come under half a second apart. Each press of a key drops one.
- With fewer than 16 right, inquiries don't change her verdict. With 16 or more, one lets her pass but never be famous, and two or more get the paper retracted. That's the eighth paper, and it doesn't collect her theory's.
- Her thesis panel and her calls never promise an ending that the inquiries have ruled out. Her panel may promise fame or a pass that a later inquiry takes away, and her daydreams at the box and in the notebook's margin may outlive one.
- Neither he nor a keepsake ever changes a setup, a prediction, a theory's record or the paper's counts of choices and predictions.
- A week that was saved before he had a part is judged by this section's rules, with nothing dropped. Collected papers and the best week stay. If that week had already ended, its paper is judged and collected again, so it may add the retraction or a better best week.

## The raisin in evidence

- At each inquiry he takes the raisin, and has it for the next four trials, overnight too, or until the week ends. In those trials no choice gets it and no hint offers it. The trial that brings the inquiry is fed as usual.
- An inquiry can follow the last of those four. That trial still has no raisin, and he keeps it for four more.
- Dropping a keepsake doesn't get it back, and a new week begins with it.
- Its dish stays where she put it, and Stomach expects you there. Her treats, her spirits and his doubt never depend on the raisin.
- The count of nibbles, Friday's scheme and the best week go by what you really ate.
- While he has it, it's drawn in his evidence bag, and the page says through which trial, with hints on or off. She doesn't say that she has put it down. The appendix marks those trials.
- A week that was saved before he took raisins carries on at the same trial, and keeps what its results said that you ate, and so any keepsake that this won. The rule starts with its next trial, even if the inquiry came earlier.

## The code

| In site/src | What it has |
|-|-|
| rules/ | The game, as plain values and functions with their claims |
| story/ | The dialogue and the paper's words |
| art/ | The SVG drawings |
| views/ | The panels, each with its styles and page tests |
| play.stet | The saved week, and the values that the views read |
| collection.stet | The saved papers and best week |
| saving.stet | What happens when there's no room for a save |

The page uses Stet's look, icons, dialogs, shortcuts and data tables, and a toast for the warning. It leaves out tabs, since the notebook has to stay beside the box, and tooltips, since the hints have to be compared side by side, and on a phone.
