# The Rat Studies Back

This is a game for a web browser, in which you are a laboratory rat. Ines has one week to predict you, or there's no thesis. Before each trial she seals a prediction in an envelope, and then you ring the bell, press the lever, take a nap or visit her. You can teach her a false law and live on Gruyère, or rescue her thesis, or be so unpredictable that she finds you out. But Professor Vetch doubts a rat that's too predictable. The week ends with her paper, and there are eight to collect.

## Play a first trial

The game is written in Stet, whose pages are experimental, and it has been tried only in Chromium. With Stet and Node 22.15 or later, run this in the project's folder, and open http://127.0.0.1:8080.

    stet run --watch

1. The page says "Trial 1 of 28. Her prediction is sealed." She's betting on Stomach, which is her theory that you go wherever the raisin is.
2. Each choice has a hint that names the theories that expect it. Click the one that names Stomach.
3. The envelope opens, and the page says "She was right!" and "You get 1 helping of dry pellet and the raisin: +2 nibbles."
4. Click "Next trial". From now on, oblige her or surprise her as it suits you.

The keys 1 to 4 choose, 5 drops a keepsake, and Enter moves on. For a harder week, turn the hints off, and work out the envelope from her notebook.

## The rules

### The week

- A week has seven days of four trials. Each day ends with her call home, and the last call leads to her paper.
- A choice counts only while the envelope is sealed. Neither a choice nor a drop can be taken back, and neither changes an earlier trial.
- A hint says which theories expect its choice, exactly what you would eat, and what it would do to the professor's doubt.
- A double click or tap makes one move. On the button that drops a keepsake, so do any clicks in one trial that come under half a second apart, while each press of a key drops one.
- A week that's under way is replaced by a new one only after you've said yes.

### Her predictions

- Each prediction is fixed before you choose. It follows from the earlier trials and from a seed, which is a random number that's drawn as the week begins. The professor and the keepsakes have no say in a setup, a prediction, a record or the paper's counts.
- A theory's record has one point for each choice that it expected beforehand.
- She seals what her favorite theory expects. That's the one with the best record, and its rival is the best of the others. She starts with Stomach, and never switches for a tie. Any other tie goes to the theory that's higher in the table below.
- She sets up the raisin, the lamp and her humming so that the favorite and its rival expect different things. The seed only picks among such setups.
- Her notebook, her experiments and her calls follow her favorite.

| Theory | What it expects | Nibbles in a helping |
|-|-|-|
| Stomach | You go to the raisin, or to its empty dish. | 1 |
| Habit | You repeat your last choice. At first that's a nap, since you were asleep when she came in. | 2 |
| Boredom | You make the choice that you've left longest. | 3 |
| Friendship | You visit if she hums, and otherwise nap. | 3 |
| Lamp Law | You make one choice under the amber lamp, and a different one under the blue. She keeps her pair until another fits more trials, and then takes the best. | 5 |

### Her spirits and your treats

- Her spirits run from 0 to 10, and start at 5. A correct prediction or a visit adds 1, and anything else takes off 2.
- When she's right, you get her favorite theory's treat. That's three helpings if her spirits were 0 or 1, two at 2 or 3, none at 10, and otherwise one.
- Going to the raisin is worth one more nibble, unless the professor has it. Her treats, her spirits and his doubt never depend on the raisin.
- Every count of nibbles goes by what you really ate, including Friday's scheme and your best week.

### The professor

- His doubt starts each week at 0. A correct prediction adds 1, or 2 if its treat comes to 5 nibbles or more. A wrong one takes off 2, down to 0.
- A trial that brings his doubt to 8 or more is scored and fed as usual, and then he holds an inquiry. His doubt returns to 0, and her spirits fall to 3 if they're higher, even after a visit. She mentions it in that night's call.
- At each inquiry he takes the raisin for the next four trials, overnight too, or until the week ends. If the last of the four brings another inquiry, he keeps it for four more. A keepsake doesn't get it back.
- While he has the raisin, it's drawn in his evidence bag, and its dish is left where she put it. The page says through which trial he has it, with hints on or off, and she doesn't say that she has put it down. The paper's appendix marks those trials.

### Schemes and keepsakes

- Each day's scheme wins a keepsake for your nest. From Monday on, they ask for 2 correct predictions, a change of favorite, 3 correct, 2 visits, 15 nibbles, 2 choices that the rival expects, and 4 correct. Earlier choices can put a scheme out of reach, and the page doesn't say so.
- While an envelope is sealed and his doubt is above 0, you can drop your oldest keepsake, and then another. Each takes 3 off his doubt, down to 0. It's gone from the nest, but its day still shows as won.

### The ending

| She was right | No inquiry | One inquiry | Two or more |
|-|-|-|-|
| 22 times or more | She's famous. | She passes. | Her paper is retracted. |
| 16 to 21 times | She passes. | She passes. | Her paper is retracted. |
| 4 to 15 times | She finds nothing. | She finds nothing. | She finds nothing. |
| 3 times or fewer | She finds you out. | She finds you out. | She finds you out. |

- If she passes or is famous, you collect the paper on her favorite theory. Each of the other three endings has a paper of its own. Your collection has each paper once, and your best week never goes down.
- The paper's counts match your choices exactly. It gives how often each thing was chosen, predicted and correctly predicted, and how often she was right in all.
- If more than half of the trials left her spirits at 3 or less, her future is a wearier one. Eight visits get you adopted.
- Her thesis panel and her calls never promise an ending that the inquiries have ruled out. The panel may promise one that a later inquiry takes away, and her daydreams at the box and in the notebook's margin may outlive it.

### Saving

The week, the collection and the settings are saved in your browser with each change. They're kept in `:unsent`, which is Stet's name for the area of storage that outlasts a browser's crash.

- All of a browser's tabs play the same week. If a tab has fallen behind, its next move only brings it up to date. So does a yes to starting over, if another tab has played on since the question was asked.
- A browser has no lock on its storage. If two tabs move within a few milliseconds, each shows its own result, and then both settle on one.
- If storage is full, the page warns and plays on. Each change that can't be saved brings a dismissed warning back, and it goes once everything is saved. The next move that finds room saves everything, and so does closing or reloading the tab once there's room.
- If a tab has unsaved moves, and another saves a move that the first didn't make, the saved week wins, and the first joins it by its next move. Otherwise the unsaved moves are kept. If no week was saved when they were made, they also win over another tab's new week that has no choice yet. The collection keeps both tabs' papers, and the better best week.
- A save is damaged if it can't be read, if its stage or its count of choices under the raisin rule doesn't fit its choices, or if it drops a keepsake twice or before a trial that hasn't come. You then get a new week, which is saved at once.
- A damaged save that's too large for Stet to back up, such as one of 3 MB, can't be replaced. The page warns, and reloads change trial 1.
- Players can edit their own saves, and so take back a move. Nothing checks that an edited save won what it dropped.

### Earlier versions

The first version saved in `:local`, another area of storage. Later ones moved to `:unsent`, added the professor, and had him take the raisin, in that order. A rollback is loading one of them after today's version has saved.

Today's version carries their saves over.

- What the first version saved is left where it was, so a rollback to it shows the game as it last had it. If it left a week under way, that week comes back after a damaged save, in place of a new one.
- A week from before the professor is judged by his rules, with nothing dropped. If it had ended, its paper is judged and collected again, which may add the retraction or a better best week.
- A week from before he took raisins carries on at the same trial. It keeps what its results said that you ate, and any keepsake that this won. The raisin rule starts with its next trial, even if the inquiry came earlier.
- An earlier version's best week is copied once, within two seconds of today's version first opening, or as soon as there's room. It stays even if that version had inflated it. A better week that's played there afterward counts only if today's version shows its ending, and the earlier version may go on showing a best week of its own.
- A paper that an earlier version collects afterward joins your collection, unless that version is from before the professor. Such a version shows the collection as it last had it, and can't harm today's.

A move after a rollback can change your week.

- The version from before the professor forgets that week's drops.
- The version from before he took raisins gives them back. The week's trials so far then count as played before that rule, so the nibbles can rise.
- After such a move, Stet refuses the saves of any tab of today's version that was left open, until it's reloaded. That tab warns that they aren't saved.
- If a tab of either version was only left open through the upgrade, its move is refused, and your week is unharmed.

## What is proved, and what is only tested

A proof covers every seed and every week of moves. The claims are in site/src/rules, and have their own copies of the rules' numbers. None says what the page draws, says or saves, so all of that is only tested.

| Subject | What is proved | What is only tested |
|-|-|-|
| The week | The trials and calls come in order. A choice gets the meal that its hint offered, and no choice or drop changes an earlier trial. Working out the trials, her diary and her paper never panics. | A press takes only one step, and a double click makes one move. The envelope stays shut until you choose, and each move leaves what comes next in view. |
| Her predictions | Her plan follows the rules above, and a setup that tells her two theories apart always exists. The page is handed the plan that was sealed, whatever you choose then or later. | Each theory can still be published. |
| Spirits, treats and doubt | They and the inquiries follow the numbers above. | The hints and gauges show them. |
| The raisin | None is eaten or offered in the four trials after an inquiry, unless they were played before that rule, and every other trial has its own. The page is told that he has it in just those trials. | The game knows which trials came before the rule, and the page gives the right date for the raisin's return. |
| Schemes and keepsakes | A day is won by just its scheme. A drop counts exactly when the rules allow one, takes the oldest keepsake that was won, and never takes it twice. | Each scheme can be won, and a day stays won. |
| The ending | The paper's counts are exact, and the verdict, the paper that it earns, her weariness and your adoption follow the rules above. | The ending and the drops go by the same diary that the page showed. Her panel and her calls promise nothing that's ruled out. |
| The collection | Adding a paper never loses or repeats one, and merging two tabs' collections keeps just the papers of both. Copying, raising or merging the best week never lowers the number that the page shows. | Each ending hands over its paper and its true nibbles, and the page changes the collection in no other way. |
| Tabs | A move applies only to the game that you saw, and a choice there always counts while the envelope is sealed. A week that's started without asking never replaces one that's under way. Unsaved moves never replace a trial that only another tab has played, and they're kept if your tab has shown the saved week. This takes it that one tab saves at a time. | A tab keeps track of what it has shown, and reads what's saved. Reloads, crashes, full storage, damaged saves and earlier versions' saves go as described above. |

Four more claims, in site/src/app.stet, cover every button and key. None chooses or moves on without the check for a tab that's behind, and none uses the rule for abandoning a week until you've said yes. They rely on Stet's experimental model of a page.

The tests read only a sample of the dialogue and the endings. They play a trial with the sound on, but nobody has listened to it. What an earlier version itself does after a rollback or in an open tab, and the 3 MB save, were only tried by hand.

## Working on it

    stet test --scripts  # some of the tests need Chromium
    stet prove
    stet release         # writes the site to site/dist

| In site/src | What it has |
|-|-|
| rules/ | The game, as plain values and functions with their claims |
| story/, art/ and views/ | The words, the SVG drawings and the panels |
| play.stet, collection.stet and preferences.stet | The saved week, the papers and best week, and the settings |
| saving.stet | How a value is saved, and what happens when there's no room |
| earlier_versions.stet | What earlier versions left under other keys |

A module's tests are beside it, under its name. Those that span the page are in reloads.tests, tabs.tests, full_storage.tests, upgrades.tests and layout.tests. The helpers are in visitor.tests for the page, and in rules/rats.tests for the rules and the scripts of moves. The scripts in test/ kill a real browser, and fill its storage.

Three tests keep books of their own, so don't merge them with the code or with each other. audit.tests tallies whole weeks from the screen alone, history.tests compares mixes of tabs and full storage with a plain history, and rules/nest.tests keeps a running tally of generated weeks.

The page uses Stet's look, icons, dialogs, shortcuts and data tables, and a toast for the warning. It leaves out tabs, since the notebook has to stay beside the box, and tooltips, since the hints have to be compared side by side, and on a phone.
