# The Rat Studies Back

You are a laboratory rat. Ines has one week to predict you, or there's no thesis. In each of 28 trials she seals a prediction, and you ring the bell, press the lever, take a nap or visit her. Her notebook, her experiments and her nightly call home follow whichever of her five theories is winning. You can teach her a false law about the lamp and live on Gruyère, or rescue her thesis, or be so unpredictable that she finds you out. The week ends with her paper, and there are seven to collect.

Click a choice or press 1 to 4, and press Enter to move on. The hints show which theories expect each choice, so turn them off to work out the envelope yourself. The week is saved in your browser.

    stet run --watch    # serves the page, and needs Node 22.15 or later
    stet test           # some of the tests need Chromium
    stet prove
    stet release        # writes the site to site/dist

It's written in Stet, whose pages are experimental. It has been tried only in Chromium.

## The rules that it keeps

These are proved, for every seed and every week of choices. The files are in site/src/rules.

- **Every prediction is fixed before you choose, and uses only earlier trials.** Her plan is a function of those trials and of a seed that's drawn as the week begins. The plan that's revealed is the one that was sealed, whatever you choose then or later (study.stet). A second choice in one trial changes nothing (game.stet).
- **She favors the theory with the best record,** and seals what it expects. Her rival is the best of the others, and she never switches for a tie (student.stet). Working out a record, and what each theory learns and expects, are only tested.
- **In every trial, the favorite and its rival expect different things.** Such a test can always be built (theories.stet, student.stet).
- **The paper's counts match your choices exactly.** That covers how often each thing was chosen, predicted and correctly predicted, and how often she was right in all. No trial is left out or counted twice, and working out those counts never panics (paper.stet, game.stet).
- **A visit never lowers her spirits** (mood.stet), and **adding a paper to your collection never loses another** (shelf.stet).

The rest is only tested: that the page shows those values and keeps the envelope shut until you choose, the charts and the paper's other numbers, moods, treats, schemes, calls, endings, saving and the keys. The tests read back a sample of the dialogue and the endings, and not every line. They play a trial with the sound on, but nobody has listened to it.

## What the brief left open

- A theory scores only for what it expected beforehand. She starts with Stomach, and a tie for rival goes to the theory that's higher in the notebook.
- The Lamp Law gives each color a different choice. She keeps the pair that she has until another fits more of the trials.
- The seed only picks among the setups that tell her two best theories apart.
- Her spirits run from 0 to 10, and start at 5. A correct prediction or a visit adds 1, and anything else takes off 2.
- When she's right, you get her favorite theory's treat: three helpings if her spirits were 0 or 1, two at 2 or 3, none at 10, and otherwise one. The raisin is one more nibble.
- With 16 right she passes, and with 22 she's famous. With 3 or fewer she finds you out. If more than half of the trials left her spirits at 3 or less, her future is a wearier one. Eight visits get you adopted.
- Each day's scheme wins a keepsake and changes nothing else. Earlier choices can put one out of reach.
- All of a browser's tabs play the same week, and a choice can't be taken back.

## The code

| In site/src | What it has |
|-|-|
| rules/ | The game, as plain values and functions with their claims |
| story/ | The dialogue and the paper's words |
| art/ | The SVG drawings |
| views/ | The panels, each with its styles and page tests |
| play.stet | The saved week, and what the views derive from it |

The page uses Stet's look, icons, dialogs, shortcuts and data tables. It leaves out tabs, since the notebook has to stay beside the box; toasts, since a result should stay until you move on; and tooltips, since the hints have to be compared side by side, and on a phone.
