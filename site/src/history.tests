// Compares what the page saves, and when it warns, with a plain history of the moves.
import json
import test_tabs { BrowserTab, css, open_tab }
import ./rules/box { Choice }
import ./rules/diary { nibbles_in }
import ./rules/game { Game }
import ./rules/paper { Finding }
import ./rules/rats { mostly_low, scripted_game, spite }
import ./story/article
import ./views/choices { label }
import ./visitor { fall_behind, open_game, seed, warns }

with test_tabs

// All that has happened in a browser, as one tab knows it or as it's saved.
data History { games: List<Game>, papers: List<Finding> = [], best: Int = 0 }

fn History.game(self) -> Game { @games[@games.size - 1] }

fn History.collect_from(edit self, other: History) {
  @papers += other.papers
  @best = max(@best, other.best)
}

// Makes the only kind of move that the stage has, in the tab and in the history.
fn History.move(edit self, tab: BrowserTab, choice: Choice) {
  var game = @game()
  match game.stage {
    :choosing => {
      tab.click(label(choice))
      game.choose(choice)
    }
    :revealed | :evening => {
      tab.click(css(".onward"))
      game.move_on()
    }
    :published => {
      tab.click("Study her again")

      // The page draws its own seed. This one only tells two tabs' weeks apart.
      game = Game(u32(seed + 1 + tab.number))
    }
  }

  if game.stage == :published {
    @papers.push(game.paper().finding())
    @best = max(@best, nibbles_in(game.diary()))
  }

  @games.push(game)
}

type Moves = Int where 1 <= it <= 4

type Step =
  | play(moves: Moves, is_obliging: Bool)
  | play_without_room(moves: Moves, is_obliging: Bool)
  | open_another_tab
  | play_in_another_tab(moves: Moves, is_obliging: Bool)
  | reload_without_room

// The week begins at its last trial, which decides whether she passes. So two tabs can disagree
// about a choice, a paper, the best week and the next week, in a few moves.
fn follow_history(steps: [Step], dismisses: Bool = false) {
  begun = scripted_game(seed, mostly_low[..27])
  plan = begun.study().sealed
  tab = open_game(begun.choices)
  var shown = History { games: [begun] }
  var saved = shown
  for step in steps + [Step.play(1, true)] {
    tab.set_storage_full(step is :play_without_room(_, _) | :reload_without_room)
    match step {
      :play(moves, is_obliging) | :play_without_room(moves, is_obliging) => {
        for _ in 0..moves {
          shown.move(tab, if is_obliging { plan.prediction } else { spite(plan) })
          if step is :play(_, _) { saved = shown }
          expect warns(tab) == (step is :play_without_room(_, _))
          if dismisses and warns(tab) { tab.click("Dismiss") }
        }
      }
      :open_another_tab => open_tab("/").close()
      :play_in_another_tab(moves, is_obliging) => {
        other = open_tab("/")
        for _ in 0..moves {
          saved.move(other, if is_obliging { plan.prediction } else { spite(plan) })
          shown.collect_from(saved)
          if shown.games[..min(shown.games.size, saved.games.size)] != saved.games {
            shown.games = saved.games
            saved.collect_from(shown)
          }
        }

        other.close()
      }
      :reload_without_room => {
        tab.reload()
        shown = saved
      }
    }

    week = json.decode<Game>(tab.stored(:unsent, "week") else "")
    expect (week.choices, week.stage) == (saved.game().choices, saved.game().stage)
    if shown.games == saved.games { expect not warns(tab) }
  }

  // A week in which he eats nothing shows the collection, and adds only its own paper.
  fasting = json.encode(scripted_game(seed, "-".repeat(28)))
  fall_behind(tab, fasting)
  tab.set_storage_full(true)
  tab.reload()
  expect Set.of(tab.texts(css(".found")))
    == Set.of((saved.papers + [:rat_studies_back]).map(paper => "{article.title(paper)}"))
  expect tab.is_visible("Your best week: {saved.best} nibbles")
}

test "in any mix of tabs and full storage, saves and warnings follow the rules" (
  steps: [Step; 4],
  dismisses: Bool,
) {
  set_time_limit(120s)
  follow_history(steps, dismisses: dismisses)
}

test "an unsaved paper is kept when another tab's choice replaces the week that earned it" {
  set_time_limit(120s)
  follow_history([
    :play_without_room(3, false), :play_in_another_tab(1, true), :reload_without_room,
  ])
}
