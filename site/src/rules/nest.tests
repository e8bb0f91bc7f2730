import json
import ./box { Choice }
import ./diary { doubt_after, hits_in, inquiries_in, nibbles_in }
import ./game { Game }
import ./rats { play_trial, road_to_fame, scripted_game }

fn doubt_in(played: Game) -> Int { doubt_after(played.diary(), played.drops) }
fn nest_in(played: Game) -> List<Day> { nest_of(played.diary(), played.drops) }

test "a keepsake is dropped only once it's won, and while an envelope is sealed" (seed: u32) {
  var played = scripted_game(seed, "rd")
  expect doubt_in(played) == 1 and played.drops.is_empty()

  played.choose(played.study().sealed.setup.raisin)
  played.drop_from(copy played)
  expect nest_in(played) == [Day.monday] and doubt_in(played) == 2

  played.move_on()
  sealed = copy played.study().sealed
  played.drop_from(copy played)
  expect nest_in(played).is_empty() and doubt_in(played) == 0
  expect played.study().sealed == sealed and Day.monday.is_won(played.diary())
}

test "two drops and five misses keep him away all week" (seed: u32) {
  for (moves, doubt) in [(10, 7), (11, 4), (14, 7), (15, 4)] {
    expect doubt_in(scripted_game(seed, road_to_fame[..moves])) == doubt
  }

  for astray in 1..=3 {
    played = scripted_game(seed, road_to_fame, astray: astray)
    expect played.drops == [
      Drop { keepsake: :monday, before_trial: 11 },
      Drop { keepsake: :wednesday, before_trial: 14 },
    ]
    expect inquiries_in(played.diary()) == 0 and hits_in(played.diary()) == 23
    expect not nest_in(played).has(:monday) and not nest_in(played).has(:wednesday)
  }
}

test "several keepsakes can go before one trial, but none once he has no doubt" (seed: u32) {
  twice = scripted_game(seed, "rrrrrrrrrrrrrrrdd")
  expect dropped_before(16, twice.drops) == [Day.monday, Day.wednesday] and doubt_in(twice) == 1

  once = scripted_game(seed, "rrrrrrrrrrrdd")
  expect nest_in(once) == [Day.wednesday] and doubt_in(once) == 0
}

test "a save that drops a keepsake twice, or ahead of time, is refused" {
  saved = json.encode(scripted_game(0, road_to_fame[..15]))
  expect json.try_decode<Game>(saved) is not none
  expect json.try_decode<Game>(saved.replace("wednesday", "monday")) is none
  expect json.try_decode<Game>(saved.replace(":14", ":15")) is none
}

type Move = oblige | pick(Choice) | drop

// The tally follows README.md's rules one move at a time, with its own copies of their numbers.
test "any week of choices and drops agrees with a running tally" (
  seed: u32,
  first: Move,
  rest: [Move],
) {
  moves = [first] + rest + [Move.oblige]
  var played = Game(seed), doubt = 0, spirits = 5, inquiries = 0
  var nest = List<Day>(), won = List<Day>(), turn = 0
  var trials_without_raisin = 0, nibbles = 0
  while played.stage != :published {
    move = moves[turn % moves.size]
    turn += 1
    plan = copy played.study().sealed
    if move == :drop {
      played.drop_from(copy played)
      if doubt > 0 and not nest.is_empty() {
        doubt = max(doubt - 3, 0)
        nest.remove(0)
      }

      expect played.study().sealed == plan
    } else {
      choice = if move is :pick(picked) { picked } else { plan.prediction }
      play_trial(edit played, choice)

      is_right = choice == plan.prediction
      treat = [1, 2, 3, 3, 5][Int(plan.favorite)] * [3, 3, 2, 2, 1, 1, 1, 1, 1, 1, 0][spirits]
      if is_right { nibbles += treat }
      if trials_without_raisin > 0 {
        trials_without_raisin -= 1
      } else if choice == plan.setup.raisin {
        nibbles += 1
      }

      doubt = max(doubt + (if not is_right { -2 } else if treat >= 5 { 2 } else { 1 }), 0)
      spirits = (spirits + (if is_right or choice == :visit { 1 } else { -2 })).clamp(0, 10)
      if doubt >= 8 {
        (doubt, spirits, inquiries) = (0, min(spirits, 3), inquiries + 1)
        trials_without_raisin = 4
      }
    }

    entries = played.diary()
    for day in Day.all {
      if day.is_won(entries) and not won.has(day) {
        won.push(day)
        nest.push(day)
      }
    }

    expect doubt_after(entries, played.drops) == doubt and inquiries_in(entries) == inquiries
    expect (entries.last()?.spirits else 5) == spirits and nibbles_in(entries) == nibbles
    expect nest_of(entries, played.drops) == nest and won.all(day => day.is_won(entries))
    expect json.try_decode<Game>(json.encode(played)) == some(played)
  }
}
