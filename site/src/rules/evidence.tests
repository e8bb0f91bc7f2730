import ./diary { diary_of, doubt_after }
import ./game { Game }
import ./rats { inquiry_trials, play_trial, study_of }
import ./study { replay }

fn held_trials(entries: [Entry]) -> List<Int> {
  entries.filter(entry => entry.is_raisin_held).map(entry => entry.number)
}

fn nap(edit played: Game, times: Int) {
  for _ in 0..times { play_trial(edit played, :nap) }
}

test "a napper goes without the raisin in eleven trials" (seed: u32) {
  entries = diary_of(replay(seed, [:nap; 28]), [])
  expect inquiry_trials(entries) == [9, 17, 25]
  expect held_trials(entries) == [10, 11, 12, 13, 18, 19, 20, 21, 26, 27, 28]
  expect [8, 9, 12, 13, 25, 28].map(played => held_through(entries[..played]) else 0)
    == [0, 13, 13, 0, 28, 0]

  raisins = entries.map(entry => if entry.trial.plan.setup.raisin == :nap { 1 } else { 0 })
  expect entries[8..14].map(entry => entry.meal.nibbles())
    == [raisins[8], 4, 2, 2, 2, 2 + raisins[13]]
}

test "a keepsake doesn't get the raisin back" (seed: u32) {
  var played = Game(seed)
  nap(edit played, 11)
  expect doubt_after(played.diary(), played.drops) == 2
  played.drop_from(copy played)
  expect doubt_after(played.diary(), played.drops) == 0
  nap(edit played, 3)
  expect held_trials(played.diary()) == [10, 11, 12, 13]
}

test "a keepsake that puts off the inquiry keeps the raisin in the box until then" (seed: u32) {
  var played = Game(seed)
  nap(edit played, 8)
  expect doubt_after(played.diary(), played.drops) == 7
  played.drop_from(copy played)
  expect doubt_after(played.diary(), played.drops) == 4
  nap(edit played, 9)
  expect inquiry_trials(played.diary()) == [12] and held_trials(played.diary()) == [13, 14, 15, 16]
}

test "an inquiry in the last trial without the raisin keeps it away for four more" {
  entries = diary_of(study_of(1, plan => plan.forecast(:lamp)), [])
  expect inquiry_trials(entries) == [6, 10, 14, 18, 22, 26]
  expect held_trials(entries) == List.filled_by(22, i => 7 + i)
}

fn custody_by_result(entries: [Entry], numbers: [Int]) -> List<Custody> {
  numbers.map(number => custody_in(entries[number - 1], entries[..number]))
}

test "each result says who had the raisin, and whether its inquiry takes it" {
  napper = diary_of(replay(1, [:nap; 28]), [])
  expect custody_by_result(napper, [8, 9, 10, 13, 14, 28])
    == [:in_box, :taken(13), :held(13), :held(13), :in_box, :held(28)]

  lamp_follower = diary_of(study_of(1, plan => plan.forecast(:lamp)), [])
  expect custody_by_result(lamp_follower, [6, 10, 26])
    == [:taken(10), :taken_again(14), :taken_again(28)]
}
