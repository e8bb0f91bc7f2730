import test_tabs { css }
import ./rules/rats { road_to_fame }
import ./visitor { open_game, open_script }

with test_tabs

test "each paper is collected once, and outlasts its week" {
  first = open_script(road_to_fame)
  first.reload()
  expect first.is_visible("1 of 8 papers published")
  first.click("Study her again")
  expect first.is_visible("Trial 1 of 28. Her prediction is sealed.")
  first.close()

  second = open_game([:nap; 28], stage: :published)
  expect second.texts(css(".found"))
    == ["The Raisin Is the Reason", "Retracted: A Rat Too Good to Be True"]
  expect second.is_visible("Your best week: 59 nibbles")
}
