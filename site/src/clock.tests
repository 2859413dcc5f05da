import test_tabs { wait }
import ./test_helpers/playing { open_game, set_balloon, text_of }

with test_tabs

test "a fast flight takes a fifth of the time, and lands in the same place" {
  tab = open_game()
  tab.click("Fast flights")
  set_balloon(tab, 1_500, 5, 6)
  tab.click("Release for Pumice Green")
  wait(3s)
  expect text_of(tab, ".news") == "Delivered! It came down 360 m ESE of Pumice Green."
}
