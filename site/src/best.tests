import test_tabs { role }
import ./player { fly_a_morning, splash, take_wing, unsaved }

with test_tabs

test "a best score and a mute that found storage full are saved once there's room" {
  set_time_limit(120s)
  tab = take_wing()
  tab.set_storage_full(true)
  tab.click("Sound")
  fly_a_morning(tab)
  expect tab.is_visible("That’s your best season yet.") and tab.is_visible(unsaved)

  tab.set_storage_full(false)
  other_grams = each(0, 30)
  if other_grams > 0 { tab.store(:local, "best", `{"grams":30,"season_grams":30}`) }
  tab.click("Start a new season")
  splash(tab, 1)
  expect tab.count(role(:alert)) == 0

  tab.reload()
  most = max(12, other_grams)
  expect tab.is_visible("Your best morning is {most} g, and your best season {most} g.")
  expect tab.attribute("Sound", "aria-pressed") == "false"
}
