import test_tabs { css, wait }
import ./helpers { open_page, shows_plumb, shows_wagon }

with test_tabs

test "the first screen's wagons roll, and a guess drops the plumb line" {
  choice = each(("Uphill", "They’re going down."), ("Down", "Down it is."))
  tab = open_page()
  expect shows_wagon(tab, 3, -326.0)
  wait(7s)
  expect shows_wagon(tab, 3, 326.0) and not shows_plumb(tab)

  tab.click(choice.0)
  wait(3s)
  expect tab.texts(css("h2")) == [choice.1] and shows_plumb(tab)
  expect tab.has_text(css(".message"), "0.3° downhill to the right")
  expect tab.is_focused("Start the survey")
}

test "the survey's keys do nothing before it starts" {
  tab = open_page()
  tab.press("left")
  tab.press("r")
  tab.click("Start the survey")
  expect tab.is_visible("Stretch 1 of 8")
}
