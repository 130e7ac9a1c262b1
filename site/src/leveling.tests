import test_tabs { css, wait }
import ./helpers { open_page, release, set_slope, shows_plumb, shows_track, shows_wagon }

with test_tabs

test "the wagon rolls to the end that's drawn lower, and a plumb line drops" {
  tab = open_page()
  set_slope(tab, -34)
  wait(2s)
  expect shows_track(tab, -34) and not shows_track(tab, -22)
  expect shows_wagon(tab, -34, 0.0) and not shows_plumb(tab)

  release(tab)
  expect shows_wagon(tab, -34, -326.0) and not shows_wagon(tab, -34, 0.0) and shows_plumb(tab)
  expect tab.texts(css(".message > *")) == [
    "The wagon rolls left.",
    "The track runs 3.4° downhill to the left. The goat would like a word.",
  ]
}

test "a tenth of a degree is enough to roll the wagon to the buffer" {
  tab = open_page()
  set_slope(tab, 1)
  release(tab)
  expect shows_wagon(tab, 1, 326.0)
  expect tab.is_visible("The track runs 0.1° downhill to the right. That's within a whisker.")
}

test "the wagon stays put on a level track" {
  tab = open_page()
  set_slope(tab, 0)
  release(tab)
  expect shows_track(tab, 0) and shows_wagon(tab, 0, 0.0) and shows_plumb(tab)
  expect tab.is_visible("The wagon stays put.")
}

test "the wagon can't be released before the track is touched, nor the track moved after" {
  tab = open_page()
  expect tab.is_disabled("Release the wagon")
  tab.click("Tip left 0.1°")
  tab.click("Release the wagon")
  expect tab.is_disabled("Tip left 0.1°") and tab.is_disabled("Release the wagon")
}
