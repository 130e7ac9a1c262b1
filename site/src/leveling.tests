import test_tabs { BrowserTab, css, wait }
import ./draw/plumb { tag_cream }
import ./helpers { on_canvas, open_survey, set_slope, shows, shows_plumb, shows_track, shows_wagon }
import ./pixels { Pixels }

with test_tabs

// These tests look at where the wagon ends up, so they wait for longer than its verdict.
fn let_roll(tab: BrowserTab) {
  tab.click("Release the wagon")
  wait(4s)
}

test "the wagon rolls to the end that's drawn lower, and a plumb line drops" {
  tab = open_survey()
  set_slope(tab, -34)
  wait(2s)
  expect shows_track(tab, -34) and not shows_track(tab, -22)
  expect shows_wagon(tab, -34, 0.0) and not shows_plumb(tab)

  let_roll(tab)
  expect shows_wagon(tab, -34, -326.0) and not shows_wagon(tab, -34, 0.0) and shows_plumb(tab)
  expect tab.texts(css(".message > *")) == [
    "The wagon rolls left.",
    "The track runs 3.4° downhill to the left. The goat would like a word.",
  ]
}

fn blue_at(tab: BrowserTab, x: F64, y: F64) -> Int {
  tab.color_at(css("canvas"), on_canvas(tab, x), on_canvas(tab, y)).b
}

test "the lower end is labeled, and the gap between the rail and level is shaded" {
  tab = open_survey()
  set_slope(tab, 60)
  (below, above) = (blue_at(tab, 450.0, 22.0), blue_at(tab, 450.0, -22.0))
  let_roll(tab)
  expect shows(tab, 305.0, 109.0, tag_cream) and not shows(tab, -305.0, 109.0, tag_cream)
  expect Pixels(tab).has_tag((305.0, 131.0))

  // The whole view is dimmed, and the shading adds blue to that.
  expect blue_at(tab, 450.0, 22.0) > below * 6 / 10 + 40
  expect blue_at(tab, 450.0, -22.0) < above * 6 / 10 + 20
}

test "a tag's lettering follows both digits of the slope, and nothing else" {
  set_time_limit(120s)
  tab = open_survey()
  var tags = List<List<Bool>>()
  for slope in [12, 17, 42, 12] {
    set_slope(tab, slope)
    let_roll(tab)
    tags.push(Pixels(tab).lettering((305.0, 131.0)))
    tab.click("Next stretch")
  }

  expect tags[0] != tags[1] and tags[0] != tags[2] and tags[0] == tags[3]
}

test "a tenth of a degree is painted, and is enough to roll the wagon to the buffer" {
  set_time_limit(120s)
  (slope, end) = each((1, "right"), (-1, "left"))
  tab = open_survey()
  set_slope(tab, slope)
  expect shows_track(tab, slope) and not shows_track(tab, 0)
  let_roll(tab)
  expect shows_track(tab, slope) and shows_wagon(tab, slope, 326.0 * F64(slope))
  expect Pixels(tab).has_tag((305.0 * F64(slope), 131.0))
  expect tab.is_visible("The track runs 0.1° downhill to the {end}. That’s within a whisker.")
}

test "the track is painted at its own slope, from one stop to the other" {
  set_time_limit(120s)
  tab = open_survey()
  set_slope(tab, -80)
  for slope in -80..=80 by 20 {
    expect shows_track(tab, slope) and not shows_track(tab, slope + 1)
    for _ in 0..2 { tab.click("Tip right 1.0°") }
  }
}

test "no screen's layout stretches or turns the view" {
  set_time_limit(120s)
  (width, height) = each((1280, 800), (390, 664), (844, 390))
  tab = open_survey()
  tab.resize(width, height)
  set_slope(tab, 0)
  view = tab.bounding_box(css("canvas"))
  expect view.width == view.height and view == tab.bounding_box(css(".scope"))
  expect shows_track(tab, 0)
}

test "the wagon stays put on a level track" {
  tab = open_survey()
  set_slope(tab, 0)
  let_roll(tab)
  expect shows_track(tab, 0) and shows_wagon(tab, 0, 0.0) and shows_plumb(tab)
  expect tab.is_visible("The wagon stays put.")
}

test "the wagon can't be released before the track is touched, nor the track moved after" {
  tab = open_survey()
  expect tab.is_disabled("Release the wagon")
  tab.click("Tip left 0.1°")
  tab.click("Release the wagon")
  expect tab.is_disabled("Tip left 0.1°") and tab.is_disabled("Release the wagon")
}

test "each button tips the track by its own step, as far as the stop" {
  tab = open_survey()
  for _ in 0..14 { tab.click("Tip left 1.0°") }
  expect shows_track(tab, -80)
  for (button, slope) in [
    ("Tip right 1.0°", -70),
    ("Tip right 1.0°", -60),
    ("Tip right 0.1°", -59),
    ("Tip left 1.0°", -69),
    ("Tip left 0.1°", -70),
  ] {
    tab.click(button)
    expect shows_track(tab, slope)
  }
}

test "the arrow keys tip the track, also when held, and R releases the wagon" {
  tab = open_survey()
  for _ in 0..14 { tab.press("shift+left") }
  for _ in 0..9 { tab.press("shift+right") }
  tab.press("left")
  tab.key_down("right")
  for _ in 0..3 { tab.key_repeat("right") }
  tab.key_up("right")
  tab.press("r")
  tab.press("shift+left")
  wait(4s)
  expect tab.has_text(css(".message"), "1.3° downhill to the right") and shows_track(tab, 13)
}

test "Enter on a button presses only that button" {
  tab = open_survey()
  tab.press_in("Tip left 0.1°", "enter")
  tab.press("enter")
  expect tab.is_enabled("Release the wagon")
}

fn point(tab: BrowserTab, x: F64, y: F64) {
  tab.point_at(css(".scope"), on_canvas(tab, x), on_canvas(tab, y))
}

test "dragging the left end up tips the track right, until it's let go" {
  tab = open_survey()
  set_slope(tab, 0)
  point(tab, -300.0, 0.0)
  tab.pointer_down()
  point(tab, -300.0, -100.0)
  tab.pointer_up()
  point(tab, -300.0, 200.0)
  tab.press("r")
  wait(4s)
  expect tab.has_text(css(".message"), "3.2° downhill to the right")
}

test "a second finger is ignored, and an interrupted touch lets go" {
  tab = open_survey()
  set_slope(tab, 0)
  (left, right) = (on_canvas(tab, -300.0), on_canvas(tab, 300.0))
  tab.finger_down(css(".scope"), right, on_canvas(tab, 0.0))
  tab.finger_down(css(".scope"), left, on_canvas(tab, 0.0), finger: 2)
  tab.finger_move(css(".scope"), left, on_canvas(tab, 200.0), finger: 2)
  tab.finger_move(css(".scope"), right, on_canvas(tab, 50.0))
  tab.cancel_touch()
  expect shows_track(tab, 16)

  tab.finger_down(css(".scope"), left, on_canvas(tab, 0.0))
  tab.finger_move(css(".scope"), left, on_canvas(tab, 100.0))
  tab.finger_up()
  let_roll(tab)
  expect tab.has_text(css(".message"), "1.6° downhill to the left")
}
