import test_tabs { BrowserTab, css, open_blank_tab, wait }
import ./helpers {
  open_page, open_saved, open_stored, round_after, saved_rounds, saved_text, shows_plumb,
  shows_wagon, survey_after,
}

with test_tabs

test "the first screen's wagons roll, and a guess drops the plumb line" {
  choice = each(("Uphill", "They’re going down."), ("Down", "Down it is."))
  tab = open_page()
  expect shows_wagon(tab, 3, -326.0)
  wait(7s)
  expect shows_wagon(tab, 3, 326.0) and not shows_plumb(tab)

  tab.click(choice.0)
  wait(3s)
  expect tab.texts(css("h2")) == [choice.1] and shows_plumb(tab)
  expect tab.has_text(css(".message"), "0.3° downhill to the right")
  expect tab.is_focused("Start the survey")
}

test "the survey's keys do nothing before it starts" {
  tab = open_page()
  tab.press("left")
  tab.press("r")
  tab.click("Start the survey")
  expect tab.is_visible("Stretch 1 of 8")
}

fn has_notice(tab: BrowserTab) -> Bool {
  tab.is_visible("Your saved survey couldn’t be read, so you’ll be starting a new one.")
}

fn release_first_wagon(tab: BrowserTab) {
  tab.click("Start the survey")
  tab.click("Tip left 0.1°")
  tab.click("Release the wagon")
}

test "an unreadable save gets a notice, under a friend's link too, until a reading is saved" {
  tab = open_stored("nonsense")
  expect has_notice(tab)
  tab.visit("/?hill=3_12_-5_7")
  expect has_notice(tab) and tab.is_visible("A friend’s hill")
  tab.click("Uphill")
  expect has_notice(tab)

  release_first_wagon(tab)
  tab.reload()
  expect tab.is_visible("Stretch 2 of 8") and not has_notice(tab)
  expect tab.stored(:local, "survey.unread") == "nonsense"

  // Only a link brings this player back to the first screen.
  tab.visit("/?hill=3_12_-5_7")
  expect tab.is_visible("Continue your survey") and not has_notice(tab)
}

test "a save that's empty, cut short or against the survey's rules is unreadable too" {
  whole = saved_text(survey_after(3))
  expect has_notice(open_stored(each("", whole.first_bytes(40), whole.replace("[27,", "[81,"))))
}

test "a save whose first round is unfinished, and isn't its last, is unreadable" {
  sizes: List<Int> = each([7, 8], [7, 0])
  damaged = saved_rounds(sizes.map(stretches => round_after(stretches)))
  tab = open_stored(damaged)
  expect has_notice(tab)
  release_first_wagon(tab)
  expect tab.is_visible("Stretch 1 of 8") and tab.stored(:local, "survey.unread") == damaged
}

test "the notice is in sight on a phone, and fits a narrow one" {
  tab = open_stored("nonsense")
  tab.resize(390, 664)
  box = tab.bounding_box(css(".alert"))
  expect box.y + box.height <= 664.0
  tab.resize(320, 256)
  expect not tab.overflows_horizontally(css("html, .panel, .alert"))
}

test "the notice comes back as long as no new reading could be saved" {
  tab = open_stored("nonsense")
  tab.set_storage_full(true)
  release_first_wagon(tab)
  expect not has_notice(tab)
  tab.reload()
  expect has_notice(tab) and tab.stored(:local, "survey") == "nonsense"
}

test "the notice goes once another tab has saved a reading" {
  waiting = open_stored("nonsense")
  playing = open_page()
  expect has_notice(waiting) and has_notice(playing)
  release_first_wagon(playing)
  expect waiting.is_visible("Continue your survey") and not has_notice(waiting)
}

test "a browser that has saved nothing, or can save nothing, gets no notice" {
  // To the page, a browser with no storage is one that's empty and refuses every save.
  tab = open_blank_tab()
  tab.set_frame_rate(5)
  tab.set_storage_full(each(false, true))
  tab.visit("/")
  expect tab.is_visible("Start the survey") and not has_notice(tab)
}

test "a save with no survey in it counts as nothing saved" {
  tab = open_stored("\{}")
  expect tab.is_visible("Start the survey") and tab.count(css("[role=alert]")) == 0
}

test "a survey that was read gets no notice, even if it's damaged afterward" {
  tab = open_saved(survey_after(0))
  expect tab.is_visible("Start the survey") and not has_notice(tab)

  tab.store(:local, "survey", saved_text(survey_after(3)))
  tab.store(:local, "survey", "nonsense")
  expect not has_notice(tab)
  tab.click("Continue your survey")
  expect tab.is_visible("Stretch 4 of 8")
}
