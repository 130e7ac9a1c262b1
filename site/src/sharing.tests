import test_tabs { css, wait }
import ./helpers {
  doubtful_readings, open_page, open_saved, shows_plumb, shows_queue, shows_track, survey_after,
  survey_of,
}

with test_tabs

test "the copied link holds the player's figures" {
  tab = open_saved(survey_after(8))
  tab.click("Visit your hill")
  tab.click("Copy a link")
  expect tab.is_visible("The link to your hill is copied.")
  expect (tab.copied() else "").ends_with("/?hill=3_12_-5_7")
  expect tab.copied() == tab.value("The link to your hill")
}

test "a friend's hill shows first, and leaves the player's own survey alone" {
  tab = open_saved(survey_after(3))
  tab.visit("/?hill=30_20_10_-2")
  expect tab.is_visible("A friend’s hill") and shows_track(tab, -20)
  tab.click("Uphill")
  expect tab.has_text(css(".message"), "2.0° downhill to the left")

  tab.click("Continue your survey")
  tab.reload()
  expect tab.is_visible("Stretch 4 of 8") and tab.address() == "/"
}

// This is README.md's second example.
test "a friend's hill gives its slope after a guess, and rolls again under the plumb line" {
  tab = open_page("/?hill=3_12_-5_7")
  expect tab.is_visible("A friend’s hill")
  tab.click("Uphill")
  expect tab.texts(css("h2")) == ["They’re going down."]
  expect tab.texts(css(".message p"))[0].starts_with("The track runs 0.6° downhill to the right.")
  wait(7s)
  expect shows_queue(tab, 6, 1.0) and shows_plumb(tab)

  tab.click("Roll again")
  expect shows_queue(tab, 6, -1.0) and shows_plumb(tab)
  wait(7s)
  expect shows_queue(tab, 6, 1.0) and shows_plumb(tab)
}

test "under a friend's link, a round that's under way is offered, even with no readings yet" {
  tab = open_saved(survey_of([doubtful_readings], begun: []))
  tab.visit("/?hill=30_20_10_-2")
  tab.click("Continue your survey")
  expect tab.is_visible("Round 2, stretch 1 of 8")
}

test "a damaged link says so" {
  tab = open_page("/?hill=3_12")
  expect tab.is_visible("That link was damaged, so this is our stock hill.") and shows_track(tab, 3)
}

test "a link with too little pull for a hill counts as damaged" {
  tab = open_page("/?hill=0_1_0_40")
  expect tab.is_visible("That link was damaged, so this is our stock hill.")
  tab.click("Down")
  expect tab.has_text(css(".message"), "The track runs 0.3° downhill to the right.")
}
