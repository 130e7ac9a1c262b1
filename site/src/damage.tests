// Saves that can't be read whole. Those that leave no round come first, and then those that do.
import json
import test_tabs { BrowserTab, css, open_blank_tab }
import ./helpers {
  all_slopes, link_given, open_page, open_saved, open_stored, play_stretch, release_wagon,
  sample_readings, saved_rounds, saved_survey, saved_text, survey_after, survey_of,
}
import ./slope { Slope }

with test_tabs

fn says_unreadable(tab: BrowserTab) -> Bool {
  tab.is_visible("Your saved survey couldn’t be read, so you’ll be starting a new one.")
}

test "an unreadable save gets a notice, under a friend's link too, until a reading is saved" {
  tab = open_stored("nonsense")
  expect says_unreadable(tab)
  tab.visit("/?hill=3_12_-5_7")
  expect says_unreadable(tab) and tab.is_visible("A friend’s hill")
  tab.click("Uphill")
  expect says_unreadable(tab)

  tab.click("Start the survey")
  release_wagon(tab)
  tab.reload()
  expect tab.is_visible("Stretch 2 of 8") and not says_unreadable(tab)
  expect tab.stored(:local, "survey.unread") == "nonsense"

  // Only a link brings this player back to the first screen.
  tab.visit("/?hill=3_12_-5_7")
  expect tab.is_visible("Continue your survey") and not says_unreadable(tab)
}

test "a damaged save starts a new survey, and is set aside" {
  damaged = `{"survey":{"seed":1,"order":[],"slopes":[4]}}`
  tab = open_saved(survey_after(3))
  expect tab.is_visible("Stretch 4 of 8")
  tab.store(:local, "survey", damaged)
  tab.reload()
  tab.click("Start the survey")
  expect tab.is_visible("Stretch 1 of 8")
  play_stretch(tab)
  expect all_slopes(saved_survey(tab)).size == 1 and tab.stored(:local, "survey.unread") == damaged
}

test "a save that's empty, cut short or against the survey's rules is unreadable too" {
  whole = saved_text(survey_after(3))
  expect says_unreadable(
    open_stored(each("", whole.first_bytes(40), whole.replace("[27,", "[81,")))
  )
}

test "a save whose first round is unfinished, and isn't its last, is unreadable" {
  sizes: List<Int> = each([7, 8], [7, 0])
  damaged = saved_rounds(sizes.map(stretches => survey_after(stretches).latest()))
  tab = open_stored(damaged)
  expect says_unreadable(tab)
  tab.click("Start the survey")
  release_wagon(tab)
  expect tab.is_visible("Stretch 1 of 8") and tab.stored(:local, "survey.unread") == damaged
}

test "the notice is in sight on a phone, and fits a narrow one" {
  tab = open_stored("nonsense")
  tab.resize(390, 664)
  box = tab.bounding_box(css(".alert"))
  expect box.y + box.height <= 664.0
  tab.resize(320, 256)
  expect not tab.overflows_horizontally(css("html, .panel, .alert"))
}

test "the notice comes back as long as no new reading could be saved" {
  tab = open_stored("nonsense")
  tab.set_storage_full(true)
  tab.click("Start the survey")
  release_wagon(tab)
  expect not says_unreadable(tab)
  tab.reload()
  expect says_unreadable(tab) and tab.stored(:local, "survey") == "nonsense"
}

test "the notice goes once another tab has saved a reading" {
  waiting = open_stored("nonsense")
  playing = open_page()
  expect says_unreadable(waiting) and says_unreadable(playing)
  playing.click("Start the survey")
  release_wagon(playing)
  expect waiting.is_visible("Continue your survey") and not says_unreadable(waiting)
}

test "a browser that has saved nothing, or can save nothing, gets no notice" {
  // To the page, a browser with no storage is one that's empty and refuses every save.
  tab = open_blank_tab()
  tab.set_frame_rate(5)
  tab.set_storage_full(each(false, true))
  tab.visit("/")
  expect tab.is_visible("Start the survey") and not says_unreadable(tab)
}

test "a save with no survey in it counts as nothing saved" {
  tab = open_stored("\{}")
  expect tab.is_visible("Start the survey") and tab.count(css("[role=alert]")) == 0
}

test "a survey that was read gets no notice, even if it's damaged afterward" {
  tab = open_saved(survey_after(0))
  expect tab.is_visible("Start the survey") and not says_unreadable(tab)

  tab.store(:local, "survey", saved_text(survey_after(3)))
  tab.store(:local, "survey", "nonsense")
  expect not says_unreadable(tab)
  tab.click("Continue your survey")
  expect tab.is_visible("Stretch 4 of 8")
}

fn ends_after(tab: BrowserTab, round: Int) -> Bool {
  tab.texts(css(".alert"))
    == ["Part of your saved survey couldn’t be read, so it now ends after round {round}."]
}

fn has_no_notice(tab: BrowserTab) -> Bool { tab.count(css(".alert")) == 0 }

// Four finished rounds, and a fifth whose readings are 5 and 81.
fn bad_fifth_round() -> Text {
  saved_text(survey_of(List.filled(4, sample_readings), begun: [5, 80])).replace("[5,80]", "[5,81]")
}

test "a bad reading in round 5 leaves four rounds, with a notice until the next save" {
  tab = open_stored(bad_fifth_round())
  tab.set_reduced_motion(true)
  expect tab.is_visible("Your findings, from 4 rounds") and ends_after(tab, 4)
  tab.click("Visit your hill")
  expect link_given(tab) == "?hill=3_12_-5_7" and ends_after(tab, 4)
  tab.reload()
  expect ends_after(tab, 4) and tab.stored(:local, "survey") == bad_fifth_round()

  tab.click("Add a round")
  expect tab.is_visible("Round 5, stretch 1 of 8") and has_no_notice(tab)
  expect tab.stored(:local, "survey.unread") == bad_fifth_round()
  tab.reload()
  tab.click("Back to findings")
  expect tab.is_visible("Your findings, from 4 rounds") and has_no_notice(tab)
}

test "a bad reading costs its round and the later ones, and in round 1 the whole survey" {
  bad = each(0, 1)
  var rounds = List.filled(3, sample_readings)
  rounds[bad][0] = 80
  tab = open_stored(saved_text(survey_of(rounds)).replace("80", "81"))
  if bad == 0 {
    expect tab.texts(css(".alert"))
      == ["Your saved survey couldn’t be read, so you’ll be starting a new one."]
  } else {
    expect tab.is_visible("Your findings") and ends_after(tab, 1)
    expect tab.texts(css(".pulls b")) == ["0.3° along", "1.2° along", "0.5° against"]
  }
}

test "a save with six rounds keeps five, and one with an unfinished round keeps those before it" {
  (sizes, kept): (List<Int>, Int) =
    each(([8, 8, 8, 8, 8, 8], 5), ([8, 8, 8, 8, 8, 0], 5), ([8, 7, 3], 1))
  damaged = saved_rounds(sizes.map(stretches => survey_after(stretches).latest()))
  tab = open_stored(damaged)
  expect ends_after(tab, kept) and tab.is_visible("Your survey is complete.") == (kept == 5)
  tab.click("Survey again")
  tab.click("Start over")
  expect tab.is_visible("Stretch 1 of 8") and has_no_notice(tab)
  expect tab.stored(:local, "survey.unread") == damaged
}

test "later rounds that aren't rounds at all leave the first, but a text that's cut short leaves none" {
  first = json.encode(survey_after(8).latest())
  later = each("5", "\{}", "[null]", "[[]]", "[\{}]")
  expect readable_part("\{\"survey\":{first},\"later_rounds\":{later}}") == survey_after(8)
  whole = bad_fifth_round()
  expect every size in 0..whole.size { readable_part(whole.first_bytes(size)) is none }
}

test "the notice shows under a friend's link too, and goes when another tab saves" {
  playing = open_stored(bad_fifth_round())
  visiting = open_page(address: "/?hill=3_12_-5_7")
  expect visiting.is_visible("See your own findings") and ends_after(visiting, 4)
  playing.click("Survey again")
  playing.click("Start over")
  expect has_no_notice(visiting) and visiting.count(css("[data-kind=warning]")) == 0
}

test "the notice outlasts a save that's refused" {
  tab = open_stored(bad_fifth_round())
  tab.set_storage_full(true)
  tab.click("Add a round")
  expect tab.is_visible("Round 5, stretch 1 of 8") and ends_after(tab, 4)
  expect tab.stored(:local, "survey") == bad_fifth_round()
}

test "a tab that read the save before it was damaged keeps all of it" {
  tab = open_saved(survey_of(List.filled(4, sample_readings), begun: [5, 80]))
  tab.store(:local, "survey", bad_fifth_round())
  expect tab.is_visible("Round 5, stretch 3 of 8") and has_no_notice(tab)
}

test "a tab that has fallen behind a damaged save doesn't save over its good rounds" {
  tab = open_saved(survey_of([sample_readings]))
  tab.store(:local, "survey", bad_fifth_round(), is_heard: each(true, false))
  tab.click("Add a round")
  expect tab.is_visible("Round 5, stretch 1 of 8")
  expect tab.stored(:local, "survey.unread") == bad_fifth_round()
}

// Each of these spoils a finished round's text, which ends with a reading of 80.
const kinds_of_damage: List<(Text, Text)> = [
  ("80]", "81]"),
  ("80]", "\"8\"]"),
  ("80]", "80,0]"),
  (",80]", "]"),
  (",80]", "],\"pending\":80"),
  ("all_left", "all_right"),
  ("slopes", "slops"),
  ("\"seed\"", "\"seed\":1,\"seed\""),
]

// Each round's readings give its number, as a steady tilt of that many tenths.
fn round_text(number: Int, last: Slope) -> Text {
  var round = Round(u32(number))
  for stretch in 0..8 {
    round.record(stretch, if stretch < 7 { number } else { last })
  }

  round.finish()
  json.encode(round)
}

test "whatever is wrong with whichever round, just the rounds before it are kept" {
  (good, spoiled) = each(kinds_of_damage)
  bad = each(1, 2, 4, 6)
  rounds = List.filled_by(6, i => {
    if i + 1 == bad { round_text(bad, 80).replace(good, spoiled) } else { round_text(i + 1, i + 1) }
  })

  size = min(bad + 1, 6)
  tab = open_stored("\{\"survey\":{rounds[0]},\"later_rounds\":[{rounds[1..size].join(",")}]}")
  if bad == 1 {
    expect tab.is_visible("Start the survey") and tab.has_text(css(".alert"), "starting a new one")
  } else {
    expect ends_after(tab, bad - 1) and not tab.is_visible("Continue round {bad}")
    expect tab.name_of(css("canvas")).ends_with(List.filled(8, "0.{bad - 1}° right").join(", "))
    expect bad == 2
      or tab.texts(css(".rounds td:last-child")) == List.filled_by(bad - 1, i => "0.{i + 1}° right")
  }
}
