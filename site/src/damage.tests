import json
import test_tabs { BrowserTab, css }
import ./helpers {
  open_page, open_saved, open_stored, round_after, sample_readings, saved_rounds, saved_text,
  survey_after, survey_of,
}
import ./slope { Slope }

with test_tabs

fn ends_after(tab: BrowserTab, round: Int) -> Bool {
  tab.texts(css(".alert"))
    == ["Part of your saved survey couldn’t be read, so it now ends after round {round}."]
}

fn has_no_notice(tab: BrowserTab) -> Bool { tab.count(css(".alert")) == 0 }

// Four finished rounds, and a fifth whose readings are 5 and 81.
fn bad_fifth_round() -> Text {
  saved_text(survey_of(List.filled(4, sample_readings), begun: [5, 80])).replace("[5,80]", "[5,81]")
}

test "a bad reading in round 5 leaves four rounds, with a notice until the next save" {
  tab = open_stored(bad_fifth_round())
  tab.set_reduced_motion(true)
  expect tab.is_visible("Your findings, from 4 rounds") and ends_after(tab, 4)
  tab.click("Visit your hill")
  tab.click("Copy a link")
  expect tab.value("The link to your hill").ends_with("/?hill=3_12_-5_7") and ends_after(tab, 4)
  tab.reload()
  expect ends_after(tab, 4) and tab.stored(:local, "survey") == bad_fifth_round()

  tab.click("Add a round")
  expect tab.is_visible("Round 5, stretch 1 of 8") and has_no_notice(tab)
  expect tab.stored(:local, "survey.unread") == bad_fifth_round()
  tab.reload()
  tab.click("Back to findings")
  expect tab.is_visible("Your findings, from 4 rounds") and has_no_notice(tab)
}

test "a bad reading costs its round and the later ones, and in round 1 the whole survey" {
  bad = each(0, 1)
  var rounds = List.filled(3, sample_readings)
  rounds[bad][0] = 80
  tab = open_stored(saved_text(survey_of(rounds)).replace("80", "81"))
  if bad == 0 {
    expect tab.texts(css(".alert"))
      == ["Your saved survey couldn’t be read, so you’ll be starting a new one."]
  } else {
    expect tab.is_visible("Your findings") and ends_after(tab, 1)
    expect tab.texts(css(".pulls b")) == ["0.3° along", "1.2° along", "0.5° against"]
  }
}

test "a save with six rounds keeps five, and one with an unfinished round keeps those before it" {
  (sizes, kept): (List<Int>, Int) =
    each(([8, 8, 8, 8, 8, 8], 5), ([8, 8, 8, 8, 8, 0], 5), ([8, 7, 3], 1))
  damaged = saved_rounds(sizes.map(stretches => round_after(stretches)))
  tab = open_stored(damaged)
  expect ends_after(tab, kept) and tab.is_visible("Your survey is complete.") == (kept == 5)
  tab.click("Survey again")
  tab.click("Start over")
  expect tab.is_visible("Stretch 1 of 8") and has_no_notice(tab)
  expect tab.stored(:local, "survey.unread") == damaged
}

test "later rounds that aren't rounds at all leave the first, but a text that's cut short leaves none" {
  first = json.encode(round_after(8))
  later = each("5", "\{}", "[null]", "[[]]", "[\{}]")
  expect readable_part("\{\"survey\":{first},\"later_rounds\":{later}}") == survey_after(8)
  whole = bad_fifth_round()
  expect every size in 0..whole.size { readable_part(whole.first_bytes(size)) is none }
}

test "the notice shows under a friend's link too, and goes when another tab saves" {
  playing = open_stored(bad_fifth_round())
  visiting = open_page(address: "/?hill=3_12_-5_7")
  expect visiting.is_visible("See your own findings") and ends_after(visiting, 4)
  playing.click("Survey again")
  playing.click("Start over")
  expect has_no_notice(visiting) and visiting.count(css("[data-kind=warning]")) == 0
}

test "the notice outlasts a save that's refused" {
  tab = open_stored(bad_fifth_round())
  tab.set_storage_full(true)
  tab.click("Add a round")
  expect tab.is_visible("Round 5, stretch 1 of 8") and ends_after(tab, 4)
  expect tab.stored(:local, "survey") == bad_fifth_round()
}

test "a tab that read the save before it was damaged keeps all of it" {
  tab = open_saved(survey_of(List.filled(4, sample_readings), begun: [5, 80]))
  tab.store(:local, "survey", bad_fifth_round())
  expect tab.is_visible("Round 5, stretch 3 of 8") and has_no_notice(tab)
}

test "a tab that has fallen behind a damaged save doesn't save over its good rounds" {
  tab = open_saved(survey_of([sample_readings]))
  tab.store(:local, "survey", bad_fifth_round(), is_heard: each(true, false))
  tab.click("Add a round")
  expect tab.is_visible("Round 5, stretch 1 of 8")
  expect tab.stored(:local, "survey.unread") == bad_fifth_round()
}

// Each of these spoils a finished round's text, which ends with a reading of 80.
const kinds_of_damage: List<(Text, Text)> = [
  ("80]", "81]"),
  ("80]", "\"8\"]"),
  ("80]", "80,0]"),
  (",80]", "]"),
  (",80]", "],\"pending\":80"),
  ("all_left", "all_right"),
  ("slopes", "slops"),
  ("\"seed\"", "\"seed\":1,\"seed\""),
]

// Each round's readings give its number, as a steady tilt of that many tenths.
fn round_text(number: Int, last: Slope) -> Text {
  var round = Round(u32(number))
  for stretch in 0..8 {
    round.record(stretch, if stretch < 7 { number } else { last })
  }

  round.finish()
  json.encode(round)
}

test "whatever is wrong with whichever round, just the rounds before it are kept" {
  (good, spoiled) = each(kinds_of_damage)
  bad = each(1, 2, 4, 6)
  rounds = List.filled_by(6, i => {
    if i + 1 == bad { round_text(bad, 80).replace(good, spoiled) } else { round_text(i + 1, i + 1) }
  })

  size = min(bad + 1, 6)
  tab = open_stored("\{\"survey\":{rounds[0]},\"later_rounds\":[{rounds[1..size].join(",")}]}")
  if bad == 1 {
    expect tab.is_visible("Start the survey") and tab.has_text(css(".alert"), "starting a new one")
  } else {
    expect ends_after(tab, bad - 1) and not tab.is_visible("Continue round {bad}")
    expect tab.name_of(css("canvas")).ends_with(List.filled(8, "0.{bad - 1}° right").join(", "))
    expect bad == 2
      or tab.texts(css(".rounds td:last-child")) == List.filled_by(bad - 1, i => "0.{i + 1}° right")
  }
}
