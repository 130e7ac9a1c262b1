// Saves that can be read only in part.
import json
import test_tabs { BrowserTab, css }
import ./helpers { open_stored, sample_readings, saved_text, survey_of }
import ./round { Round }
import ./slope { Slope }

with test_tabs

fn ends_after(tab: BrowserTab, round: Int) -> Bool {
  tab.texts(css(".alert"))
    == ["Part of your saved survey couldn’t be read, so it now ends after round {round}."]
}

fn has_no_notice(tab: BrowserTab) -> Bool { tab.count(css(".alert")) == 0 }

// Four finished rounds, and a fifth whose readings are 5 and 81.
fn bad_fifth_round() -> Text {
  saved_text(survey_of(List.filled(4, sample_readings), begun: [5, 80])).replace("[5,80]", "[5,81]")
}

test "a bad reading in round 5 leaves four rounds, with a notice until the next save" {
  tab = open_stored(bad_fifth_round())
  tab.set_reduced_motion(true)
  expect tab.is_visible("Your findings, from 4 rounds") and ends_after(tab, 4)
  tab.click("Visit your hill")
  tab.click("Copy a link")
  expect tab.value("The link to your hill").ends_with("/?hill=3_12_-5_7") and ends_after(tab, 4)
  tab.reload()
  expect ends_after(tab, 4) and tab.stored(:local, "survey") == bad_fifth_round()

  tab.click("Add a round")
  expect tab.is_visible("Round 5, stretch 1 of 8") and has_no_notice(tab)
  expect tab.stored(:local, "survey.unread") == bad_fifth_round()
  tab.reload()
  tab.click("Back to findings")
  expect tab.is_visible("Your findings, from 4 rounds") and has_no_notice(tab)
}

test "a bad reading costs its round and the later ones, and in round 1 the whole survey" {
  bad = each(0, 1)
  var rounds = List.filled(3, sample_readings)
  rounds[bad][0] = 80
  tab = open_stored(saved_text(survey_of(rounds)).replace("80", "81"))
  if bad == 0 {
    expect tab.texts(css(".alert"))
      == ["Your saved survey couldn’t be read, so you’ll be starting a new one."]
  } else {
    expect tab.is_visible("Your findings") and ends_after(tab, 1)
    expect tab.texts(css(".pulls b")) == ["0.3° along", "1.2° along", "0.5° against"]
  }
}

// Each of these spoils a finished round's text, which ends with a reading of 80.
const kinds_of_damage: List<(Text, Text)> = [
  ("80]", "81]"),
  ("80]", "\"8\"]"),
  ("80]", "80,0]"),
  (",80]", "]"),
  (",80]", "],\"pending\":80"),
  ("all_left", "all_right"),
  ("slopes", "slops"),
  ("\"seed\"", "\"seed\":1,\"seed\""),
]

// Each round's readings give its number, as a steady tilt of that many tenths.
fn round_text(number: Int, last: Slope) -> Text {
  var round = Round(u32(number))
  for stretch in 0..8 {
    round.record(stretch, if stretch < 7 { number } else { last })
  }

  round.finish()
  json.encode(round)
}

test "whatever is wrong with whichever round, just the rounds before it are kept" {
  (good, spoiled) = each(kinds_of_damage)
  bad = each(1, 2, 4, 6)
  rounds = List.filled_by(6, i => {
    if i + 1 == bad { round_text(bad, 80).replace(good, spoiled) } else { round_text(i + 1, i + 1) }
  })

  size = min(bad + 1, 6)
  tab = open_stored("\{\"survey\":{rounds[0]},\"later_rounds\":[{rounds[1..size].join(",")}]}")
  if bad == 1 {
    expect tab.is_visible("Start the survey") and tab.has_text(css(".alert"), "starting a new one")
  } else {
    expect ends_after(tab, bad - 1) and not tab.is_visible("Continue round {bad}")
    expect tab.name_of(css("canvas")).ends_with(List.filled(8, "0.{bad - 1}° right").join(", "))
    expect bad == 2
      or tab.texts(css(".rounds td:last-child")) == List.filled_by(bad - 1, i => "0.{i + 1}° right")
  }
}
