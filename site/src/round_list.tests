import test_tabs { BrowserTab, css, wait }
import ./helpers {
  FindingsShown, doubtful_readings, findings_shown, main_button, open_saved, sample_readings,
  saved_text, survey_after, survey_of, tilted,
}
import ./pixels { Pixels }
import ./round { Round }

with test_tabs

fn listed(tab: BrowserTab, round: Int) -> List<Text> {
  tab.texts(css(".rounds tbody tr:nth-of-type({round}) td"))
}

fn marked(tab: BrowserTab) -> List<Text> { tab.texts(css(".rounds label:has(:checked)")) }

// At this size, a track's sleepers can fall between the pixels so that its slope can't be measured.
// That happens to one of round 2's.
fn ring_has(tab: BrowserTab, round: Round, hill_slope: Int) -> Bool {
  wait(200ms)
  pixels = Pixels(tab)
  var measured = 0
  for stretch, slope in round.slopes() {
    if pixels.ring_stretch(stretch).has_slope(slope) { measured += 1 }
  }

  measured >= 7
    and pixels.ring_hill().has_slope(hill_slope)
    and tab.name_of(css("canvas"))
      .ends_with(round.slopes().map(slope => directed(slope)).join(", "))
}

test "each finished round is listed with its own pulls and steady tilt" {
  a = doubtful_readings
  tab = open_saved(survey_of([a, tilted(a, -20), sample_readings], begun: [80, 80]))
  tab.click("Back to findings")
  expect tab.texts(css(".rounds th")) == ["Round", "Ridges", "Trunks", "Tracks", "Steady tilt"]
  expect listed(tab, 1) == ["1", "0.7° along", "0.1° along", "no pull", "0.0°"]
  expect listed(tab, 2) == ["2", "0.7° along", "0.1° along", "no pull", "2.0° left"]
  expect listed(tab, 3) == ["3", "0.3° along", "1.2° along", "0.5° against", "0.7° right"]
  expect tab.count(css(".rounds tbody tr")) == 3 and marked(tab) == ["3"]
}

test "one finished round has no list" {
  tab = open_saved(survey_of([doubtful_readings], begun: [5]))
  tab.click("Back to findings")
  expect tab.is_visible("Your findings") and tab.count(css(".rounds")) == 0
}

test "choosing a round puts it in the ring, around the same hill, and changes no figure" {
  set_time_limit(120s)
  survey = survey_of([doubtful_readings, sample_readings])
  tab = open_saved(survey)
  tab.resize(1800, 1800)
  (before, button) = (findings_shown(tab), main_button(tab))
  expect marked(tab) == ["2"] and ring_has(tab, survey.rounds[1], 5)

  // Any part of a row will do.
  tab.point_at(css(".rounds tbody tr:nth-of-type(1)"), 300.0, 10.0)
  tab.pointer_down()
  tab.pointer_up()
  expect marked(tab) == ["1"] and ring_has(tab, survey.rounds[0], 5)
  after = findings_shown(tab)
  expect after.ring.starts_with("The stretches of round 1 ")
  expect FindingsShown { ..after, ring: before.ring } == before and main_button(tab) == button

  tab.press("down")
  expect marked(tab) == ["2"] and ring_has(tab, survey.rounds[1], 5)
  expect findings_shown(tab) == before and main_button(tab) == button
  expect tab.stored(:local, "survey") == saved_text(survey)
}

test "the keyboard reaches the list from the heading" {
  tab = open_saved(survey_of(List.filled(3, sample_readings)))

  // The first stop is the table as a whole.
  for _ in 0..2 { tab.press("tab") }
  tab.press("up")
  expect tab.is_focused("Round 2") and marked(tab) == ["2"]
}

test "a choice outlasts another tab's readings, but not a change in the finished rounds" {
  a = doubtful_readings
  tab = open_saved(survey_of([a, a, a]))
  tab.click("Round 1")
  tab.store(:local, "survey", saved_text(survey_of([a, a, a], begun: [5])))
  expect marked(tab) == ["1"]
  tab.store(:local, "survey", saved_text(survey_of([a, a, a, a])))
  expect marked(tab) == ["4"]
  tab.store(:local, "survey", saved_text(survey_after(8)))
  expect tab.is_visible("Tree trunks sway you most.") and marked(tab).is_empty()
}
