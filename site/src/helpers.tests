// What the tests share. In order: sample readings, surveys and their saves, opening the page, the
// steps that a player takes, and ways to read the page and its canvas back.
import json
import test_tabs { BrowserTab, css, open_blank_tab, wait }
import ./draw/color { Color }
import ./draw/plumb { brass }
import ./draw/stretch { girder_red }
import ./draw/wagons { wagon_yellow }
import ./eye { Eye }
import ./pixels { Pixels, turned }
import ./round { Readings, Round }
import ./save_layout { Saved }
import ./scene { PerCue }
import ./slope { Slope }
import ./survey { Survey }

// The ridges pull by 3, the trunks by 12 and the tracks by -5, on a screen that's off by 7.
pub const sample_readings: Readings = [-3, 17, 11, 3, -7, 21, 27, -13]

// The same readings, in the order in which a first round with seed 7 takes them.
pub const sample_as_played: List<Slope> = [27, -3, 11, 3, -7, -13, 17, 21]

pub const sample_in_words =
  "2.7° right, 0.3° left, 1.1° right, 0.3° right, 0.7° left, 1.3° left, 1.7° right, 2.1° right"

// The ridges pull by 7 and the trunks by 1, which could be chance after one round.
pub const doubtful_readings: Readings = [-12, 12, -10, 10, 2, -2, 4, -4]

// The ridges pull by 8, which is exactly four margins.
pub const just_sure_readings: Readings = [-13, 13, -11, 11, 3, -3, 5, -5]

// The ridges pull by 8, and the trunks are too close behind.
pub const close_readings: Readings = [-18, 18, -6, 6, -2, 2, 10, -10]

// The ridges pull by 1 and nothing strays, which is too slight for a hill.
pub const slight_readings: Readings = [-1, 1, -1, 1, 1, -1, 1, -1]

// The ridges and the trunks both pull by 1, which could be chance.
pub const slight_tie_readings: Readings = [-2, 2, 0, 0, 0, 0, 2, -2]

pub fn eye_with(ridges: Slope, trunks: Slope, tracks: Slope, steady_tilt: Slope = 0) -> Eye {
  Eye { pull: PerCue { ridges, trunks, tracks }, steady_tilt }
}

// The same readings, on a screen that's further off by `tilt`.
pub fn tilted(readings: Readings, tilt: Int) -> Readings {
  var shifted = readings
  for edit slope in shifted { slope += tilt }
  shifted
}

pub const seven_level: List<Slope> = [0, 0, 0, 0, 0, 0, 0]

// Builds any survey: these finished rounds, and then perhaps another that has got this far. Its
// seed is 7.
pub fn survey_of(finished: [Readings], begun: List<Slope>? = none) -> Survey {
  var survey = Survey(7)
  for readings in finished {
    _ = survey.add_round()
    for stretch in 0..8 {
      survey.record(stretch, readings[Int(survey.latest().order[stretch])])
    }

    survey.finish_round()
  }

  if begun is some(slopes) {
    _ = survey.add_round()
    for stretch, slope in slopes { survey.record(stretch, slope) }
  }

  survey
}

// This is short for the survey that most tests need: the first few of `sample_readings`, which are
// a finished round once there are eight.
pub fn survey_after(stretches: Int) -> Survey {
  if stretches == 8 { return survey_of([sample_readings]) }
  survey_of([], begun: sample_as_played[..stretches])
}

// The same survey, after a slip on its next stretch.
pub fn with_slip_used(take survey: Survey) -> Survey {
  survey.record(survey.latest().filed.size, 80)
  survey.take_back()
  survey
}

// The survey after another tab has taken up to this many more readings, all in one round. It adds
// that round if the latest is finished.
pub fn played_on(survey: Survey, readings: Int) -> Survey {
  var next = copy survey
  next.finish_round()
  _ = next.add_round()
  for _ in 0..readings { next.record(next.latest().filed.size, 5) }
  next.finish_round()
  next
}

// With a single round, "later_rounds" is left out, as it was before there were rounds.
pub fn saved_rounds(rounds: [Round]) -> Text {
  later = if rounds.size > 1 { ",\"later_rounds\":{json.encode(rounds[1..])}" } else { "" }
  "\{\"survey\":{json.encode(rounds[0])}{later}}"
}

pub fn saved_text(survey: Survey) -> Text { saved_rounds(survey.rounds) }

pub fn saved_survey(tab: BrowserTab) -> Survey {
  text = tab.stored(:local, "survey") else panic("a survey was saved")
  saved = json.decode<Saved>(text)
  first = saved.survey else panic("a survey was saved")
  Survey.from_rounds([first] + saved.later_rounds) else panic("its rounds are in order")
}

pub fn all_slopes(survey: Survey) -> List<Int> {
  survey.rounds.flat_map(round => round.slopes().map(slope => Int(slope)))
}

// Every frame is painted, so a low rate keeps the tests quick.
pub fn open_page(address: Str = "/") -> BrowserTab {
  tab = open_blank_tab()
  tab.set_frame_rate(5)
  tab.visit(address)
  tab
}

pub fn open_survey() -> BrowserTab {
  tab = open_page()
  tab.click("Start the survey")
  tab
}

pub fn open_stored(text: Str) -> BrowserTab {
  tab = open_blank_tab()
  tab.set_frame_rate(5)
  tab.store(:local, "survey", text)
  tab.visit("/")
  tab
}

pub fn open_saved(survey: Survey) -> BrowserTab { open_stored(saved_text(survey)) }

// These three take a reading with the keys, and each goes one step further than the one before. So
// choose by where the test should stop: before the release, at the verdict, or past it. Leave out
// `at` if any slope will do.

pub fn set_slope(tab: BrowserTab, slope: Int) {
  // The page never shows the slope. A saved round says where an untouched track stands, and without
  // one, this runs the track to its stop at 8° left and counts from there.
  var from = -80
  if tab.stored(:local, "survey") is none {
    for _ in 0..14 { tab.press("shift+left") }
  } else {
    from = saved_survey(tab).latest().starting_slope(misses(tab).size)
  }

  (steps, key) = ((slope - from).abs(), if slope < from { "left" } else { "right" })
  for _ in 0..steps / 10 { tab.press("shift+{key}") }
  for _ in 0..steps % 10 { tab.press(key) }
}

pub fn release_wagon(tab: BrowserTab, at: Int? = none) {
  if at is some(slope) { set_slope(tab, slope) } else { tab.press("left") }
  tab.press("r")
  wait(2s)
}

pub fn play_stretch(tab: BrowserTab, at: Int? = none) {
  release_wagon(tab, at: at)
  tab.press("enter")
}

pub fn confirm_new_survey(tab: BrowserTab) {
  tab.click("Survey again")
  tab.click("Start over")
}

pub const slip = "That was a slip"

pub const readings_gone =
  "Another tab has saved this survey, so the readings that couldn’t be saved here are gone."

pub const dismiss_warning = css("[data-kind=warning] button")

pub fn misses(tab: BrowserTab) -> List<Text> {
  tab.texts(css(".progress li")).filter(text => not text.is_empty())
}

pub fn main_button(tab: BrowserTab) -> List<Text> { tab.texts(css(".panel .primary")) }

pub fn is_at_findings(tab: BrowserTab) -> Bool { tab.count(css(".pulls")) == 1 }

// All that the findings say, apart from their buttons.
pub data FindingsShown {
  title: List<Text>,
  // The heading, and the sentences under it.
  message: List<Text>,
  pulls: List<Text>,
  // The margin of error, the average miss and the steady tilt.
  figures: List<Text>,
  rounds: List<Text>,
  // What a screen reader is told of the ring.
  ring: Text,
}

pub fn findings_shown(tab: BrowserTab) -> FindingsShown {
  FindingsShown {
    title: tab.texts(css(".eyebrow")),
    message: tab.texts(css(".message > *")),
    pulls: tab.texts(css(".pulls b")),
    figures: tab.texts(css(".figures dd")),
    rounds: tab.texts(css(".rounds td")),
    ring: tab.name_of(css("canvas")),
  }
}

// The link to the player's hill, from its last slash on. From the findings, this goes to the hill
// and back.
pub fn link_given(tab: BrowserTab) -> Text {
  is_from_findings = is_at_findings(tab)
  if is_from_findings {
    tab.set_reduced_motion(true)
    tab.click("Visit your hill")
  }

  tab.click("Copy a link")
  link = tab.value("The link to your hill")
  if is_from_findings { tab.click("Back to findings") }
  link.cut_last('/').1 else panic("a link has a path")
}

// Turns the drawing's units, which run from -500 to 500, into pixels on the canvas.
pub fn on_canvas(tab: BrowserTab, units: F64) -> F64 {
  (units + 500.0) / 1000.0 * tab.bounding_box(css("canvas")).width
}

pub fn shows(tab: BrowserTab, x: F64, y: F64, color: Color) -> Bool {
  Pixels(tab).color((x, y)) == color
}

// Whether the color is at a point that's given along and below a track of this slope.
fn shows_on_track(tab: BrowserTab, slope: Int, along: F64, below: F64, color: Color) -> Bool {
  (x, y) = turned(along, below, slope)
  shows(tab, x, y, color)
}

pub fn shows_track(tab: BrowserTab, slope: Int) -> Bool {
  [-350.0, 350.0].all(along => shows_on_track(tab, slope, along, 13.0, girder_red))
    and Pixels(tab).has_slope(slope)
}

// The buffers stop a wagon 326 units from the pivot.
pub fn shows_wagon(tab: BrowserTab, slope: Int, along: F64) -> Bool {
  [-16.0, 16.0].all(side => shows_on_track(tab, slope, along + side, -36.0, wagon_yellow))
}

// A hill's three wagons stand at its left end, which is -1, or at its right, which is 1.
pub fn shows_queue(tab: BrowserTab, slope: Int, end: F64) -> Bool {
  [326.0, 238.0, 150.0].all(along => shows_wagon(tab, slope, end * along))
}

// The bob hangs straight below the pivot.
pub fn shows_plumb(tab: BrowserTab) -> Bool { shows(tab, 0.0, 155.0, brass) }
