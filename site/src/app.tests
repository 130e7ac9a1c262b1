import test_tabs { BrowserTab, css, wait }
import ./helpers {
  open_page, open_saved, release_wagon, saved_text, survey_after, survey_of, with_slip_used,
}
import ./play { Screen }
import ./round { Readings }

with test_tabs

test "the landscape is painted in a circle" {
  tab = open_page()
  width = tab.bounding_box(css("canvas")).width
  expect tab.color_at(css("canvas"), width / 2.0, width / 2.0).a == 255
  expect tab.color_at(css("canvas"), 5.0, 5.0).a == 0
}

fn is_in_window(tab: BrowserTab, target: Str, height: Int) -> Bool {
  box = tab.bounding_box(target)
  box.y >= 0.0 and box.y + box.height <= F64(height)
}

test "on a phone, the track and its controls are in sight together" {
  (width, height) = each((390, 664), (844, 390))
  tab = open_page()
  tab.resize(width, height)
  tab.click("Start the survey")
  wait(1s)
  expect is_in_window(tab, css("canvas"), height) and is_in_window(tab, "Release the wagon", height)
}

test "the slip is in sight with its verdict, and moves no other button" {
  (width, height) = each((1280, 800), (320, 720), (390, 664), (844, 390))
  tab = open_saved(survey_of([[0; 8]], begun: List.filled(7, 80)))
  tab.resize(width, height)
  others = tab.bounding_boxes(css(".primary, .primary ~ button"))
  release_wagon(tab)
  expect is_in_window(tab, "That was a slip", height) and is_in_window(tab, css("canvas"), height)
  expect tab.bounding_boxes(css(".primary, .primary ~ button")) == others
  expect not tab.overflows_horizontally(css("html"))
  expect width != 1280 or is_in_window(tab, css("main"), height)
}

test "the notice of a failed save covers neither a refused slip's notice nor one of lost readings" {
  (width, height) = each((1280, 800), (320, 720), (390, 664), (844, 390))
  tab = open_saved(survey_after(2))
  tab.resize(width, height)
  release_wagon(tab)
  tab.set_storage_full(true)
  tab.click("That was a slip")
  failed = tab.bounding_box(css("[role=alert]", showing: "on this device"))
  expect is_in_window(tab, css(".alert"), height)
  expect not tab.bounding_box(css(".alert")).overlaps(failed)

  tab.press_in("Next stretch", "enter")
  tab.press("left")
  tab.press("r")
  tab.store(:local, "survey", saved_text(survey_after(5)))
  wait(1s)
  expect is_in_window(tab, css("[data-kind=warning]"), height)
  expect not tab.bounding_box(css("[data-kind=warning]")).overlaps(failed)
  expect not tab.overflows_horizontally(css("html"))
}

test "the findings and the hill fit a narrow phone, and the hill opens at its view" {
  tab = open_saved(survey_after(8))
  tab.resize(320, 568)
  expect not tab.overflows_horizontally(css("html"))
  tab.click("Visit your hill")
  wait(1s)
  expect not tab.overflows_horizontally(css("html")) and is_in_window(tab, css("canvas"), 568)
}

test "a window that's zoomed to 400% doesn't scroll sideways" {
  tab = open_saved(survey_after(7))
  tab.resize(320, 256)
  expect not tab.overflows_horizontally(css("html"))
}

// These give the longest heading, and the longest figures. The cues pull by -1, -2 and -2, and the
// readings stray by 40, on a screen that's off by 10.
const wordy_readings: Readings = [-25, 45, -33, 53, -31, 51, -31, 51]

test "five rounds fit 1280 by 800 without scrolling, even with the longest words" {
  tab = open_saved(survey_of(List.filled(each(4, 5), wordy_readings)))
  tab.resize(1280, 800)
  expect tab.is_visible("Tree trunks and neighboring tracks may sway you equally.")
  expect tab.has_text(css(".message"), "could be chance")
  expect is_in_window(tab, css("main"), 800) and not tab.overflows_horizontally(css("html"))
}

test "on a narrow phone, the ring and all five rounds are in sight together" {
  tab = open_saved(survey_of(List.filled(5, wordy_readings)))
  tab.resize(320, 568)
  (ring, rounds) = (tab.bounding_box(css("canvas")), tab.bounding_box(css(".rounds")))
  expect ring.y < rounds.y and rounds.y + rounds.height - ring.y <= 568.0
}

// In one column, a panel that lists rounds has no box of its own, and its parts go in the page's.
fn panel_box(tab: BrowserTab) -> Str {
  if tab.count(css(".rounds")) == 0 { return ".panel" }
  ring = tab.bounding_box(css("canvas"))
  if tab.bounding_box(css(".rounds")).x < ring.x + ring.width { "main" } else { ".panel" }
}

test "no screen spills out of the window, its panel or a control, at any size" {
  set_time_limit(120s)
  (screen, survey) = each(
    (Screen.welcome, survey_after(0)),
    (Screen.leveling, survey_after(7)),
    // This verdict shows the buttons that tip the track, and not the slip's.
    (Screen.leveling, with_slip_used(survey_after(7))),
    (Screen.leveling, survey_of([wordy_readings], begun: List.filled(7, 80))),
    (Screen.findings, survey_after(8)),
    (Screen.findings, survey_of(List.filled(5, wordy_readings))),
    (Screen.own_hill, survey_after(8)),
  )
  tab = open_saved(survey)

  tab.set_reduced_motion(true)
  match screen {
    :leveling => release_wagon(tab)
    :own_hill => tab.click("Visit your hill")
    else => {}
  }

  // These are phones' sizes, zoomed windows', and both sides of each limit in the style sheet.
  var spills = List<Text>()
  for width in [320, 426, 480, 559, 560, 568, 667, 864, 865, 1280] {
    for height in [240, 320, 512, 513, 900] {
      tab.resize(width, height)
      if tab.overflows_horizontally(
        css("html, {panel_box(tab)}, .panel :is(button, label, li, .rounds, td)")
      ) {
        spills.push("{width} by {height}")
      }
    }
  }

  expect spills == []
}

test "the page survives a monkey" {
  set_time_limit(120s)
  tab = open_saved(
    each(
      survey_after(0),
      survey_after(7),
      survey_after(8),
      survey_of(List.filled(4, wordy_readings)),
    )
  )
  tab.run_random_steps(40)
}
