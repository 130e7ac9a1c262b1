import test_tabs { BrowserTab, css, wait }
import ./helpers { let_roll, open_page, open_saved, survey_after }
import ./play { Screen }

with test_tabs

test "the landscape is painted in a circle" {
  tab = open_page()
  width = tab.bounding_box(css("canvas")).width
  expect tab.color_at(css("canvas"), width / 2.0, width / 2.0).a == 255
  expect tab.color_at(css("canvas"), 5.0, 5.0).a == 0
}

fn is_in_window(tab: BrowserTab, target: Str, height: Int) -> Bool {
  box = tab.bounding_box(target)
  box.y >= 0.0 and box.y + box.height <= F64(height)
}

test "on a phone, the track and its controls are in sight together" {
  (width, height) = each((390, 664), (844, 390))
  tab = open_page()
  tab.resize(width, height)
  tab.click("Start the survey")
  wait(1s)
  expect is_in_window(tab, css("canvas"), height) and is_in_window(tab, "Release the wagon", height)
}

test "the findings and the hill fit a narrow phone, and the hill opens at its view" {
  tab = open_saved(survey_after(8))
  tab.resize(320, 568)
  expect not tab.overflows_horizontally(css("html"))
  tab.click("Visit your hill")
  wait(1s)
  expect not tab.overflows_horizontally(css("html")) and is_in_window(tab, css("canvas"), 568)
}

test "a window that's zoomed to 400% doesn't scroll sideways" {
  tab = open_saved(survey_after(7))
  tab.resize(320, 256)
  expect not tab.overflows_horizontally(css("html"))
}

test "no screen spills out of the window, its panel or a control, at any size" {
  set_time_limit(120s)
  screen = each(Screen.all)
  tab = open_saved(survey_after(match screen {
    :welcome => 0
    :leveling => 7
    else => 8
  }))

  tab.set_reduced_motion(true)
  match screen {
    :leveling => {
      tab.press("left")
      let_roll(tab)
    }
    :own_hill => tab.click("Visit your hill")
    else => {}
  }

  // These are phones' sizes, zoomed windows', and both sides of each limit in the style sheet.
  var spills = List<Text>()
  for width in [320, 426, 480, 559, 560, 568, 667, 864, 865, 1280] {
    for height in [240, 320, 512, 513, 900] {
      tab.resize(width, height)
      if tab.overflows_horizontally(css("html, .panel, .panel :is(button, label, li)")) {
        spills.push("{width} by {height}")
      }
    }
  }

  expect spills == []
}

test "the page survives a monkey" {
  set_time_limit(120s)
  tab = open_saved(survey_after(each(0, 7, 8)))
  tab.run_random_steps(40)
}
