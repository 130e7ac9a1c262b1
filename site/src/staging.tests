// The findings mean nothing unless the scenery is painted leaning the way that the survey believes.
// So these tests work out each lean from the pixels.
import test_tabs { BrowserTab, wait }
import ./draw/landscape { Ridge, tall_pines }
import ./draw/viaduct { stone_color }
import ./eye { measure }
import ./helpers { open_saved, sample_readings, shows, survey_after }
import ./pixels { turned }

// Picks the lean for which the most sample points have the color that they should.
fn best_lean(hits: fn(Int) -> Int) -> Int {
  [-150, 0, 150].max_by(lean => hits(lean)) else panic("there are leans to choose from")
}

// The front ridge fills the bottom of the view, and nothing just above its crest has its color
// except a few trees.
fn ridge_lean(tab: BrowserTab, light: Light) -> Int {
  best_lean(lean => [-255.0, -200.0, 200.0, 255.0].count(along => {
    (x, y) = turned(along, 412.0, lean)
    shows(tab, x, y, Ridge.front.color(light))
  }))
}

fn trunk_lean(tab: BrowserTab, light: Light, ridges: Int) -> Int {
  best_lean(lean => tall_pines.sum(along => {
    (foot_x, foot_y) = turned(along, Ridge.below.base, ridges)
    [240.0, 290.0, 340.0, 390.0].count(height => {
      (x, y) = turned(0.0, -height, lean)
      shows(tab, foot_x + x, foot_y + y, Ridge.below.color(light))
    })
  }))
}

// The lower viaduct starts 300 units along the stretch. This is 0 if there's no viaduct to be seen.
fn track_lean(tab: BrowserTab, light: Light, slope: Int) -> Int {
  for side in [-1, 1] {
    (start_x, start_y) = turned(-300.0 * F64(side), 0.0, slope)
    is_there = [370.0, 444.0, 518.0].count(along => {
      (x, y) = turned(along * F64(side), 27.0, 150 * side)
      shows(tab, start_x + x, start_y + y, stone_color(light, 0.0))
    }) >= 2

    if is_there { return 150 * side }
  }

  0
}

fn painted_leans(tab: BrowserTab, light: Light, slope: Int) -> (Int, Int, Int) {
  ridges = ridge_lean(tab, light)
  (ridges, trunk_lean(tab, light, ridges), track_lean(tab, light, slope))
}

test "every stretch is painted with its scene's leans" with test_tabs {
  set_time_limit(120s)
  stretch = each(0..8)
  survey = survey_after(stretch)
  tab = open_saved(survey)
  if stretch == 0 { tab.click("Start the survey") }
  scene = survey.order[stretch]
  expect painted_leans(tab, Light.all[stretch], survey.starting_slope(stretch))
    == (150 * scene.ridges.sign, 150 * scene.trunks.sign, 150 * scene.tracks.sign)
}

test "the hill's ridges and trunks are straightened by their own switches" with test_tabs {
  set_time_limit(120s)

  // The ridges pull by 3, the trunks by -5 and the tracks by 12, so only the tracks are boosted.
  tab = open_saved(survey_after(8, readings: [-10, 10, 4, -4, 20, -20, -14, 14]))
  tab.click("Visit your hill")
  expect ridge_lean(tab, :golden) == 150 and trunk_lean(tab, :golden, 150) == -150
  tab.click("Leaning trunks")
  wait(2s)
  expect ridge_lean(tab, :golden) == 150 and trunk_lean(tab, :golden, 150) == 0
  tab.click("Tilted ridges")
  wait(2s)
  expect ridge_lean(tab, :golden) == 0 and trunk_lean(tab, :golden, 0) == 0
}

test "the hill's neighboring tracks can be taken away and brought back" with test_tabs {
  tab = open_saved(survey_after(8))
  tab.click("Visit your hill")
  expect track_lean(tab, :golden, 6) == -150
  tab.click("Neighboring tracks")
  wait(2s)
  expect track_lean(tab, :golden, 6) == 0
  tab.click("Neighboring tracks")
  wait(2s)
  expect track_lean(tab, :golden, 6) == -150
}

test "the ring has each stretch as it was left, around the player's hill" {
  survey = survey_after(8)
  :ring(around, middle) = survey_ring(survey, measure(sample_readings)) else panic("it's a ring")
  expect around.map(picture => picture.slope) == survey.slopes
  expect around.map(picture => picture.lean.trunks)
    == survey.order.map(scene => 150 * scene.trunks.sign)
  expect middle.slope == 6 and middle.lean == PerCue { ridges: 150, trunks: 190, tracks: -150 }
}
