// The findings mean nothing unless the scenery is painted leaning the way that the survey believes.
// So these tests work out each lean from the pixels.
import random
import test_tabs { BrowserTab, wait }
import ./draw/landscape { Ridge, tall_pines }
import ./draw/pen { Point }
import ./draw/terrain { crest, ground_at, weathered }
import ./draw/viaduct { mist_color, stone_color, train_length, train_window }
import ./eye { measure }
import ./helpers {
  doubtful_readings, eye_with, open_page, open_saved, sample_as_played, sample_readings,
  survey_after, survey_of,
}
import ./link
import ./pixels { Pixels, ring_tag_place, ring_tag_scale, turned }

// What it takes to find the scenery on the canvas.
data Scenery { pixels: Pixels, seed: u32, light: Light }

// A large window has a canvas with finer pixels.
fn enlarged(tab: BrowserTab) -> Pixels {
  tab.resize(1800, 1800)
  wait(200ms)
  Pixels(tab)
}

// A ridge's shape before it's tilted.
fn Scenery.outline(self, ridge: Ridge) -> List<Point> {
  var rng = random.stream(@seed, Int(ridge))
  weathered(edit rng, crest(edit rng, ridge.base, ridge.roughness, 10))
}

// Each `_error` looks for a cue where it would be at some lean, and measures how many tenths of a
// degree it's off by. It's none if the cue is nowhere near.
fn Scenery.ridge_error(self, lean: Int) -> F64? {
  outline = @outline(:front)
  points = List.filled_by(27, i => F64(i - 13) * 21.0).filter_map(along => {
    ground = ground_at(outline, along)
    color = Ridge.front.color(@light)
    some((along, try @pixels.edge(color, 6.0, -6.0, below => turned(along, ground + below, lean))))
  })

  @pixels.shared_angle([points])
}

// A pine is symmetrical, so its trunk runs from its foot to halfway between its two sides.
fn Scenery.trunk_error(self, lean: Int, ridges: Int) -> F64? {
  @pixels.shared_angle(tall_pines.flat_map(along => {
    foot = turned(along, ground_at(@outline(:below), along), ridges - lean)
    List.filled_by(20, i => 120.0 + 20.0 * F64(i)).filter_map(height => {
      middle = (foot.0, foot.1 - height)
      left = try @pine_side(middle, -60.0, lean)
      right = try @pine_side(middle, 60.0, lean)
      trunk: List<Point> = [(0.0, 0.0), (height, (left + right) / 2.0)]
      some(trunk)
    })
  }))
}

fn Scenery.pine_side(self, middle: Point, reach: F64, lean: Int) -> F64? {
  @pixels.edge(Ridge.below.color(@light), 0.0, reach, x => turned(middle.0 + x, middle.1, lean))
}

// The lower viaduct runs to the side that the tracks tip to, and the upper one is further away.
table Leg | heading: F64 | distance: F64 {
  lower   | 1.0          | 0.0
  upper   | -1.0         | 0.3
}

// This follows the top of a viaduct's stonework, which starts 300 units along the stretch.
fn Scenery.leg_error(self, leg: Leg, lean: Int, slope: Int) -> F64? {
  heading = if lean < 0 { -leg.heading } else { leg.heading }
  (x, y) = turned(-300.0 * heading, 0.0, slope - lean)
  stone = stone_color(@light, leg.distance)
  points = List.filled_by(20, i => heading * (77.5 + 37.0 * F64(i))).filter_map(along => {
    some((along, try @pixels.edge(stone, 11.0, 5.0, below => turned(x + along, y + below, lean))))
  })

  @pixels.shared_angle([points])
}

fn Scenery.is_slight(self, error: F64?) -> Bool {
  error is some(tenths) and tenths.abs() < 2.0 / @pixels.scale
}

fn Scenery.shows_land(self, ridges: Int, trunks: Int) -> Bool {
  @is_slight(@ridge_error(ridges)) and @is_slight(@trunk_error(trunks, ridges))
}

fn Scenery.shows_tracks(self, lean: Int, slope: Int) -> Bool {
  Leg.all.all(leg => @is_slight(@leg_error(leg, lean, slope)))
}

test "every stretch is painted with its scene's leans" with test_tabs {
  set_time_limit(120s)
  stretch = each(0..8)
  survey = survey_after(stretch)
  round = survey.latest()
  tab = open_saved(survey)
  if stretch == 0 { tab.click("Start the survey") }
  scene = round.order[stretch]
  scenery = Scenery {
    pixels: enlarged(tab),
    seed: round.seed + u32(stretch),
    light: Light.all[stretch],
  }

  expect scenery.shows_land(150 * scene.ridges.sign, 150 * scene.trunks.sign)
  expect scenery.shows_tracks(150 * scene.tracks.sign, round.starting_slope(stretch))
}

test "a later round's stretch is painted with that round's mountains and scene" with test_tabs {
  set_time_limit(120s)
  survey = survey_of([sample_readings], begun: [5, 5])
  round = survey.rounds[1]
  scene = round.order[2]
  scenery = Scenery { pixels: enlarged(open_saved(survey)), seed: round.seed + 2, light: :morning }
  expect scene != survey.rounds[0].order[2]
  expect scenery.shows_land(150 * scene.ridges.sign, 150 * scene.trunks.sign)
  expect scenery.shows_tracks(150 * scene.tracks.sign, round.starting_slope(2))
}

test "no two stretches of a survey have the same mountains" {
  seeds = survey_of(List.filled(5, sample_readings)).rounds.flat_map(round => {
    List.filled_by(8, stretch => stretch_picture(round, stretch, 0).seed)
  })

  expect Set.of(seeds).size == 40
}

// The wagons are kept still, since each of their frames would have to be painted.
fn visit_hill(tab: BrowserTab) -> Scenery {
  tab.set_reduced_motion(true)
  tab.click("Visit your hill")
  Scenery { pixels: enlarged(tab), seed: hill_seed, light: :golden }
}

test "the hill's ridges and trunks are straightened by their own switches" with test_tabs {
  set_time_limit(120s)

  // The ridges pull by 3, the trunks by -5 and the tracks by 12, so only the tracks are boosted.
  tab = open_saved(survey_of([[-10, 10, 4, -4, 20, -20, -14, 14]]))
  scenery = visit_hill(tab)
  expect scenery.shows_land(150, -150) and scenery.shows_tracks(190, 6)
  tab.click("Leaning trunks")
  wait(2s)
  expect scenery.shows_land(150, 0)
  tab.click("Tilted ridges")
  wait(2s)
  expect scenery.shows_land(0, 0)
}

test "the hill's neighboring tracks can be taken away and brought back" with test_tabs {
  set_time_limit(120s)
  tab = open_saved(survey_after(8))
  scenery = visit_hill(tab)
  expect scenery.shows_tracks(-150, 6)
  tab.click("Neighboring tracks")
  wait(2s)
  expect Leg.all.all(leg => [-150, 150].all(lean => scenery.leg_error(leg, lean, 6) is none))
  tab.click("Neighboring tracks")
  wait(2s)
  expect scenery.shows_tracks(-150, 6)
}

test "a lean that was off by 0.3° would be noticed" with test_tabs {
  set_time_limit(120s)
  scenery = visit_hill(open_saved(survey_after(8)))
  for off_by in [-3, 0, 3] {
    expect scenery.is_slight(scenery.ridge_error(150 + off_by)) == (off_by == 0)
    expect scenery.is_slight(scenery.trunk_error(190 + off_by, 150)) == (off_by == 0)
    for leg in Leg.all {
      expect scenery.is_slight(scenery.leg_error(leg, -150 + off_by, 6)) == (off_by == 0)
    }
  }
}

test "the ring has each stretch as it was left, around the player's hill" {
  round = survey_after(8).latest()
  :ring(around, middle) = round_ring(round, measure([sample_readings])) else panic("it's a ring")
  expect around.map(picture => picture.slope) == round.slopes()
  expect around.map(picture => picture.lean.trunks)
    == round.order.map(scene => 150 * scene.trunks.sign)
  expect middle.slope == 6 and middle.lean == PerCue { ridges: 150, trunks: 190, tracks: -150 }
}

test "each tag in the ring is painted with its own reading's side" with test_tabs {
  set_time_limit(120s)
  pixels = enlarged(open_saved(survey_after(8)))
  for stretch, slope in sample_as_played {
    expect pixels.side_on_tag(ring_tag_place(stretch), ring_tag_scale)
      == if slope < 0 { Side.left } else { Side.right }
  }
}

test "the ring's tracks are painted at their own slopes, clockwise from the top" with test_tabs {
  set_time_limit(120s)
  pixels = enlarged(open_saved(survey_after(8)))
  for stretch, slope in sample_as_played {
    inset = pixels.ring_stretch(stretch)
    expect inset.has_slope(slope) and not inset.has_slope(slope + 1)
  }

  expect pixels.ring_hill().has_slope(6)
}

// These pictures are a quarter of the size, so each lean is measured to 0.8°.
test "each picture in the ring is painted with its own stretch's leans" with test_tabs {
  set_time_limit(120s)
  survey = each(survey_after(8), survey_of([doubtful_readings, sample_readings]))
  round = survey.latest()
  pixels = enlarged(open_saved(survey))
  for stretch, scene in round.order {
    scenery = Scenery {
      pixels: pixels.ring_stretch(stretch),
      seed: round.seed + u32(stretch),
      light: Light.all[stretch],
    }

    (ridges, trunks, tracks) =
      (150 * scene.ridges.sign, 150 * scene.trunks.sign, 150 * scene.tracks.sign)
    slope = round.slopes()[stretch]
    expect scenery.shows_land(ridges, trunks) and scenery.shows_tracks(tracks, slope)
    expect not scenery.shows_land(-ridges, trunks) and not scenery.shows_land(ridges, -trunks)
    expect not scenery.shows_tracks(-tracks, slope)
  }

  // The readings -3 and 17 are those of the scenes in which everything leans one way.
  expect round.slopes().find(-3) == round.order.find(:all_left)
  expect round.slopes().find(17) == round.order.find(:all_right)
}

// Where a point is in the picture, given how far it is along one of the legs and below its rail.
fn on_leg(picture: Picture, leg: Leg, along: F64, below: F64) -> Point {
  lean = picture.lean.tracks
  heading = if lean < 0 { -leg.heading } else { leg.heading }
  (x, y) = turned(-300.0 * heading, 0.0, picture.slope - lean)
  turned(x + heading * along, y + below, lean)
}

// The gap between the train's wheels and the nearest wagon. The goat's horns are 105 units high,
// and no other load is over 82.
fn train_gap(picture: Picture) -> F64 {
  var gap = 1000.0
  for step in 0..=10 {
    wheel = on_leg(picture, :upper, picture.train_place + train_length * F64(step) / 10.0, 0.0)
    (x, y) = turned(wheel.0, wheel.1, -picture.slope)
    for wagon in picture.wagons {
      top = if wagon.cargo == :goat { 105.0 } else { 82.0 }
      gap = min(gap, max(0.0, (x - wagon.x).abs() - 44.0).hypot(max(0.0, -y - top)))
    }
  }

  gap
}

test "on any hill, the train is half a wagon clear of the wagons all the way" (eye: Eye) {
  steepest_eye = eye_with(80, 80, 79)
  for hill in [stock_hill, hill_for(eye) else stock_hill, hill_for(steepest_eye) else stock_hill] {
    var ride = Ride()
    ride.roll()
    while ride.is_moving() {
      expect train_gap(ride_picture(hill, ride)) >= 44.0
      ride.advance(100)
    }
  }
}

test "in the survey, the train never moves on its leg, and is as clear of the wagon" {
  stretch = each(0..8)
  for slope in -80..=80 {
    var play = Play(survey_after(stretch))
    play.finish_or_go_on()
    waiting = attempt_picture(play).train_place
    play.tip(160)
    play.tip(slope - 80)
    expect play.release()
    while play.attempt.is_moving() {
      picture = attempt_picture(play)
      expect picture.train_place == waiting and train_gap(picture) >= 44.0
      play.advance(100)
    }
  }
}

test "the train is painted at its place" with test_tabs {
  code = each("4_3_3_0", "5_8_-3_-4", "41_40_39_0")
  tab = open_page("/?hill={code}")
  picture = ride_picture(link.hill_from(code) else panic("it's a hill"), Ride())

  // This is the middle of the carriage's first window.
  expect Pixels(tab).color(on_leg(picture, :upper, picture.train_place + 11.6, -20.0))
    == train_window
}

// How many of a leg's piers can be seen to end in thick mist. The rest are out of the view, or
// behind the track, the other leg or the front ridge.
fn piers_in_mist(pixels: Pixels, picture: Picture, leg: Leg) -> Int {
  List
    .filled_by(11, pier => on_leg(picture, leg, 74.0 * F64(pier), 170.0))
    .count(foot => pixels.color(foot) == mist_color(picture.light, leg.distance))
}

test "in every scene, both viaducts' piers end in mist that leans with them" with test_tabs {
  set_time_limit(120s)
  stretch = each(0..8)
  survey = survey_after(stretch)
  round = survey.latest()
  tab = open_saved(survey)
  if stretch == 0 { tab.click("Start the survey") }
  picture = stretch_picture(round, stretch, round.starting_slope(stretch))
  expect piers_in_mist(Pixels(tab), picture, :lower) >= 4

  // At some slopes, the lower leg's deck runs in front of all the upper one's feet but the last
  // two.
  expect piers_in_mist(Pixels(tab), picture, :upper) >= 2
}

test "the hill's mist goes when its neighboring tracks do" with test_tabs {
  set_time_limit(120s)
  tab = open_saved(survey_after(8))
  pixels = visit_hill(tab).pixels
  picture = ride_picture(hill_for(measure([sample_readings])) else panic("it's a hill"), Ride())
  expect piers_in_mist(pixels, picture, :lower) >= 4
  tab.click("Neighboring tracks")
  wait(2s)
  expect Leg.all.all(leg => piers_in_mist(pixels, picture, leg) == 0)
}
