// A description of one view of the railway, and how to paint it.
import browser
import math { tau }
import ../scene { PerCue }
import ../slope { Slope }
import ./landscape { Landscape }
import ./light { Light }
import ./pen { Pen, is_turn, placed, radians, view_radius }
import ./plumb { paint_gap, paint_plumb }
import ./stretch { junction, paint_stretch }
import ./viaduct { paint_train, paint_viaduct, usual_train_place }
import ./wagons { Wagon }

pub data Picture {
  seed: u32,
  light: Light,
  // These are in tenths of a degree.
  lean: PerCue<Int>,
  slope: Slope,
  // The neighboring tracks can't be made level, so a hill fades them out.
  tracks_opacity: F64 = 1.0,
  // In the survey this never changes, or the train would give a clue to the slope.
  train_place: F64 = usual_train_place,
  wagons: List<Wagon> = [],
  // How many milliseconds ago the plumb line was dropped. It's out of sight at 0.
  plumb_time: Int = 0,
}

// The view is round, because the edges of a rectangle would show what's level.
pub fn Picture.paint(self, pen: Pen) {
  // The scenery is given the picture's own leans, with nothing added.
  claim before Landscape.paint_ridge(land, _, _) { is_turn(land.ridge_angle, @lean.ridges) }
  claim before Landscape.paint_tree(land, _, _, _, _) { is_turn(land.trunk_angle, @lean.trunks) }

  // The pen is turned about the pivot by the picture's slope.
  claim any placed(_, at, angle) returned _ { at == (0.0, 0.0) and is_turn(angle, @slope) }
  claim before Wagon.paint(painted, _) {
    any wagon in @wagons { identical(wagon, painted) }
  }

  // The verdict is about the same slope, and is held back until the plumb line drops.
  claim before paint_plumb(_, _, slope) { slope == @slope and @plumb_time > 0 }
  claim before paint_gap(_, _, slope) { slope == @slope and @plumb_time > 0 }

  landscape = Landscape {
    seed: @seed,
    light: @light,
    ridge_angle: radians(F64(@lean.ridges)),
    trunk_angle: radians(F64(@lean.trunks)),
  }

  pen.save()
  pen.begin_path()
  pen.arc(0, 0, view_radius, 0, tau)
  pen.clip()
  landscape.paint_background(pen)
  pen.global_alpha = @tracks_opacity
  @paint_neighbors(pen)
  pen.global_alpha = 1
  landscape.paint_foreground(pen)
  if @plumb_time > 0 { paint_gap(pen, @plumb_time, @slope) }
  placed(pen, (0.0, 0.0), radians(F64(@slope)), () => {
    paint_stretch(pen)
    for wagon in @wagons { wagon.paint(pen) }
  })

  if @plumb_time > 0 { paint_plumb(pen, @plumb_time, @slope) }
  pen.restore()
}

// The two legs are parallel. One climbs away from an end of the stretch, and the other drops away
// from its other end, so the three make a Z or its mirror image.
fn Picture.paint_neighbors(self, pen: Pen) {
  claim any placed(_, _, angle) returned _ { is_turn(angle, @lean.tracks) }

  // The lower leg runs to the side that the tracks tip to.
  downhill = if @lean.tracks < 0 { -1.0 } else { 1.0 }
  @along_leg(pen, -downhill, () => {
    paint_viaduct(pen, @light, 0.3)
    paint_train(pen, @light, @train_place)
  })

  @along_leg(pen, downhill, () => paint_viaduct(pen, @light, 0.0))
}

// A leg keeps its own lean, but rides up and down with the end of the stretch that it starts from.
// If it stood still, it would meet the stretch neatly at just one slope, which would be a clue.
fn Picture.along_leg(self, pen: Pen, heading: F64, draw: fn()) {
  angle = radians(F64(@slope))
  start = (-heading * junction * angle.cos(), -heading * junction * angle.sin())
  placed(pen, start, radians(F64(@lean.tracks)), () => {
    pen.scale(heading, 1)
    draw()
  })
}
