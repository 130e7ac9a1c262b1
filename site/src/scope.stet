// The round window through which the railway is seen.
import browser
import ./draw/pen { view_radius }
import ./draw/sight { Sight }

pub view Scope(sight: Sight, label: Str) {
  var canvas: HTMLCanvasElement? = none
  var pixels = pixels_across()

  // When the browser restarts its graphics, it gives the canvas back empty.
  var restores = 0

  fn take_canvas(element: HTMLCanvasElement) {
    @canvas = element
    element.on_contextrestored(_ => @restores += 1)
  }

  task follow_window {
    loop {
      await Window.wait_for(["resize"])
      @pixels = pixels_across()
    }
  }

  // Nothing is painted while the picture stands still.
  task repaint {
    restart on sight, @canvas is none, @pixels, @restores

    if @canvas is some(canvas) { paint(canvas, @pixels, sight) }
  }

  <canvas role="img" aria-label={label} on.mount={take_canvas(element)}></canvas>
}

// The view is never larger than the window's shorter side.
fn pixels_across() -> Int {
  (width, height) = Window.size()
  (F64(min(width, height)) * window.device_pixel_ratio).to_int_clamped(600, 1800)
}

fn paint(canvas: HTMLCanvasElement, pixels: Int, sight: Sight) {
  if canvas.width != pixels or canvas.height != pixels {
    canvas.width = pixels
    canvas.height = pixels
  }

  pen = canvas.get_context("2d") else return
  middle = F64(pixels) / 2.0
  pen.reset_transform()
  pen.clear_rect(0, 0, pixels, pixels)
  pen.translate(middle, middle)
  pen.scale(middle / view_radius, middle / view_radius)
  pen.line_cap = :round
  pen.line_join = :round
  sight.paint(pen)
}
