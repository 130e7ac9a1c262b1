// The view of a hill, with its wagons rolling.
import ./frames { each_frame }
import ./hill { Hill }
import ./ride { Ride }
import ./scope { Scope }
import ./slope { lower_end }
import ./staging { ride_picture }

pub view Hillside(hill: Hill, edit ride: Ride) {
  live heading = lower_end(hill.slope)?.name else "nowhere"

  task set_off {
    if not Window.matches_media("(prefers-reduced-motion: reduce)") { @ride.roll() }
  }

  task animate {
    run while @ride.is_moving()

    await each_frame(milliseconds => @ride.advance(milliseconds))
  }

  <div class="scope">
    <Scope
      sight={:whole(ride_picture(hill, @ride))}
      label="Three wagons that roll {@heading} along a red stretch of railway, in a leaning landscape"
    />
  </div>
}
