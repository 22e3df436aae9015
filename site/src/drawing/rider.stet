// The tenant in her wheelchair.
import math { tau }
import ./camera { Camera }
import ./contours { Spot }
import ./journey { Journey }

// Where the chair is, and the direction along the ground that it faces.
data Chair { at: Spot, dx: F64, dy: F64 }

// It faces along the path from a little behind to a little ahead, so that it turns smoothly.
fn Chair.on(journey: Journey, travelled: F64) -> Chair {
  (behind, ahead) = (journey.spot_at(travelled - 350.0), journey.spot_at(travelled + 350.0))
  (dx, dy) = (ahead.x - behind.x, ahead.y - behind.y)
  length = max(1.0, (dx * dx + dy * dy).sqrt())
  Chair { at: journey.spot_at(travelled), dx: dx / length, dy: dy / length }
}

fn Chair.spot(self, ahead: F64, right: F64, up: F64) -> Spot {
  Spot { x: @at.x + ahead * @dx + right * @dy, y: @at.y + ahead * @dy - right * @dx, z: @at.z + up }
}

fn Chair.wheel(self, right: F64) -> List<Spot> {
  List.filled_by(20, i => {
    angle = F64(i) * tau / 20.0
    @spot(-120.0 + 310.0 * angle.cos(), right, 310.0 + 310.0 * angle.sin())
  })
}

// A line in the upright plane through the middle of the chair, from each (ahead, up) to the next.
fn Chair.stroke(self, points: [(F64, F64)]) -> List<Spot> {
  points.map(((ahead, up)) => @spot(ahead, 0.0, up))
}

pub view Rider(journey: Journey, travelled: F64, camera: Camera) {
  live chair = Chair.on(journey, travelled)
  live head = @chair.spot(-110.0, 0.0, 1290.0)

  // This is the side of the chair that the camera sees.
  live near = if @chair.dy * camera.dx - @chair.dx * camera.dy > 0.0 { 290.0 } else { -290.0 }

  <g class="rider">
    <path class="wheel" d={camera.shape(@chair.wheel(-@near))}/>
    <path
      class="trousers"
      d={camera.line(@chair.stroke([(-120.0, 560.0), (280.0, 580.0), (390.0, 170.0)]))}
    />
    <path class="coat" d={camera.line(@chair.stroke([(-140.0, 640.0), (-140.0, 980.0)]))}/>
    <circle cx={camera.x(@head)} cy={camera.y(@head)} r="125"/>
    <path class="wheel" d={camera.shape(@chair.wheel(@near))}/>
    <path
      class="arm"
      d={camera.line([@chair.spot(-140.0, @near * 0.5, 1000.0), @chair.spot(-20.0, @near, 630.0)])}
    />
  </g>
}
