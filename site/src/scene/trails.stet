// The ribbons of light that riders leave. Everyone has a short tail, and each deflection also sheds
// a curl, which spirals away as it fades. A ribbon's shape depends only on its age, so time can run
// at any speed.
import gpu
import graphics { RenderPass }
import shading { Rgb, Vec2, direction, ln, mix, rgb, saturate, sin, smoothstep }
import ./leg { Leg }
import ./paint { Instant, angle_of, blush }

const beats_of_tail: F32 = 1
const beats_of_curl: F32 = 5

// A leg that began `age` beats before this one did.
pub data Tail { leg: Leg, age: F32 }

// A spiral from `start` toward `eye`, which is clockwise if `spin` is 1. It gets nearer by
// `pitch` times as far as it goes round.
pub data Curl { start: Vec2, eye: Vec2, spin: F32, pitch: F32, quirk: F32, age: F32 = 0 }

// A point on the middle line of a ribbon. `heading` may have any length.
data Stitch { at: Vec2, heading: Vec2, width: F32, light: Rgb }

pub fn draw(edit pass: RenderPass, tails: [Tail], curls: [Curl], now: Instant) {
  draw_ribbons(edit pass, curls, 28, now, (curl, along) => curl.stitch(along, now))
  draw_ribbons(edit pass, tails, 10, now, (tail, along) => tail.stitch(along, now))
}

// ## Tails

fn Tail.stitch(self, along: F32, now: Instant) -> Stitch {
  laid_at = min(along, @age + now.phase)
  left = saturate(1 - (@age + now.phase - laid_at) / beats_of_tail)
  Stitch {
    at: @leg.place(laid_at),
    heading: @leg.heading(laid_at),
    width: left * 0.1 * @leg.size(laid_at),
    light: @leg.color(laid_at) * (left * 0.36),
  }
}

// ## Curls

// The curl of a near miss, which is drawn into the whirlpool around the ring.
pub fn Curl.around(ring: Vec2, spin: F32, leg: Leg) -> Curl {
  Curl { start: leg.place(mix(0.6, 1, leg.quirk)), eye: ring, spin, pitch: 0.26, quirk: leg.quirk }
}

// The curl of a rider who's deflected far from its ring, which winds up on the spot.
pub fn Curl.beside(leg: Leg) -> Curl {
  (start, spin) = (leg.place(0.7), if leg.quirk < 0.5 { F32(1) } else { F32(-1) })
  eye = start + leg.heading(0.7).perpendicular() * (spin * 0.48)
  Curl { start, eye, spin, pitch: 0.15, quirk: leg.quirk }
}

pub fn Curl.has_faded(self) -> Bool { @age >= beats_of_curl }

// `along` runs from 0 at the curl's tail to 1 at its tip.
fn Curl.stitch(self, along: F32, now: Instant) -> Stitch {
  (age, reach) = (max(@age + now.phase - 0.7, 0), max((@start - @eye).length(), 0.01))
  tip = min(age * 1.7, reach * 0.85 / @pitch)
  shrunk = 1 - mix(max(tip - 3.4, 0), tip, along) * @pitch / reach
  offset = (@start - @eye).rotate(direction(-ln(shrunk) / @pitch * @spin)) * shrunk

  // Neighboring curls brighten together, in three arms that sweep round the whirlpool.
  arm = sin(angle_of(offset) * @spin * 3 + offset.length() * 2.2 - now.turn * 60)
  shimmer = mix(1, 0.52 + arm * 0.46, smoothstep(0.5, 1.2, offset.length()))
  left = smoothstep(beats_of_curl - 0.7, 1, age)
  ember = rgb(1, 0.36, 0.08).mix(rgb(0.5, 0.08, 1), smoothstep(0.2, 0.8, @quirk))
  Stitch {
    at: @eye + offset,
    heading: offset.perpendicular() * @spin - offset * @pitch,
    width: along * smoothstep(1, 0.85, along) * 0.04,
    light: blush.mix(ember, smoothstep(0.5, 3, age)) * (left * shimmer * 0.7),
  }
}

// ## Ribbons

// Draws a strip of triangles for each item, through its stitches from 0 to 1.
fn draw_ribbons<T: Plain>(
  edit pass: RenderPass,
  items: [T],
  segments: Size,
  now: Instant,
  stitch_of: pure fn(T, F32) -> Stitch,
) {
  (buffer, camera) = (gpu.Buffer.of(items), pass.camera)
  pass.draw(
    :triangle_strip,
    2 * (segments + 1),
    items.size,
    :add,
    (corner, index) => {
      stitch = stitch_of(try buffer.items().get(index), F32(corner / 2) / F32(segments))
      side = F32(corner % 2) * 2 - 1

      // A ribbon that's thinner than a pixel would flicker, so it's drawn wider and fainter.
      width = max(stitch.width, now.pixel)
      edge = stitch.at + stitch.heading.normalize_or_zero().perpendicular() * (side * width)
      (camera.project(edge), (stitch.light * (stitch.width / width), side))
    },
    (_, (light, side), _) => light.with_alpha(saturate(1 - side * side)),
  )
}
