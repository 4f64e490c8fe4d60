// The golden star that the holder of the pass rides in.
import gpu
import graphics { RenderPass }
import math { tau }
import shading { Quad, Rgba, Vec2, abs, black, direction, fract, transparent, vec2 }
import ./leg { Leg }
import ./paint { Instant, angle_of, coat, glow, gold, shine }
import ./riders

// From the star's middle to a tip, in tracks. It never gets smaller than `least_radius` pixels of
// CSS, so that it can be followed from any distance.
const usual_radius: F32 = 0.7
const least_radius: F32 = 24

// The quad is this many times the star's size, which leaves room for its glow.
const margin: F32 = 1.5

// The holder is drawn once more on top, so that no crowd, hoop or tent can hide it. `css_pixel` is
// the width of one, in tracks.
pub fn draw(edit pass: RenderPass, holder: Leg, now: Instant, css_pixel: F32) {
  size = max(usual_radius, least_radius * css_pixel)
  close_up = Instant { ..now, pixel: now.pixel / size }
  pass.draw_quads(
    gpu.Buffer.of([holder]),
    :premultiplied,
    leg => Quad.square(leg.place(now.phase), size * margin),
    (pixel, _) => outline((pixel.uv * 2 - 1) * margin, close_up),
  )

  riders.draw(edit pass, [holder], now)
}

// The star is hollow, and dims whatever is in it or near it. Its tips are 1 from its middle.
fn outline(at: Vec2, now: Instant) -> Rgba {
  from_tip = abs(fract(angle_of(at) / tau * 5 + 0.75) - 0.5) * tau / 5
  outside = (direction(from_tip) * at.length() - vec2(1, 0)).dot(direction(1.05))
  shade = coat(transparent, black, glow(max(outside, 0), 0.22) * 0.92)
  halo = shade + shine(gold * (glow(outside, 0.1) * 0.3))
  coat(halo, gold * 2.4, now.cover(abs(outside + 0.06) - 0.06))
}
