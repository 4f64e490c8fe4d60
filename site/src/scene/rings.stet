// The brass rings, each in a circle of bulbs of its own color.
import gpu
import graphics { RenderPass }
import math { tau }
import shading {
  Quad, Rgb, Rgba, Vec2, Vec3, abs, direction, round, saturate, sin, sqrt, transparent, vec3, white,
}
import ./paint { Instant, angle_of, brass, coat, glow, shine }

pub const radius: F32 = 0.46
const thickness: F32 = 0.1
const bulb_count: F32 = 14

// A ring as it's seen. `spin` is 1 if its whirlpool turns clockwise, and otherwise -1.
pub data Beacon { at: Vec2, color: Rgb, spin: F32 }

pub fn draw_stands(edit pass: RenderPass, beacons: gpu.Buffer<Beacon>, now: Instant) {
  pass.draw_quads(
    beacons,
    :premultiplied,
    beacon => Quad.square(beacon.at, 1.3),
    (pixel, beacon) => beacon.stand(pixel.position_2d() - beacon.at, now),
  )
}

// The hoops hang above the riders, so that no crowd can hide them.
pub fn draw_hoops(edit pass: RenderPass, beacons: gpu.Buffer<Beacon>, now: Instant) {
  pass.draw_quads(
    beacons,
    :alpha,
    beacon => Quad.square(beacon.at, 0.7),
    (pixel, beacon) => {
      offset = pixel.position_2d() - beacon.at
      polished_brass(offset, now).with_alpha(now.cover(abs(offset.length() - radius) - thickness))
    },
  )
}

fn Beacon.stand(self, offset: Vec2, now: Instant) -> Rgba {
  distance = offset.length()
  shade = coat(transparent, @color * 0.015, glow(distance - radius, 0.24) * 0.85)
  well = coat(shade, @color * (0.03 + glow(distance, 0.22)), now.cover(distance - radius))
  well + shine(@bulbs(offset, now))
}

fn Beacon.bulbs(self, offset: Vec2, now: Instant) -> Rgb {
  angle = round(angle_of(offset) / tau * bulb_count) / bulb_count * tau
  distance = (offset - direction(angle) * 0.7).length()
  chase = saturate(sin(angle * 2 - now.turn * 60 * @spin))
  (@color + chase * 0.25) * (now.cover(distance - 0.042) + glow(distance, 0.08) * 0.3)
    * (0.6 + chase * 2)
}

// The hoop is round in section, and is lit by a lamp that circles above it.
fn polished_brass(offset: Vec2, now: Instant) -> Rgb {
  across = ((offset.length() - radius) / thickness).clamp(-1, 1)
  normal = Vec3.of(offset.normalize_or_zero() * across, sqrt(saturate(1 - across * across)))
  moonlit = saturate(normal.dot(vec3(-0.4, -0.6, 0.69)))
  glint = saturate(normal.dot(Vec3.of(direction(now.turn * 12) * 0.6, 0.8))).powi(30)
  brass * (0.12 + moonlit * moonlit * 1.5) + brass.mix(white, 0.5) * (glint * 3)
}
