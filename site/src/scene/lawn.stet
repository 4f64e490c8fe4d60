// The field at night, and the pool of light under each ring.
import gpu
import graphics { RenderPass }
import shading { Quad, Rgb, Vec2, noise, rgb, sin, smoothstep }
import ./paint { Instant, angle_of, glow }
import ./rings { Beacon }

const pool_radius: F32 = 8

pub fn draw(edit pass: RenderPass, beacons: gpu.Buffer<Beacon>, now: Instant) {
  pass.fill(pixel => turf(pixel.position_2d()))
  pass.draw_quads(
    beacons,
    :add,
    beacon => Quad.square(beacon.at, pool_radius),
    (pixel, beacon) => pool(beacon, pixel.position_2d() - beacon.at, now).opaque(),
  )
}

fn turf(at: Vec2) -> Rgb {
  dusk = rgb(0.004, 0.004, 0.014).mix(rgb(0.009, 0.006, 0.026), glow(at.length(), 15))
  dusk * (0.85 + noise(at * 0.4) * 0.3)
}

// The light falls in twisting stripes, as through the roof of a big top.
fn pool(beacon: Beacon, offset: Vec2, now: Instant) -> Rgb {
  distance = offset.length()
  stripes =
    smoothstep(-0.2, 0.2, sin((angle_of(offset) * beacon.spin - now.turn * 4) * 7 + distance * 1.6))
  fade = glow(distance, 2.8) * smoothstep(pool_radius, 6, distance)
  beacon.color * (fade * (0.012 + stripes * 0.035))
}
