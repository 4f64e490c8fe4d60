// The tracks, which are boardwalks with a rail for each direction, and the junctions' lamps.
import gpu
import graphics { RenderPass }
import shading { Quad, Rgba, Vec2, abs, fract, rgb, saturate, sin, smoothstep, transparent }
import ../fair/plan { Plan }
import ./paint { Instant, coat, glow, lamplight, shine }

// How far each rail is from the middle of its track.
pub const rail_offset: F32 = 0.13

data Track { from: Vec2, to: Vec2 }

pub fn draw(edit pass: RenderPass, ground: Plan, now: Instant) {
  tracks =
    ground.tracks().map(lane => Track { from: ground.spots[lane.from], to: ground.spots[lane.to] })
  pass.draw_quads(
    gpu.Buffer.of(tracks),
    :premultiplied,
    track => Quad.stroke(track.from, track.to, 0.2),
    (pixel, track) => track.color_at(pixel.position_2d(), now),
  )
  pass.draw_quads(
    gpu.Buffer.of(ground.junctions().map(junction => ground.spots[junction])),
    :premultiplied,
    spot => Quad.square(spot, 0.36),
    (pixel, spot) => junction_color(spot, pixel.position_2d(), now),
  )
}

fn Track.color_at(self, at: Vec2, now: Instant) -> Rgba {
  (span, offset) = (@to - @from, at - @from)
  along = saturate(offset.dot(span) / span.length_squared())
  aside = (offset - span * along).length()
  plank = smoothstep(0.1, 0.3, abs(fract(along * span.length() * 9) - 0.5))
  boards = rgb(0.018, 0.014, 0.048) * (1 + plank * smoothstep(0.04, 0.015, now.pixel) * 0.5)
  deck = coat(transparent, boards, now.cover(aside - rail_offset) * 0.7)
  coat(deck, rgb(0.1, 0.08, 0.22), now.cover(abs(aside - rail_offset) - 0.009))
}

// A turntable with a bulb at its hub. Waves of light run out across the field.
fn junction_color(spot: Vec2, at: Vec2, now: Instant) -> Rgba {
  distance = (at - spot).length()
  wave = smoothstep(0.5, 1, sin(spot.length() * 0.7 - now.turn * 15))
  rim = coat(transparent, rgb(0.12, 0.085, 0.2), now.cover(distance - 0.19))
  plate = coat(rim, rgb(0.028, 0.02, 0.055), now.cover(distance - 0.17))
  bulb = coat(plate, lamplight * (0.45 + wave), now.cover(distance - 0.036))
  bulb + shine(lamplight * (glow(distance, 0.14) * (0.03 + wave * 0.14)))
}
