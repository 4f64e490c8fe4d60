// The striped tents that riders come out of, seen from above.
import gpu
import graphics { RenderPass }
import shading { Quad, Rgba, Vec2, abs, black, rgb, sin, smoothstep, transparent, vec2 }
import ../fair/fair { Fair }
import ./paint { Instant, angle_of, brass, coat, glow, lamplight, livery, shine }

const radius: F32 = 0.56

// `light` spills from under the eaves, in the color of the party that's waiting inside.
data Tent { at: Vec2, light: shading.Rgb }

pub fn draw(edit pass: RenderPass, running: Fair, now: Instant) {
  tents = running.plan.tents.map(junction => {
    party = running.office.parties.first_where(waiting => waiting.junction == junction)
    Tent {
      at: running.plan.spots[junction],
      light: party.map(p => livery(p.ring)) else (lamplight * 0.3),
    }
  })

  pass.draw_quads(
    gpu.Buffer.of(tents),
    :premultiplied,
    tent => Quad.square(tent.at, 1.6),
    (pixel, tent) => tent.color_at(pixel.position_2d() - tent.at, now),
  )
}

fn Tent.color_at(self, offset: Vec2, now: Instant) -> Rgba {
  (distance, panel) = (offset.length(), sin(angle_of(offset) * 6))
  is_red = now.cover(panel * distance / 6)
  cloth = rgb(0.95, 0.8, 0.6).mix(rgb(0.62, 0.03, 0.03), is_red)
  slope = 0.62 + offset.normalize_or_zero().dot(vec2(-0.18, -0.26)) + abs(panel) * 0.12
  valance = smoothstep(radius - 0.1, radius - 0.07, distance)
  spill = shine(@light * (glow(distance, 0.62) * 0.9))
  shadow = coat(spill, black, glow(distance, radius) * 0.6)
  roof = coat(
    shadow,
    cloth * (slope * (1 - valance * 0.45)),
    now.cover(distance - radius - abs(panel) * 0.06),
  )
  coat(roof, brass * (1.6 - distance * 12), now.cover(distance - 0.075))
}
