// The riders, who are round faces that look where they're going.
import gpu
import graphics { RenderPass }
import math { tau }
import shading { Quad, Rgba, Vec2, abs, direction, rgb, sign, smoothstep, vec2 }
import ./leg { Leg }
import ./paint { Instant, coat, glow, shine }

pub const radius: F32 = 0.148

// A rider's quad is this many times its size, which leaves room for its glow.
const margin: F32 = 2.4
const ink = rgb(0.015, 0.005, 0.03)

pub fn draw(edit pass: RenderPass, legs: [Leg], now: Instant) {
  close_up = Instant { ..now, pixel: now.pixel / radius }
  pass.draw_quads(
    gpu.Buffer.of(legs),
    :premultiplied,
    leg => quad(leg, now.phase),
    (pixel, leg) => face(leg, (pixel.uv * 2 - 1) * margin, close_up),
  )
}

// A rider who's deflected spins right round.
fn quad(leg: Leg, phase: F32) -> Quad {
  turns = if leg.outcome == :deflected { sign(leg.quirk - 0.5) } else { 0 }
  across = direction(turns * tau * smoothstep(0.35, 1, phase)) * (radius * margin * leg.size(phase))
  Quad { center: leg.place(phase), across, down: across.perpendicular() }
}

// `at` is measured from the middle of the face, whose radius is 1.
fn face(leg: Leg, at: Vec2, now: Instant) -> Rgba {
  (color, blush, distance) = (leg.color(now.phase), leg.blush(now.phase), at.length())
  aura = coat(shine(color * (glow(distance, 1.15) * 0.3)), ink, now.cover(distance - 1.16) * 0.8)
  skin = color * (1.15 - at.y * 0.3) + glow((at + vec2(0.3, 0.5)).length(), 0.45) * 0.35
  head = coat(aura, skin, now.cover(distance - 1))

  gaze = at - leg.heading(now.phase) * 0.2
  mirrored = vec2(abs(gaze.x), gaze.y)
  cheeks = glow((mirrored - vec2(0.56, 0.22)).length(), 0.2) * blush * now.cover(distance - 1)
  eyes = ((mirrored - vec2(0.32, -0.16)) * vec2(1, 0.75)).length() - 0.13
  smile = max(abs(gaze.length() - 0.42) - 0.05, 0.27 - gaze.y)
  gasp = (gaze - vec2(0, 0.36)).length() - 0.17
  mouth = if blush > 0.5 { gasp } else { smile }
  coat(coat(head, rgb(1.4, 0.5, 0.5), cheeks), ink, now.cover(min(eyes, mouth)))
}
