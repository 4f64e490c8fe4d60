// One beat of one rider's journey, as it's drawn: from the middle of a track, through a junction,
// to the middle of the next. Each leg starts where the last ended, so nobody ever stops.
import math { pi }
import shading { Rgb, Vec2, mix, sin, smoothstep }
import ../fair/passage { Outcome }
import ../rules/mesh { Lane }
import ./paint
import ./tracks { rail_offset }

// `from`, `at` and `to` are the places of three junctions. `lane` is the one that the rider leaves
// by, or that a winner came in by. `quirk` is the rider's own number from 0 to 1.
pub data Leg {
  ticket: Int,
  from: Vec2,
  at: Vec2,
  to: Vec2,
  lane: Lane,
  outcome: Outcome,
  livery: Rgb,
  blush_before: F32,
  blush_after: F32,
  quirk: F32,
}

// Where the rider is, as `phase` goes from 0 to 1.
pub fn Leg.place(self, phase: F32) -> Vec2 {
  (inward, outward) = (@at - @from, @to - @at)
  (start, end) = (midway(@from, @at), midway(@at, @to))

  // The sharper the turn, the farther the rider has to swing to get round the junction.
  sharpness = (1 - inward.normalize_or_zero().dot(outward.normalize_or_zero())) / 2
  swing = mix(0.33, 0.8, sharpness)

  // Those who get the exit that they wanted are seen to reach the junction first.
  lead: F32 = if @outcome == :deflected { -0.1 } else { 0.12 }
  progress = phase + lead * sin(phase * pi).powi(2)
  bezier(start, start + inward * swing, end - outward * swing, end, progress)
}

pub fn Leg.heading(self, phase: F32) -> Vec2 {
  (@place(min(phase + 0.05, 1)) - @place(max(phase - 0.05, 0))).normalize_or_zero()
}

// A newcomer grows from nothing, and a winner shrinks into its ring.
pub fn Leg.size(self, phase: F32) -> F32 {
  match @outcome {
    :joined => smoothstep(0, 0.5, phase)
    :won => smoothstep(1, 0.5, phase)
    else => 1
  }
}

pub fn Leg.blush(self, phase: F32) -> F32 {
  mix(@blush_before, @blush_after, smoothstep(0.3, 0.6, phase))
}

pub fn Leg.color(self, phase: F32) -> Rgb {
  @livery.mix(paint.blush, smoothstep(0.3, 0.8, @blush(phase)))
}

// Riders keep to the right.
fn midway(from: Vec2, to: Vec2) -> Vec2 {
  from.mix(to, 0.5) + (to - from).normalize_or_zero().perpendicular() * rail_offset
}

fn bezier(a: Vec2, b: Vec2, c: Vec2, d: Vec2, t: F32) -> Vec2 {
  middle = b.mix(c, t)
  a.mix(b, t).mix(middle, t).mix(middle.mix(c.mix(d, t), t), t)
}
