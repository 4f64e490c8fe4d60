// The colors and the small shapes that all the shaders share.
import shading { Rgb, Rgba, Vec2, exp, rgb, saturate }
import ../rules/rider { Ring }

pub const brass = rgb(1, 0.56, 0.13)
pub const gold = rgb(1, 0.36, 0.015)
pub const lamplight = rgb(1, 0.68, 0.34)

// No ring is red or pink, so that color always means a deflection.
pub const blush = rgb(1, 0.07, 0.22)

pub table livery(ring: Ring) -> Rgb {
  :lagoon => rgb(0.04, 0.78, 1)
  :lemon  => rgb(1, 0.8, 0.07)
  :mint   => rgb(0.16, 1, 0.3)
  :violet => rgb(0.56, 0.24, 1)
  :cobalt => rgb(0.09, 0.26, 1)
}

// What every shader knows of the frame. `phase` is how much of this beat has gone, from 0 to 1, and
// `pixel` is the width of one. `turn` is an angle that goes slowly round, so that anything which
// follows a whole multiple of it is still smooth after hours.
pub data Instant { phase: F32, turn: F32, pixel: F32 }

// How much of a pixel a shape covers, when the pixel is this far outside its edge.
pub fn Instant.cover(self, outside: F32) -> F32 { saturate(0.5 - outside / @pixel) }

// Fades from 1 to nearly nothing at twice the radius.
pub fn glow(distance: F32, radius: F32) -> F32 { exp(-(distance * distance) / (radius * radius)) }

// Paints over a premultiplied color.
pub fn coat(under: Rgba, color: Rgb, cover: F32) -> Rgba { under.mix(color.opaque(), cover) }

// Light that hides nothing, to add to a premultiplied color.
pub fn shine(light: Rgb) -> Rgba { light.with_alpha(0) }

// The nudge gives the very center an angle too.
pub fn angle_of(offset: Vec2) -> F32 { offset.y.atan2(offset.x + 1e-6) }
