// Turns the scene's light into a picture, in which bright things have halos.
import graphics { Frame, Texture }
import shading { Vec2, black, tanh, transparent, vec2 }
import ./paint { glow }

// Halos are worked out at this height, so they look the same on any screen.
const halo_rows = 160

pub fn develop(take frame: Frame, light: Texture) {
  columns = (halo_rows * frame.width / frame.height).clamp(1, 1024)
  small = frame.render_to_texture(columns * 2, halo_rows * 2, transparent, (edit pass) => {
    pass.fill(pixel => pixel.sample(light, pixel.uv).rgb())
  })

  smeared = blur(edit frame, small, columns, vec2(1 / F32(columns), 0))
  halos = blur(edit frame, smeared, columns, vec2(0, 1 / F32(halo_rows)))
  frame.render_to_screen(black, (edit pass) => pass.fill(pixel => {
    (pixel.sample(light, pixel.uv) + pixel.sample(halos, pixel.uv) * 0.25).rgb().map(tanh)
  }))
}

fn blur(edit frame: Frame, source: Texture, columns: graphics.Extent, stride: Vec2) -> Texture {
  frame.render_to_texture(columns, halo_rows, transparent, (edit pass) => pass.fill(pixel => {
    var sum = black, weights: F32 = 0
    for k in -5..=5 {
      weight = glow(F32(k), 3)
      sum += pixel.sample(source, pixel.uv + stride * F32(k)).rgb() * weight
      weights += weight
    }

    sum / weights
  }))
}
