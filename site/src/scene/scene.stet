// Draws a frame, from the ground up.
import browser
import gpu
import graphics { Frame, RenderPass }
import shading { Camera2d, black, transparent }
import ../fair/fair { Fair }
import ../fair/taste
import ./film
import ./lawn
import ./paint { Instant, livery }
import ./rings { Beacon }
import ./tents
import ./tracks

pub fn draw(canvas: HTMLCanvasElement, running: Fair, camera: Camera2d) {
  var frame = Frame.new(canvas)
  now = Instant { phase: 0, turn: 0, pixel: camera.size.y / F32(frame.height) }
  light = frame.render_to_texture(frame.width, frame.height, transparent, (edit pass) => {
    pass.camera = camera
    draw_fair(edit pass, running, now)
  })

  film.develop(frame, light)
}

fn draw_fair(edit pass: RenderPass, running: Fair, now: Instant) {
  beacons = gpu.Buffer.of(running.plan.rings.map((ring, junction) => {
    Beacon { at: running.plan.spots[junction], color: livery(ring), spin: taste.spin(ring) }
  }))

  lawn.draw(edit pass, beacons, now)
  tracks.draw(edit pass, running.plan, now)
  rings.draw(edit pass, beacons, now)
  tents.draw(edit pass, running, now)
}
