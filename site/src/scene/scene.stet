// Draws a frame, from the ground up.
import browser
import gpu
import graphics { Frame, RenderPass }
import shading { Camera2d, black, transparent }
import ../fair/taste
import ./film
import ./lawn
import ./marks
import ./paint { Instant, livery }
import ./star
import ./rings { Beacon }
import ./riders
import ./show { Show }
import ./tents
import ./tracks
import ./trails

pub fn draw(canvas: HTMLCanvasElement, show: Show, camera: Camera2d) {
  var frame = Frame.new(canvas)
  now = show.instant(camera.size.y / F32(frame.height))
  css_pixel = camera.size.y / F32(max(canvas.client_height, 1))
  light = frame.render_to_texture(frame.width, frame.height, transparent, (edit pass) => {
    pass.camera = camera
    draw_fair(edit pass, show, now, css_pixel)
  })

  film.develop(frame, light)
}

fn draw_fair(edit pass: RenderPass, show: Show, now: Instant, css_pixel: F32) {
  beacons = gpu.Buffer.of(show.fair.plan.rings.map((ring, junction) => {
    Beacon { at: show.fair.plan.spots[junction], color: livery(ring), spin: taste.spin(ring) }
  }))

  lawn.draw(edit pass, beacons, now)
  tracks.draw(edit pass, show.fair.plan, now)
  trails.draw(edit pass, show.tails, show.curls, now)
  marks.draw_sparks(edit pass, show.sparks, now)
  rings.draw_stands(edit pass, beacons, now)
  riders.draw(edit pass, show.legs, now)
  rings.draw_hoops(edit pass, beacons, now)
  tents.draw(edit pass, show.fair, now)
  if show.holder() is some(holder) { star.draw(edit pass, holder, now, css_pixel) }
  if show.eldest() is some(eldest) { marks.draw_crown(edit pass, eldest, now) }
}
