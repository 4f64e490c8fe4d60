// Which part of the field the window shows.
import shading { Camera2d, Vec2, vec2 }
import extra/gestures { Motion, Placement }
import ./fair/plan { Plan }

// The heading covers about this many pixels of the window's height.
const heading_height: F32 = 84

// The usual view leaves this much for the toolbar, which wraps in a narrow window.
fn room_for_toolbar(size: Vec2) -> F32 {
  if size.x < 840 { 150 } else { 84 }
}

// The view takes in at least this much of the field each way, so that there's room to draw.
const least_span: F32 = 12

// Nothing at a junction is drawn farther out than a ring's bulbs.
const overhang: F32 = 0.75

// In pixels to a track. A phone shows the whole field at this, and a window of no size gets it too.
const least_scale: F32 = 0.0001

// `size` is the window's, in the pixels of CSS. `whole_scale` is that of the opening view.
pub type Viewport { pub readonly size: Vec2, placement: Placement, whole_scale: F64 }

// A view of the whole fairground. It's the usual one, unless the toolbar would cover some of that.
pub fn Viewport.new(size: Vec2, ground: Plan, toolbar_height: F32 = 0) -> Viewport {
  (low, high) = ground.bounds()
  height = max(size.y - heading_height - room_for_toolbar(size), size.y * 0.6)
  usual = framing(size, low, high, height, (size.y + heading_height - room_for_toolbar(size)) / 2)
  foot = size.y - toolbar_height
  if high.y + overhang <= usual.place_under(0, F64(foot)).y { return usual }

  // In a low window the drawing reaches under the heading, which can be seen and pressed through.
  clear = max(foot - heading_height, foot * 0.6)
  framing(size, low, high, clear, foot - clear / 2)
}

// Fits all from `low` to `high` into a band across the window, whose middle is this far down.
fn framing(size: Vec2, low: Vec2, high: Vec2, height: F32, middle: F32) -> Viewport {
  span = (high - low + 2).max(vec2(least_span, least_span))
  scale = max(min(size.x / span.x, height / span.y), least_scale)
  origin = vec2(size.x / 2, middle) - low.mix(high, 0.5) * scale
  placement = Placement { x: F64(origin.x), y: F64(origin.y), scale: F64(scale) }
  Viewport { size, placement, whole_scale: placement.scale }
}

// Shows more of the field or less, and leaves what's shown where it is.
pub fn Viewport.resize(edit self, size: Vec2) { @size = size }

// The place on the field that's under a point of the window.
pub fn Viewport.place_under(self, x: F64, y: F64) -> Vec2 {
  (across, down) = @placement.point_under(x, y)
  vec2(F32(across), F32(down))
}

pub fn Viewport.camera(self) -> Camera2d {
  Camera2d { top_left: @place_under(0, 0), size: @size / F32(@placement.scale) }
}

// From farther out than a pixel to a track, a short drag would lay thousands of tracks.
pub fn Viewport.is_too_far_to_build(self) -> Bool { @placement.scale < 1 }

// Zooms in about a point of the window, if that's needed to build.
pub fn Viewport.close_in(edit self, x: F64, y: F64) {
  if @is_too_far_to_build() { @follow(Motion { x, y, scale: 1 / @placement.scale }) }
}

// The limits stretch to take in the opening view, or the first gesture would jump away from it.
pub fn Viewport.follow(edit self, motion: Motion) {
  @placement.follow(motion, min_scale: min(@whole_scale, 12), max_scale: max(@whole_scale, 240))
}
