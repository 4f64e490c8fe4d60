// Which part of the field the window shows.
import shading { Camera2d, Vec2, vec2 }
import extra/gestures { Motion, Placement }
import ./fair/plan { Plan }

// The page leaves this many pixels above a drawing and below it, and more below in a narrow window.
const margin: F32 = 84
const narrow_bottom_margin: F32 = 150
const narrow_width: F32 = 840
const large_window = vec2(1280, 760)

// A drawing gets at least this share of the height, so in a low window it reaches under the
// heading.
const least_share: F32 = 0.6

// The view takes in at least this much of the field each way, so that there's room to draw.
const least_span: F32 = 12

// Nothing at a junction is drawn farther out than a ring's bulbs.
const overhang: F32 = 0.75

// In pixels to a track. A phone shows the whole field at this, and a window of no size gets it too.
const least_scale: F32 = 0.0001

// The toolbar as the page measures it, in pixels: with its line of hints, and the controls alone.
pub data ToolbarHeight { with_hint: F32, without_hint: F32 }

// `size` is the window's, in the pixels of CSS. `whole_scale` is that of the opening view.
pub type Viewport { pub readonly size: Vec2, placement: Placement, whole_scale: F64 }

// Stands in until the first frame, when the window is measured.
pub fn Viewport.blank() -> Viewport {
  Viewport { size: vec2(0, 0), placement: Placement {}, whole_scale: 1 }
}

// The opening view, in which the whole fairground fills a band across the window.
pub fn Viewport.new(size: Vec2, toolbar: ToolbarHeight, ground: Plan) -> Viewport {
  (low, high) = ground.bounds()
  placement = opening_band(size, toolbar, low, high).fit(low, high)
  Viewport { size, placement, whole_scale: placement.scale }
}

// Shows more of the field or less, and leaves what's shown where it is.
pub fn Viewport.resize(edit self, size: Vec2) { @size = size }

// The place on the field that's under a point of the window.
pub fn Viewport.place_under(self, x: F64, y: F64) -> Vec2 {
  (across, down) = @placement.point_under(x, y)
  vec2(F32(across), F32(down))
}

pub fn Viewport.camera(self) -> Camera2d {
  Camera2d { top_left: @place_under(0, 0), size: @size / F32(@placement.scale) }
}

// From farther out than a pixel to a track, a short drag would lay thousands of tracks.
pub fn Viewport.is_too_far_to_build(self) -> Bool { @placement.scale < 1 }

// Zooms in about a point of the window, if that's needed to build.
pub fn Viewport.close_in(edit self, x: F64, y: F64) {
  if @is_too_far_to_build() { @follow(Motion { x, y, scale: 1 / @placement.scale }) }
}

// The limits stretch to take in the opening view, or the first gesture would jump away from it.
pub fn Viewport.follow(edit self, motion: Motion) {
  @placement.follow(motion, min_scale: min(@whole_scale, 12), max_scale: max(@whole_scale, 240))
}

// ## Where a drawing opens

// A strip across the window, whose middle is this far down.
data Band { size: Vec2, middle: F32 }

// The page's margins go by the window's size alone, so a drawing keeps its place whichever hint is
// showing. It leaves them only if the toolbar would cover its foot there.
fn opening_band(size: Vec2, toolbar: ToolbarHeight, low: Vec2, high: Vec2) -> Band {
  (margins, floor) = (within_margins(size), floor_of(size, toolbar))
  if margins.keeps_above(floor, low, high) { margins } else { down_to(floor, size) }
}

// How far down the window a drawing may reach. In a large one the hint may lie over its foot, as
// that can be seen and pressed through, and so even a tall drawing stays within the margins.
fn floor_of(size: Vec2, toolbar: ToolbarHeight) -> F32 {
  is_large = size.x >= large_window.x and size.y >= large_window.y
  size.y - if is_large { toolbar.without_hint } else { toolbar.with_hint }
}

fn within_margins(size: Vec2) -> Band {
  bottom_margin = if size.x < narrow_width { narrow_bottom_margin } else { margin }
  height = max(size.y - margin - bottom_margin, size.y * least_share)
  Band { size: vec2(size.x, height), middle: (size.y + margin - bottom_margin) / 2 }
}

fn down_to(floor: F32, size: Vec2) -> Band {
  height = max(floor - margin, floor * least_share)
  Band { size: vec2(size.x, height), middle: floor - height / 2 }
}

// Centers all from `low` to `high` in the band, with a track to spare on each side.
fn Band.fit(self, low: Vec2, high: Vec2) -> Placement {
  span = (high - low + 2).max(vec2(least_span, least_span))
  scale = max(min(@size.x / span.x, @size.y / span.y), least_scale)
  origin = vec2(@size.x / 2, @middle) - low.mix(high, 0.5) * scale
  Placement { x: F64(origin.x), y: F64(origin.y), scale: F64(scale) }
}

fn Band.keeps_above(self, floor: F32, low: Vec2, high: Vec2) -> Bool {
  (_, deepest) = @fit(low, high).point_under(0, F64(floor))
  high.y + overhang <= F32(deepest)
}
