// Tells apart the colors that a test reads from the canvas.
import test_tabs { TestColor }

pub fn brightness(color: TestColor) -> Int { color.r + color.g + color.b }
pub fn is_dark(color: TestColor) -> Bool { brightness(color) < 130 }
pub fn is_brass(color: TestColor) -> Bool { color.r > 200 and color.r > color.g > color.b + 20 }
pub fn is_lagoon(color: TestColor) -> Bool { min(color.g, color.b) > max(170, color.r + 30) }
pub fn is_mint(color: TestColor) -> Bool { color.g > max(170, max(color.r, color.b) + 40) }

// A curl is this color even in the shade between the whirlpool's arms.
pub fn is_rosy(color: TestColor) -> Bool { color.r > max(75, color.g + 15) }
pub fn is_red(color: TestColor) -> Bool { color.r > max(color.g, color.b) + 50 }
