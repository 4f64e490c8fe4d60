import ./mesh { Lane }

// There's at most one brass ring of each name.
pub type Ring = lagoon | lemon | mint | violet | cobalt

// A rider gives up its ring after this many beats in a row with no way there.
pub const most_gray_beats = 150

// Tickets are given out in order, so a lower one belongs to an older rider. `gray_beats` is how
// many beats in a row it has been gray for, up to and including its latest.
pub data Rider { ticket: Int, ring: Ring, gray_beats: Int = 0 }

// A rider who enters a junction by this lane.
pub data Arrival { rider: Rider, lane: Lane }

// A ring is one more exit of its junction, so it too takes just one rider on each beat.
pub type Exit = track(Lane) | ring(Ring)

pub data Move { arrival: Arrival, exit: Exit }
