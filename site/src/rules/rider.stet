import ./mesh { Lane }

// There's at most one brass ring of each name.
pub type Ring = lagoon | lemon | mint | violet | cobalt

// Tickets are given out in order, so a lower one belongs to an older rider.
pub data Rider { ticket: Int, ring: Ring }

// A rider who enters a junction by this lane.
pub data Arrival { rider: Rider, lane: Lane }

// A ring is one more exit of its junction, so it too takes just one rider on each beat.
pub type Exit = track(Lane) | ring(Ring)

pub data Move { arrival: Arrival, exit: Exit }
