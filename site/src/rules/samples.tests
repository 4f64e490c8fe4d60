import ./course { Course }
import ./mesh { Lane, Mesh }
import ./rider { Ring }
import ./traffic { Traffic }

pub fn lane(from: Int, to: Int) -> Lane { Lane { from, to } }

pub fn mesh_of(tracks: [(Int, Int)]) -> Mesh {
  var built = Mesh()
  for (from, to) in tracks { built.lay(lane(from, to)) }
  built
}

// Lets a rider on while its ring hangs just ahead, and then puts the rings back where they were.
// This is how a test gets one who's gray.
pub fn smuggle(edit traffic: Traffic, onto: Lane, ring: Ring) {
  course = copy traffic.course
  traffic.change_course(Course(course.mesh, Map.of([(ring, onto.to)], pair => pair)))
  _ = traffic.admit(onto, ring)
  traffic.change_course(course)
}
