import ./mesh { Lane, Mesh }

pub fn lane(from: Int, to: Int) -> Lane { Lane { from, to } }

pub fn mesh_of(tracks: [(Int, Int)]) -> Mesh {
  var built = Mesh()
  for (from, to) in tracks { built.lay(lane(from, to)) }
  built
}
