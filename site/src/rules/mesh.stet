// Which junctions are joined by tracks. Where they stand is no concern of the rules.

pub type Junction = Int

// One direction of a track.
pub data Lane { from: Junction, to: Junction }

pub fn Lane.reversed(self) -> Lane { Lane { from: @to, to: @from } }

// A track is named by either of its lanes.
pub fn Lane.is_on(self, track: Lane) -> Bool { self == track or self == track.reversed() }

pub fn Lane.has_end(self, junction: Junction) -> Bool { @from == junction or @to == junction }

pub type Mesh { pub readonly neighbors: Map<Junction, List<Junction>> }
  // Every track runs both ways, so a junction has as many exits as entrances.
  claim every lane: Lane {
    if @has(lane) { @has(lane.reversed()) and lane.from != lane.to }
  }

pub fn Mesh.new() -> Mesh { Mesh { neighbors: Map() } }

pub fn Mesh.has(self, lane: Lane) -> Bool {
  @neighbors.get(lane.from) is some(ends) and ends.has(lane.to)
}

pub fn Mesh.exits(self, junction: Junction) -> List<Lane> {
  claim every lane in result { lane.from == junction and @has(lane) }
  claim every lane: Lane {
    if lane.from == junction and @has(lane) { result.has(lane) }
  }

  ends = @neighbors.get(junction) else return []
  ends.map(to => Lane { from: junction, to })
}

// Lays a track along a lane and back, unless both of its ends are the same junction.
pub fn Mesh.lay(edit self, track: Lane) {
  claim every lane: Lane {
    @has(lane) == ((old self).has(lane) or (lane.is_on(track) and lane.from != lane.to))
  }

  if track.from == track.to or @has(track) { return }
  @neighbors.get_or_insert(track.from, []).push(track.to)
  @neighbors.get_or_insert(track.to, []).push(track.from)
}

pub fn Mesh.cut(edit self, track: Lane) {
  claim every lane: Lane {
    @has(lane) == ((old self).has(lane) and not lane.is_on(track))
  }

  if edit @neighbors.get(track.from) is some(ends) { ends.retain(end => end != track.to) }
  if edit @neighbors.get(track.to) is some(ends) { ends.retain(end => end != track.from) }
}
