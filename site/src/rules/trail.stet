// What a run leaves behind. It's saved, so places are in whole centimeters.
import json { Json }
import ./gait { Gait }
import ./vector { Vector }
import ./washer { Pose, Washer }

// A foot has to move this far from its last print to leave another.
const shortest_step = 0.1

pub const snapshot_ms = 100

pub data Footprint is Json { x: Int, y: Int, foot: Int, gait: Gait }

pub fn Footprint.at(self) -> Vector { meters(@x, @y) }

pub data Snapshot is Json { x: Int, y: Int, degrees: Int }

fn Snapshot.pose(self) -> Pose {
  Pose { at: meters(@x, @y), heading: F64(@degrees).to_radians() }
}

// There's a snapshot for the start, one for every `snapshot_ms` after it, and one at the line.
pub data Trail is Json { prints: List<Footprint> = [], snapshots: List<Snapshot> = [] }

pub fn Trail.new(washer: Washer) -> Trail {
  var trail = Trail {}
  trail.stamp(washer)
  trail.snap(washer.pose)
  trail
}

pub fn Trail.stamp(edit self, washer: Washer) {
  for index, foot in washer.feet {
    last = @prints.last_where(print => print.foot == index)
    if last is some(print) and print.at().distance_to(foot.at) < shortest_step { continue }

    (x, y) = centimeters(foot.at)
    @prints.push(Footprint { x, y, foot: index, gait: washer.drum.gait() })
  }
}

pub fn Trail.snap(edit self, pose: Pose) {
  (x, y) = centimeters(pose.at)
  @snapshots.push(Snapshot { x, y, degrees: rounded(pose.heading.to_degrees()) })
}

// Where the machine was at this time. After the end, it stays where it was last seen.
pub fn Trail.pose_at(self, time_ms: Int) -> Pose? {
  last = try @snapshots.last()
  index = time_ms / snapshot_ms
  before = (@snapshots.get(index) else last).pose()
  after = (@snapshots.get(index + 1) else last).pose()
  part = F64(time_ms % snapshot_ms) / F64(snapshot_ms)
  Pose {
    at: before.at + (after.at - before.at) * part,
    heading: before.heading + (after.heading - before.heading) * part,
  }
}

fn rounded(number: F64) -> Int { number.round().to_int() else panic("the machine is nowhere") }

fn centimeters(place: Vector) -> (Int, Int) { (rounded(place.x * 100.0), rounded(place.y * 100.0)) }

fn meters(x: Int, y: Int) -> Vector { Vector(F64(x), F64(y)) / 100.0 }
