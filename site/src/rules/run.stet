// One walk across a launderette, a tick at a time.
import math { pi }
import ./area { Area }
import ./cord { Cord, is_nearest_free }
import ./course { Course }
import ./drum { Dial }
import ./floor { Floor, Patch }
import ./foot { obeys_grip }
import ./load { Load }
import ./trail { Trail, snapshot_ms }
import ./vector { Vector }
import ./washer { Washer, tick_ms, tick_seconds }

// The coins in the meter last this long.
pub const time_limit_ms = 300_000

// The motor has no power for this long after a plug change.
pub const power_cut_ms = 400

// The share of its speed that the machine bounces back with.
const bounce = 0.25

// Each liter that spins out lands here, behind the machine, as a new puddle.
pub const drain = Vector(-0.75, 0.0)
const spill_radius = 0.24

pub type Run {
  pub readonly course: Course,
  pub readonly floor: Floor,  // The course's floor, and what has been spilled on it.
  pub readonly washer: Washer,
  pub readonly cord: Cord,
  pub readonly trail: Trail,
  pub readonly elapsed_ms: Int = 0,
  pub readonly plug_changes: Int = 0,
  pub readonly stomps: Int = 0,
  liters_spilled: Int = 0,

  // When each of these last happened.
  pub readonly replugged_ms: Int? = none,
  pub readonly tugged_ms: Int? = none,
  pub readonly bumped_ms: Int? = none,
}
  // The second rule: the cord never stretches past its length.
  claim @washer.pose.at.distance_to(@cord.outlets[@cord.plug].at) <= 3.0
  claim @course.room.has_space_at(@washer.pose.at)
  claim identical(@cord.outlets, @course.outlets)
  claim every pub method { identical(@course, old @course) }

  // A run keeps one load from start to end.
  claim every pub method { @washer.drum.load == old @washer.drum.load }

  // The floor has one patch more than the course's for each whole liter that has spun out.
  claim drum.is_in_range(@washer.drum) and 0 <= @liters_spilled <= 16
  claim F64(@liters_spilled)
    <= @washer.drum.load.liters - @washer.drum.liters
    < F64(@liters_spilled + 1)
  claim @floor.patches.size == @course.floor.patches.size + @liters_spilled

  // No water goes through a wall.
  claim every i in @course.floor.patches.size..@floor.patches.size {
    not @course.room.is_beyond_a_wall(@floor.patches[i].area.center)
  }

  // Nothing but a tick moves a foot, and nothing but a plug change moves the plug. So no later
  // method can go around the rules that those two claim.
  claim every pub method except [tick] {
    identical(@washer, old @washer)
      and identical(@floor, old @floor)
      and identical(@trail, old @trail)
      and @elapsed_ms == old @elapsed_ms
  }
  claim every pub method except [change_plug] {
    identical(@cord, old @cord)
      and @plug_changes == old @plug_changes
      and @replugged_ms == old @replugged_ms
  }

pub fn Run.new(course: Course, load: Load) -> Run {
  claim identical(result.course, course) and identical(result.floor, course.floor)
  claim identical(result.washer.pose, course.start) and result.elapsed_ms == 0
  claim result.load() == load and result.washer.drum.liters == load.liters

  washer = Washer(course.start, load)
  Run { course, floor: course.floor, washer, cord: Cord(course.outlets), trail: Trail(washer) }
}

pub fn Run.load(self) -> Load { @washer.drum.load }

pub fn Run.has_arrived(self) -> Bool { @course.finish.has(@washer.pose.at) }

pub fn Run.is_over(self) -> Bool { @has_arrived() or @elapsed_ms >= time_limit_ms }

pub fn Run.is_recent(self, moment_ms: Int?, within_ms: Int) -> Bool {
  moment_ms is some(moment) and @elapsed_ms - moment < within_ms
}

pub fn Run.has_power(self) -> Bool { not @is_recent(@replugged_ms, power_cut_ms) }

pub fn Run.liters_spun_out(self) -> F64 { @washer.drum.liters_spun_out() }

pub fn Run.slack(self) -> F64 { cord.length - @washer.pose.at.distance_to(@cord.anchor()) }

// The outlet that a plug change would take now, if it would move the plug at all.
pub fn Run.next_outlet(self) -> Size? {
  nearest = @cord.nearest_free(@washer.pose.at, @elapsed_ms)
  if nearest == @cord.plug { none } else { nearest }
}

// Returns false if the plug is in the nearest free outlet already, which costs nothing.
pub fn Run.change_plug(edit self) -> Bool {
  claim is_nearest_free(old @cord, @cord.plug, @washer.pose.at, @elapsed_ms)
  claim result == (@cord.plug != old @cord.plug)
  claim if result {
    plug_changes = old @plug_changes + 1
    identical(self, Run { ..old self, cord: @cord, plug_changes, replugged_ms: @elapsed_ms })
  } else {
    identical(self, old self)
  }

  // The plug goes just where the player was told that it would.
  claim (old self).next_outlet() == if result { some(@cord.plug) } else { none }

  before = @cord.plug
  @cord.move_plug(@washer.pose.at, @elapsed_ms)
  if @cord.plug == before { return false }

  @plug_changes += 1
  @replugged_ms = @elapsed_ms
  true
}

pub fn Run.tick(edit self, dial: Dial) {
  claim every i in 0..4 {
    obeys_grip(old @washer.feet[i], @washer.feet[i], (old @washer).strains()[i], old @floor)
  }

  claim @elapsed_ms == old @elapsed_ms + tick_ms
  claim @washer.drum.liters <= old @washer.drum.liters

  // A puddle is added just when one more whole liter has spun out than lies on the floor, and
  // nothing else about the floor changes.
  claim if @liters_spun_out() >= F64(old @liters_spilled + 1) {
    area = Area.circle(@course.room.landing(@washer.pose.place(drain)), spill_radius)
    identical(@floor.patches, old @floor.patches + [Patch { surface: :puddle, area }])
  } else {
    identical(@floor, old @floor)
  }

  // No footprint is ever lost or moved.
  claim every i, print in old @trail.prints { @trail.prints.get(i) == print }

  has_power = @has_power()
  angle_before = @washer.drum.angle
  @elapsed_ms += tick_ms
  @washer.shuffle(@floor)
  @washer.pose.heading += @washer.turning * tick_seconds
  @rebound()
  @move_cabinet()
  @spin_out(dial, has_power)

  // The angle wraps around as the lump passes the bottom, which is when the feet come down hardest.
  if (@washer.drum.angle - angle_before).abs() > pi {
    @stomps += 1
    @trail.stamp(@washer)
  }

  if @elapsed_ms % snapshot_ms == 0 or @has_arrived() { @trail.snap(@washer.pose) }
}

// Turns the drum for a tick, and spills a puddle if that completes a liter.
fn Run.spin_out(edit self, dial: Dial, has_power: Bool) {
  spec before = @washer.drum.liters_spun_out()
  @washer.drum.turn(dial, has_power, tick_seconds)

  // A tick spins out far less than a liter, so one puddle is always enough.
  prove before <= @washer.drum.liters_spun_out()
  prove @washer.drum.liters_spun_out() <= before + 0.5
  prove F64(@liters_spilled + 1) + 0.75 < F64(@liters_spilled + 2)
  prove @washer.drum.liters_spun_out() < F64(@liters_spilled + 2)
  if @washer.drum.liters_spun_out() < F64(@liters_spilled + 1) { return }

  area = Area.circle(@course.room.landing(@washer.pose.place(drain)), spill_radius)
  @floor.patches.push(Patch { surface: :puddle, area })
  @liters_spilled += 1
}

fn Run.next_place(self) -> Vector { @washer.pose.at + @washer.velocity * tick_seconds }

// Turns the cabinet away from whatever it's about to hit, and from the end of the cord.
fn Run.rebound(edit self) {
  claim identical(@washer.feet, old @washer.feet) and identical(@cord, old @cord)

  for normal in @course.room.obstacles(@washer.pose.at, @next_place()) {
    @washer.velocity = bounced(@washer.velocity, normal)
    @bumped_ms = @elapsed_ms
  }

  if not @cord.reaches(@next_place()) {
    @washer.velocity = bounced(@washer.velocity, (@cord.anchor() - @next_place()).direction())
    @tugged_ms = @elapsed_ms
  }
}

fn bounced(velocity: Vector, normal: Vector) -> Vector {
  velocity - normal * (min(velocity.dot(normal), 0.0) * (1.0 + bounce))
}

// A rebound from one thing can aim the cabinet at another, so every move is checked before it's
// made.
fn Run.move_cabinet(edit self) {
  claim identical(@washer.feet, old @washer.feet) and identical(@cord, old @cord)

  place = @next_place()
  if @cord.reaches(place) and @course.room.has_space_at(place) {
    @washer.pose.at = place
  } else {
    @washer.velocity = Vector {}
  }
}
