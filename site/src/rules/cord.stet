// The third rule: at a plug change the machine takes the nearest free outlet, and it always holds
// exactly one.
import ./outlet { Outlet }
import ./vector { Vector }

pub const length = 3.0

pub type Holder = washer | neighbor | nobody

pub type Cord { pub readonly outlets: List<Outlet>, pub readonly plug: Size }
  claim @plug < @outlets.size

// The plug starts in the first outlet.
pub fn Cord.new(take outlets: List<Outlet>) -> Cord {
  require not outlets.is_empty()

  Cord { outlets, plug: 0 }
}

pub fn Cord.anchor(self) -> Vector { @outlets[@plug].at }

pub fn Cord.reaches(self, point: Vector) -> Bool { point.distance_to(@anchor()) <= length }

// A neighbor never pulls the machine's plug. It waits until the machine has moved on.
pub fn Cord.holder(self, index: Size, time_ms: Int) -> Holder {
  require index < @outlets.size

  claim (result == :neighbor) == (index != @plug and @outlets[index].is_wanted(time_ms))

  if index == @plug { return :washer }
  if @outlets[index].is_wanted(time_ms) { :neighbor } else { :nobody }
}

pub proof fn holds_exactly_one(cord: Cord, time_ms: Int) {
  claim any held in 0..cord.outlets.size {
    every i in 0..cord.outlets.size { (cord.holder(i, time_ms) == :washer) == (i == held) }
  }
}

// The outlet that a plug change would take, for a machine at `from`. Pulling the plug frees the
// machine's own outlet, so that counts too, and it wins a tie.
pub fn Cord.nearest_free(self, from: Vector, time_ms: Int) -> Size {
  claim is_nearest_free(self, result, from, time_ms)

  // Of two others that are equally near, it takes the first.
  claim result == @plug or every i in 0..result {
    @outlets[i].is_wanted(time_ms)
      or not (from.distance_to(@outlets[i].at) <= from.distance_to(@outlets[result].at))
  }

  var nearest = @plug
  for index, outlet in @outlets {
    is_nearer = from.distance_to(outlet.at) < from.distance_to(@outlets[nearest].at)
    if is_nearer and not outlet.is_wanted(time_ms) { nearest = index }
  }

  nearest
}

pub spec fn is_nearest_free(cord: Cord, chosen: Size, from: Vector, time_ms: Int) -> Bool {
  if chosen >= cord.outlets.size or cord.holder(chosen, time_ms) == :neighbor { return false }
  distance = from.distance_to(cord.outlets[chosen].at)
  (chosen == cord.plug or distance < from.distance_to(cord.anchor()))
    and every i, other in cord.outlets {
      if from.distance_to(other.at) < distance { cord.holder(i, time_ms) == :neighbor }
    }
}

pub fn Cord.move_plug(edit self, from: Vector, time_ms: Int) {
  claim is_nearest_free(old self, @plug, from, time_ms)
  claim identical(@outlets, old @outlets)

  // No plug change leaves the machine further from its outlet than the cord is long.
  claim if (old self).reaches(from) { @reaches(from) }

  @plug = @nearest_free(from, time_ms)
}
