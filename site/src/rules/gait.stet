// Each gait is a way in which the cabinet can shake, and a band of drum speeds that sets it off.
// The bands here are in turns a minute with a soaking load. They rise as the load lightens.
pub table Gait | from: F64 | to: F64 {
  idle         | 0.0       | 40.0
  creep        | 40.0      | 110.0
  pivot        | 110.0     | 180.0
  gallop       | 180.0     | 270.0
  whirl        | 270.0     | 380.0
}

pub fn Gait.at_speed(speed: F64) -> Gait {
  Gait.all.first_where(gait => speed < gait.to) else :whirl
}

pub fn Gait.middle(self) -> F64 { (@from + @to) / 2.0 }

// How strongly a speed sets this gait off: fully in the middle of its band, and by half at the
// edges, where it mixes with its neighbor.
pub fn Gait.strength(self, speed: F64) -> F64 {
  off_center = (speed - @middle()).abs() / (@to - @middle())
  nearness = ((1.75 - off_center) / 1.5).clamp(0.0, 1.0)
  nearness * nearness * (3.0 - 2.0 * nearness)
}

expect Gait.at_speed(109.9) == :creep and Gait.at_speed(110.0) == :pivot
expect Gait.at_speed(380.0) == :whirl
expect Gait.gallop.strength(225.0) == 1.0 and Gait.gallop.strength(180.0) == 0.5
