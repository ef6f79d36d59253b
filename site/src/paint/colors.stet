// The colors that mean something, which the canvas and the controls share.
import ../rules/gait { Gait }

// The cord, the outlet that it's in, and its gauge.
pub const cord: Literal = "#ff8a2a"

// The spray, and the gauge of the water that's left.
pub const water: Literal = "#3aa5e0"

// A free outlet, "Plug in here", and the plug button's light.
pub const free_outlet: Literal = "#4fe0a0"

pub table of_gait(gait: Gait) -> Literal {
  :idle   => "#8b99a6"
  :creep  => "#1f9d6b"
  :pivot  => "#7d5be0"
  :gallop => "#e5484d"
  :whirl  => "#2b8fd6"
}
