// The colors that mean something, which the canvas and the controls share.
import ../rules/gait { Gait }

pub table of_gait(gait: Gait) -> Literal {
  :idle   => "#8b99a6"
  :creep  => "#1f9d6b"
  :pivot  => "#7d5be0"
  :gallop => "#e5484d"
  :whirl  => "#2b8fd6"
}

pub const free_outlet: Literal = "#4fe0a0"
