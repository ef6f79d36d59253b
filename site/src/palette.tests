// The colors that the tests expect. They're written out again here, and not imported from paint/,
// so that one slip can't change both.
import ./rules/gait { Gait }

// The floor.
pub const cream_tile = "#f4ead3"
pub const green_tile = "#cfe3d0"
pub const white_check = "#ffffff"
pub const dark_check = "#34465a"
pub const mat = "#d9a262"
pub const puddle = "#8fd3f2"

// What stands on it.
pub const machine_lid = "#ffffff"
pub const top_loader_glass = "#6d94a6"
pub const spray = "#3aa5e0"
pub const cord = "#ff8a2a"
pub const own_socket = "#ff8a2a"
pub const free_socket = "#4fe0a0"
pub const taken_socket = "#8b99a6"

// What lies over the room.
pub const invitation = "#4fe0a0"
pub const neighbor_label = "#dfe5ea"
pub const finish_arrow = "#ffcf4d"

// The finish's plans.
pub const outlet_middle = "#ffffff"
pub const outlet_ring = "#21303f"

pub table footprint(gait: Gait) -> Text {
  :idle   => "#8b99a6"
  :creep  => "#1f9d6b"
  :pivot  => "#7d5be0"
  :gallop => "#e5484d"
  :whirl  => "#2b8fd6"
}
