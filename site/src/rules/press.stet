// What pressing an outlet does to a run.
import ./cord { is_nearest_free }
import ./run { Run }

// A plug change always takes the nearest free outlet, so a press on any other does nothing.
pub fn press_outlet(edit run: Run, pressed: Size) {
  // On the outlet that any other plug change would take, it's that change, at the same cost.
  claim if (old run).next_outlet() == pressed {
    run.cord.plug == pressed
      and run.plug_changes == old run.plug_changes + 1
      and run.replugged_ms == run.elapsed_ms
  } else {
    identical(run, old run)
  }

  // The plug never goes to an outlet that wasn't pressed, that's in use or that isn't the nearest.
  claim identical(run, old run)
    or (run.cord.plug == pressed
      and is_nearest_free(old run.cord, pressed, run.washer.pose.at, run.elapsed_ms))

  // The player never pays for a press that leaves the plug where it was.
  claim if run.cord.plug == old run.cord.plug { identical(run, old run) }

  if run.next_outlet() == pressed { _ = run.change_plug() }
}
