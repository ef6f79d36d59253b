// The launderette as the player sees it, painted from back to front.
import ../rules/run { Run }
import ./brush { Brush }
import ./ground

pub fn paint(brush: Brush, run: Run) { ground.paint(brush, run.course, run.floor) }
