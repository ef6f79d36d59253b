// The state of the game, and everything that the player can do to it.
import ./rules/level { Level }
import ./rules/run { Run }

pub var level = Level.quick_wash
pub var run = Run(Level.quick_wash.course())

pub fn open(level: Level) {
  @level = level
  @run = Run(level.course())
}
