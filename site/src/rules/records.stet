// The best walk in each race.
import json { Json }
import ./level { Level }
import ./race { Race }
import ./run { Run }
import ./trail { Trail, snapshot_ms }
import ./washer { Pose }

pub data Walk is Json { time_ms: Int, plug_changes: Int, liters_spun_out: F64, trail: Trail }

// A walk is timed to the hundredth of a second that the clock shows, so equal times look equal.
pub fn Walk.of(run: Run) -> Walk {
  Walk {
    time_ms: run.elapsed_ms.round_down(10),
    plug_changes: run.plug_changes,
    liters_spun_out: run.liters_spun_out(),
    trail: run.trail,
  }
}

// Where the walk's ghost is at this time. The snapshot at the line comes sooner after the one
// before it than the others do, so that last stretch is played faster.
pub fn Walk.pose_at(self, time_ms: Int) -> Pose? {
  last_stretch = @time_ms.round_down(snapshot_ms)
  if time_ms < last_stretch { return @trail.pose_at(time_ms) }
  if time_ms >= @time_ms { return @trail.pose_at(last_stretch + snapshot_ms) }

  @trail.pose_at(last_stretch + (time_ms - last_stretch) * snapshot_ms / (@time_ms - last_stretch))
}

// The keys are the races' own.
pub type Records { pub readonly best: Map<Text, Walk> = Map() }
  // No record is ever lost or made slower, in any race.
  claim every method {
    every name, before in old @best {
      @best.get(name) is some(now) and now.time_ms <= before.time_ms
    }
  }

pub Records is Json { is_saved = true }

pub fn Records.new() -> Records { Records {} }

pub fn Records.of(self, race: Race) -> read Walk? { @best.get(race.key()) }

data Unread is Json { best: Map<Text, json.RawJson> = Map(), rest: json.Unknown }

// Reads what was saved, less any walk that's damaged, so that it doesn't cost the others.
pub fn Records.read(text: Str) -> Records? {
  var saved = try json.try_decode<Unread>(text)
  saved.best.retain(
    (_, raw) => json.try_decode<Walk>(raw.text()) is some(walk) and walk.time_ms >= 0
  )
  json.try_decode<Records>(json.encode(saved))
}

// `earlier` is the walk that was best before this one.
pub data Outcome { walk: Walk, has_arrived: Bool, earlier: Walk? }

// The load is taken from the run, so that no caller can enter it under another.
pub fn Records.conclude(edit self, level: Level, run: Run) -> Outcome {
  spec own = Race { level, load: run.load() }
  claim identical(result.earlier, (old self).of(own))
  claim result.has_arrived == run.has_arrived()
  claim identical(result.walk.trail, run.trail) and result.walk.plug_changes == run.plug_changes
  claim result.walk.time_ms <= run.elapsed_ms < result.walk.time_ms + 10
  claim if run.has_arrived()
      and not (result.earlier is some(best) and best.time_ms <= result.walk.time_ms) {
    identical(@of(own), some(result.walk))
  } else {
    identical(self, old self)
  }

  // A run neither sets nor changes the record of another launderette or another load.
  claim every other: Race { other == own or identical(@of(other), (old self).of(other)) }
  claim every other: Text {
    other == own.key() or identical(@best.get(other), (old @best).get(other))
  }

  key = Race { level, load: run.load() }.key()
  (walk, has_arrived) = (Walk.of(run), run.has_arrived())
  earlier: Walk? = if has_arrived { @enter(key, walk) } else { copy @best.get(key) }
  Outcome { walk, has_arrived, earlier }
}

// Keeps a walk if it's the fastest yet, and returns the one that was best before it.
fn Records.enter(edit self, key: Str, walk: Walk) -> Walk? {
  claim identical(result, (old @best).get(key))
  claim if result is some(earlier) and earlier.time_ms <= walk.time_ms {
    identical(self, old self)
  } else {
    identical(@best.get(key), some(walk))
  }

  earlier: Walk? = copy @best.get(key)
  if not (earlier is some(best) and best.time_ms <= walk.time_ms) { @best[key] = walk }
  earlier
}

test "a faster walk replaces the best, and a tie or a slower one doesn't" {
  var records = Records {}, earlier = List<Int?>()
  for plug_changes, time_ms in [9000, 9500, 9000, 8000, 8500] {
    walk = Walk { time_ms, plug_changes, liters_spun_out: 0.0, trail: Trail {} }
    earlier.push(records.enter("quick_wash", walk)?.plug_changes)
  }

  expect earlier == [none, 0, 0, 0, 3]
}
