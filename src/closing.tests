import ./model_comparison { World }
import ./samples { one_of }

const users: List<Text> = ["admin", "hoa", "tuan"]

test "a POST is refused just when its own user has caused 1,000 of that week's adjustments" (
  seed: u64,
) {
  set_time_limit(120s)
  var world = World(seed)
  monday = world.monday()
  for project in ["app", "web"] {
    key: WeekKey = (project, monday)
    _ = close(edit world.state, key, one_of(edit world.rng, users), Moment.epoch())

    // These stand for POSTs, knock-on adjustments and changes of terms alike.
    caused = Map.of(users, user => (user, one_of(edit world.rng, [0, 0, 1, 999, 1_000])))
    for user, count in caused {
      cause = Cause { user, at: Moment.epoch(), reason: "earlier" }
      for _ in 0..count { _ = post(edit world.state, key, cause, Lines {}) }
    }

    for user, count in caused {
      _ = drafts.adjust(edit world.state, key)
      cause = Cause { user, at: Moment.epoch(), reason: "corrected" }
      world.request(
        if count < 1_000 { none } else { :full },
        state => post_adjustment(edit state, key, cause),
      )
    }
  }
}
