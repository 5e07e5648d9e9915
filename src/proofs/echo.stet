// Shows that `advance` and `record` work out the heights that `wave` describes.
part of echo

type Heights = SpecMap<(SpotId, SpotId), Int>

spec fn height_on(waves: Heights, from: SpotId, to: SpotId) -> Int { waves.get((from, to)) else 0 }

// All that these waves send from `spot` to `to`.
spec fn sent(cables: Wiring, setup: Setup, waves: Heights, spot: SpotId, to: SpotId) -> Int {
  if not cables.is_joined(spot, to) { return 0 }
  cables.spots[spot].neighbors.sum(
    from => height_on(waves, from, spot) * share(cables, setup, from, spot, to) / 6
  )
}

spec fn is_scattered(cables: Wiring, setup: Setup, waves: Heights, moved: Heights) -> Bool {
  every spot: SpotId {
    every to: SpotId {
      height_on(moved, spot, to) == sent(cables, setup, waves, spot, to)
    }
  }
}

// Whether one wave's shares have been added on the way to each of `ends`, and nothing else changed.
spec fn has_added(
  cables: Wiring,
  setup: Setup,
  before: Heights,
  after: Heights,
  from: SpotId,
  spot: SpotId,
  height: Int,
  ends: [SpotId],
) -> Bool {
  every start: SpotId {
    every end: SpotId {
      height_on(after, start, end)
        == height_on(before, start, end)
          + if start == spot and ends.has(end) {
            height * share(cables, setup, from, spot, end) / 6
          } else {
            0
          }
    }
  }
}

proof fn scatters_one_more(
  cables: Wiring,
  setup: Setup,
  done: Heights,
  before: Heights,
  after: Heights,
  from: SpotId,
  spot: SpotId,
  height: Int,
) {
  require cables.is_joined(spot, from) and not done.has((from, spot))
  require is_scattered(cables, setup, done, before)
  require has_added(cables, setup, before, after, from, spot, height, cables.spots[spot].neighbors)
  claim is_scattered(cables, setup, done.with_entry((from, spot), height), after)

  spec more = done.with_entry((from, spot), height)
  prove every start: SpotId {
    every end: SpotId {
      height_on(after, start, end) == sent(cables, setup, more, start, end)
    }
  } by {
    sends_one_more(cables, setup, done, from, spot, height, start, end)
  }
}

proof fn sends_one_more(
  cables: Wiring,
  setup: Setup,
  done: Heights,
  from: SpotId,
  spot: SpotId,
  height: Int,
  start: SpotId,
  end: SpotId,
) {
  require cables.is_joined(spot, from) and not done.has((from, spot))
  claim sent(cables, setup, done.with_entry((from, spot), height), start, end)
    == sent(cables, setup, done, start, end)
      + if start == spot { height * share(cables, setup, from, spot, end) / 6 } else { 0 }
}

spec fn are_waves_at(cables: Wiring, setup: Setup, waves: Heights, step: Int) -> Bool {
  every spot: SpotId {
    every to: SpotId {
      height_on(waves, spot, to) == wave(cables, setup, spot, to, step)
    }
  }
}

proof fn one_step_later(cables: Wiring, setup: Setup, waves: Heights, moved: Heights, step: Int) {
  require step >= 1 and are_waves_at(cables, setup, waves, step)
  require is_scattered(cables, setup, waves, moved)
  claim are_waves_at(cables, setup, moved, step + 1)
}
