// Shows that the search finds real paths, and gives up only on those that are beaten.
part of paths

// Whether a route's first `size` spots end with this leg.
spec fn has_leg(search: Search, route: [SpotId], size: Int, leg: Leg) -> Bool {
  2 <= size <= route.size
    and leg.from == route[size - 2]
    and leg.spot == route[size - 1]
    and leg.steps_left == search.steps + 1 - size
    and leg.is_wanted == is_of_kind(search.kind, route[..size])
}

// Whether every path that has this leg is counted, and loses at least `ways.loss` after it.
spec fn is_outlook(cables: Wiring, search: Search, leg: Leg, ways: Outlook) -> Bool {
  size = search.steps + 1 - leg.steps_left
  every route: List<SpotId> {
    if is_path(cables, search, route) and has_leg(search, route, size, leg) {
      ways.count > 0
        and ways.loss <= loss_of(cables, search, route) - loss_of(cables, search, route[..size])
    }
  }
}

spec fn are_outlooks(cables: Wiring, search: Search, known: Map<Leg, Outlook>) -> Bool {
  every leg, ways in known { is_outlook(cables, search, leg, ways) }
}

// Whether `path` has got as far as this leg.
spec fn is_under_way(cables: Wiring, search: Search, path: EchoPath, leg: Leg) -> Bool {
  leaves_the_tester(cables, search, path.route)
    and has_leg(search, path.route, path.route.size, leg)
    and is_measured(cables, search, path)
}

// Whether all that was accounted for by one list is by the other.
spec fn is_no_worse(before: [EchoPath], after: [EchoPath]) -> Bool {
  (before.size != 5 or (after.size == 5 and after[4].loss <= before[4].loss))
    and every path in before {
      after.has(path) or (after.size == 5 and after[4].loss <= path.loss)
    }
}

// Whether every path that starts this way is accounted for.
spec fn covers(cables: Wiring, search: Search, start: [SpotId], strongest: [EchoPath]) -> Bool {
  every route: List<SpotId> {
    if is_path(cables, search, route)
        and start.size <= route.size
        and route[..start.size] == start {
      accounts_for(strongest, search.kind, route, loss_of(cables, search, route))
    }
  }
}

proof fn covers_each_way_on(
  cables: Wiring,
  search: Search,
  start: [SpotId],
  leg: Leg,
  ways_on: [Choice],
  strongest: [EchoPath],
) {
  require has_leg(search, start, start.size, leg) and leg.steps_left > 0
  require every to: SpotId {
    echo.share(cables, search.setup(), leg.from, leg.spot, to) == 0
      or any choice in ways_on { choice.to == to }
  }

  require every choice in ways_on { covers(cables, search, start + [choice.to], strongest) }
  claim covers(cables, search, start, strongest)

  prove every route: List<SpotId> {
    if is_path(cables, search, route)
        and start.size <= route.size
        and route[..start.size] == start {
      accounts_for(strongest, search.kind, route, loss_of(cables, search, route))
    }
  }
}
