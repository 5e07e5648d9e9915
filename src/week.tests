import ./moves { lose_monday }
import ./player { Player }

fn next_seed(seed: Int) -> Int {
  var week = Week.new(seed, :friday)
  week.next_day()
  week.seed
}

test "the next week's seed is short, and follows from this one's" {
  seeds = List.filled_by(20, seed => next_seed(seed))
  expect seeds == List.filled_by(20, seed => next_seed(seed))
  expect Set.of(seeds).size == 20 and seeds.all(seed => 0 <= seed < 100_000)
}

// The next seed was once drawn at random from the last. Seed 54052 drew itself, so its week came
// round again for ever.
test "a week isn't followed by itself" { expect next_seed(54052) != 54052 }

test "no week comes round again until every short seed has been played" {
  var seed = each(0, -1, Int.min_value(), Int.max_value()), played = Set<Int>()
  for _ in 0..100_000 {
    seed = next_seed(seed)
    expect 0 <= seed < 100_000
    played.add(seed)
  }

  expect played.size == 100_000
}

test "n goes on to Tuesday only once Monday's job is over" {
  var player = Player()
  expect player.press("n").contains("Monday, seed 1")
  expect player.press("{lose_monday}n").contains("Tuesday, seed 1")
}
