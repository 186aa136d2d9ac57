import random

// Each need is equally likely, and a failure costs `share` of its grant plus `penalty`.
data World { needs: List<Int>, sizes: List<Amount>, share: F64 = 1.0, penalty: F64 = 0.0 }

fn World.risk(self, size: Int) -> F64 { F64(@needs.count(need => need > size)) / F64(@needs.size) }

// Returns the chosen ladder for a job that's known to need more than `too_small`.
fn World.chosen(self, too_small: Int = -1) -> List<Int> {
  candidates = @sizes
    .filter(size => size > too_small)
    .map(size => Candidate { size, risk: @risk(size), failure_cost: @share * F64(size) + @penalty })

  cheapest(candidates, @risk(too_small)).map(position => Int(candidates[position].size))
}

// Walks each job up the ladder, and adds up what it wastes.
fn World.waste(self, rungs: [Int], too_small: Int) -> F64 {
  var total = 0.0
  for need in @needs {
    if need <= too_small { continue }
    for rung in rungs {
      if need <= rung {
        total += F64(rung - need)
        break
      }

      total += @share * F64(rung) + @penalty
    }
  }

  total
}

fn mostly_small(penalty: F64) -> World {
  World { needs: [2, 2, 2, 2, 2, 2, 2, 2, 2, 30], sizes: [1, 2, 4, 8, 16, 32, 64], penalty }
}

test "a rare large job is left to a retry" { expect mostly_small(0.0).chosen() == [2, 32, 64] }
test "a costly failure buys headroom" { expect mostly_small(1000.0).chosen() == [32, 64] }
test "a retry skips sizes that wouldn't help" { expect mostly_small(0.0).chosen(2) == [32, 64] }

test "a tie goes to the size that fails less often" {
  expect World { needs: [1, 2], sizes: [1, 2] }.chosen() == [2]
}

test "a hopeless job fails only once" {
  expect World { needs: [99], sizes: [1, 2, 4] }.chosen() == [4]
}

test "no other ladder wastes less" (seed: u32) {
  var rng = random.new(seed)
  var sizes = List.filled_by(rng.between(1, 9), _ => Amount(rng.below(100))).sorted()
  sizes.dedup()
  world = World {
    needs: List.filled_by(rng.between(1, 20), _ => rng.below(11) * rng.below(12)),
    sizes,
    share: [0.0, 0.1, 1.0, 3.0][rng.below(4)],
    penalty: [0.0, 5.0, 200.0][rng.below(3)],
  }

  largest = sizes[sizes.size - 1]
  too_small = if rng.chance(0.5) { -1 } else { rng.below(largest + 1) - 1 }
  least = world.waste(world.chosen(too_small), too_small)
  for subset in 0..(1 << (sizes.size - 1)) {
    var rungs = List<Int>()
    for i, size in sizes {
      if size > too_small and (size == largest or ((subset >> i) & 1) == 1) { rungs.push(size) }
    }

    expect least <= world.waste(rungs, too_small) + 1e-9
  }
}

test "when failing is free, every rung but the last still serves some job" (seed: u32) {
  var rng = random.new(seed)
  world = World {
    needs: List.filled_by(rng.between(1, 20), _ => rng.below(100)),
    sizes: List.filled_by(30, i => Amount(3 * i)),
    share: 0.0,
  }

  var too_small = rng.below(50) - 1
  rungs = world.chosen(too_small)
  for rung in rungs[..rungs.size - 1] {
    expect world.needs.any(need => too_small < need <= rung)
    too_small = rung
  }
}
