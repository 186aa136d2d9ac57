// A slow planner who knows a job's true needs, to compare the adviser's waste with.

pub data Ideal { grant: Int, waste: F64 }

// Returns the first grant and the expected waste of the cheapest ladder, for these equally likely
// needs. `size_for` gives the size that a need would be granted, since a best ladder has no others.
pub fn ideal_plan(needs: [Int], size_for: fn(Int) -> Int) -> Ideal {
  var rungs = needs.map(size_for).sorted()
  rungs.dedup()

  // `onward[i]` is the least total waste of the jobs that need more than the first i rungs.
  var onward = List.filled(rungs.size + 1, 0), first = 0
  for i in reverse 0..rungs.size {
    waiting = needs.filter(need => i == 0 or need > rungs[i - 1])
    onward[i] = Int.max_value()
    for j in i..rungs.size {
      waste = waiting.sum(need => if need <= rungs[j] { rungs[j] - need } else { rungs[j] })
      if waste + onward[j + 1] < onward[i] { (onward[i], first) = (waste + onward[j + 1], j) }
    }
  }

  Ideal { grant: rungs[first], waste: F64(onward[0]) / F64(needs.size) }
}
