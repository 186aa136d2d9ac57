// A resource, the sizes in which it can be requested, and plans made of those sizes.

import ./amount { Amount }
import ./ladder { Candidate }

must only panic explicitly

pub type Resource {
  pub readonly name: Text,
  pub readonly sizes: List<Amount>,
  pub readonly lost_percent: Amount,
  pub readonly failure_penalty: Amount,
}
  claim @sizes.size > 0 and rises(@sizes)

pub spec fn rises(sizes: [Amount]) -> Bool {
  every i in 0..sizes.size {
    every j in 0..i { sizes[j] < sizes[i] }
  }
}

// What to request of one resource. Under a ceiling, the largest size is the largest within it.
pub data Plan {
  grant: Amount,
  // What to request after each failure, in order. The last is the largest size, unless `grant` is.
  retries: List<Amount>,
  // The estimated chances that the job needs more than `grant`, and more than the largest size.
  risk: F64,
  risk_of_no_fit: F64,
}

pub data NoSizes { resource: Text }

NoSizes is Shown {
  fn text(self) -> Text { "{@resource} needs at least one allowed size" }
}

// `sizes` are the amounts that can be requested, in any order. A run that fails is taken to waste
// `lost_percent` of its grant, plus `failure_penalty`, which is in the resource's own unit.
pub fn Resource.new(
  name: Str,
  sizes: [Amount],
  lost_percent: Amount = 100,
  failure_penalty: Amount = 0,
) -> Resource fails NoSizes {
  claim fails == sizes.is_empty()
  claim if succeeds {
    result.name == name and every size: Amount { result.sizes.has(size) == sizes.has(size) }
  }

  claim if succeeds {
    result.lost_percent == lost_percent and result.failure_penalty == failure_penalty
  }

  if sizes.is_empty() { fail NoSizes { resource: name } }
  var rising = sizes.sorted()
  rising.dedup()
  Resource { name, sizes: rising, lost_percent, failure_penalty }
}

internal fn Resource.smallest(self) -> Amount {
  claim @sizes.has(result) and every size in @sizes { size >= result }

  @sizes[0]
}

pub fn Resource.largest(self) -> Amount {
  claim @sizes.has(result) and every size in @sizes { size <= result }

  @sizes[@sizes.size - 1]
}

// Returns the same resource with only the sizes that are within the ceiling.
internal fn Resource.within(self, ceiling: Int) -> Resource {
  proved require ceiling >= @smallest()
  claim every size: Amount {
    result.sizes.has(size) == (@sizes.has(size) and size <= ceiling)
  }

  claim result.name == @name
    and result.lost_percent == @lost_percent
    and result.failure_penalty == @failure_penalty
  claim if ceiling >= @largest() { identical(result, self) }

  Resource {
    name: @name,
    sizes: @sizes[..@sizes.partition_point(size => size <= ceiling)],
    lost_percent: @lost_percent,
    failure_penalty: @failure_penalty,
  }
}

// Every step of the plan can be requested, each is larger than the last, and they end at the top.
pub spec fn Resource.allows(self, plan: Plan) -> Bool {
  @sizes.has(plan.grant)
    and (every size in plan.retries { @sizes.has(size) and size > plan.grant })
    and (every i in 1..plan.retries.size { plan.retries[i - 1] < plan.retries[i] })
    and (plan.retries.last() else plan.grant) == @largest()
}

// Returns the cheapest plan whose grant is at least `least`. `risk` gives the chance that the job
// needs more than a size, which is a part of `waiting`, the chance that it needs this plan at all.
internal fn Resource.cheapest_plan(
  self,
  least: Amount,
  waiting: F64,
  risk: fn(Amount) -> F64,
) -> Plan {
  proved require least <= @largest()
  claim @allows(result) and result.grant >= least

  sizes = @sizes[@sizes.partition_point(size => size < least)..]
  candidates = sizes.map(size => Candidate {
    size,
    risk: risk(size),
    failure_cost: F64(size) * F64(@lost_percent) / 100.0 + F64(@failure_penalty),
  })

  rungs = ladder.cheapest(candidates, waiting)
  Plan {
    grant: sizes[rungs[0]],
    retries: rungs[1..].map(position => sizes[position]),
    risk: candidates[rungs[0]].risk / waiting,
    risk_of_no_fit: candidates[candidates.size - 1].risk / waiting,
  }
}
