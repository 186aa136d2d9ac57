// Checks that the few largest jobs keep their say in a long history, as small jobs are reported.

import adviser { Adviser, Amount, NoSizeFits, Resource }

import /tests/helpers { finished, grant_for }

// Returns none for a refusal.
fn grant_if_any(edit sizer: Adviser, input_size: Amount) -> Amount? {
  grant_for(edit sizer, input_size) catch NoSizeFits(_) { return none }
}

fn sees_that_need_levels_off() -> Bool {
  var sizer = Adviser([Resource("memory", [1024, 2048, 4096, 8192, 16_384])])
  for j in 0..12 { sizer.report(finished(1010 + 10 * j, 3500)) }
  for j in 0..100_040 {
    sizer.report(finished(1 + j % 1000, 500 + 3 * (1 + j % 1000)))
    if j >= 99_999 and grant_if_any(edit sizer, 8000) is none { return false }
  }

  true
}

fn follows_a_rare_square() -> Bool {
  var sizer = Adviser([Resource("memory", List.filled_by(8, i => Amount(1024 << i)))])
  for j in 1..=20 { sizer.report(finished(500 * j, 1000 + 250 * j * j)) }
  for j in 0..50_040 {
    sizer.report(finished(10 + j % 11, 10 * (90 + 8 * j % 21)))
    if j < 49_999 { continue }
    grants = [1000, 2000, 4000].map(input => grant_if_any(edit sizer, input))
    if grants[0] is not some(2048 | 4096) or grants[1] != 8192 or grants[2] != 32_768 {
      return false
    }
  }

  true
}

// Nearly all of the million runs have the same peak.
fn follows_a_rounded_line() -> Bool {
  var sizer = Adviser([Resource("memory", List.filled_by(12, i => Amount(1024 << i)))])
  for j in 1..=1_000_000 {
    sizer.report(finished(1_000_000 / j, (500 + 1_000_000 / j).round_up(256)))
  }

  [(5, 1024), (2000, 4096), (50_000, 65_536), (1_000_000, 1_048_576)].all(
    ((input, grant)) => grant_if_any(edit sizer, input) == grant
  )
}

fn main() -> u8 {
  if not (follows_a_rare_square() and follows_a_rounded_line()) {
    Log.line("small jobs spoiled the advice for large ones")
    return 1
  }

  if not sees_that_need_levels_off() {
    Log.line("a job was refused on a slope that has levelled off")
    return 1
  }

  0
}
