// Looks up the runs that were cut short by their input, so that a retry needn't search the history.

import ./amount { Amount }
import ./evidence { Observation }

must only panic explicitly

pub spec fn was_stopped(seen: Observation, input: Int) -> Bool {
  seen.input == input and seen.need is not :exactly(_)
}

// The positions of the stopped runs in a list of observations.
pub type Stopped { by_input: Map<Amount, List<Size>> }

pub fn Stopped.new(first: Observation) -> Stopped {
  claim result.is_of([first])

  var stopped = Stopped { by_input: Map() }
  stopped.add(first, 0)
  stopped
}

pub fn Stopped.with_input(self, input: Amount) -> [Size] {
  if @by_input.get(input) is some(positions) { positions } else { [] }
}

// Each stopped run is listed under its input, in order, and nothing else is.
pub spec fn Stopped.is_of(self, observations: [Observation]) -> Bool {
  opaque

  (every input: Amount {
    every at in @with_input(input) {
      at < observations.size and was_stopped(observations[at], input)
    }
  })
    and (every input: Amount {
      every i in 0..@with_input(input).size {
        every j in 0..i { @with_input(input)[j] < @with_input(input)[i] }
      }
    })
    and every at, seen in observations {
      if seen.need is not :exactly(_) { @with_input(seen.input).has(at) }
    }
}

// Takes note of a run that was put at the end of the list.
pub fn Stopped.add(edit self, seen: Observation, at: Size) {
  if seen.need is :more_than(_) { @by_input.get_or_insert(seen.input, []).push(at) }
}

// Takes note that the stopped run at this rank, among those with its input, has given way to one
// that finished.
pub fn Stopped.remove(edit self, input: Amount, rank: Size) {
  proved require rank < @with_input(input).size

  edit positions = @by_input.get(input) else panic("a run with this input was stopped")
  _ = positions.remove(rank)
}
