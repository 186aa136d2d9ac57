// Looks up the runs that were cut short by their input and id, so that a retry needn't search the
// history.

import ./amount { Amount }
import ./evidence { Observation }

must only panic explicitly

// A retry can only repeat a run with the same label.
pub data Label { input: Amount, job_id: Text? }

// `ids` has the id of each job, at the job's number.
pub spec fn was_stopped(seen: Observation, label: Label, ids: [Text?]) -> Bool {
  seen.input == label.input
    and seen.job < ids.size
    and ids[seen.job] == label.job_id
    and seen.need is not :exactly(_)
}

// The positions of the stopped runs in a list of observations.
pub type Stopped { by_label: Map<Label, List<Size>> }

pub fn Stopped.new(first: Observation, job_id: Text?) -> Stopped {
  proved require first.job == 0
  claim result.is_of([first], [job_id])

  var stopped = Stopped { by_label: Map() }
  stopped.add(first, job_id, 0)
  stopped
}

pub fn Stopped.with_label(self, label: Label) -> [Size] {
  if @by_label.get(label) is some(positions) { positions } else { [] }
}

// Each stopped run is listed under its label, in order, and nothing else is.
pub spec fn Stopped.is_of(self, observations: [Observation], ids: [Text?]) -> Bool {
  opaque

  (every label: Label {
    every at in @with_label(label) {
      at < observations.size and was_stopped(observations[at], label, ids)
    }
  })
    and (every label: Label {
      every i in 0..@with_label(label).size {
        every j in 0..i { @with_label(label)[j] < @with_label(label)[i] }
      }
    })
    and every at, seen in observations {
      seen.job < ids.size
        and if seen.need is not :exactly(_) {
          @with_label(Label { input: seen.input, job_id: ids[seen.job] }).has(at)
        }
    }
}

// Takes note of a run that was put at the end of the list.
pub fn Stopped.add(edit self, seen: Observation, job_id: Text?, at: Size) {
  if not seen.has_finished() {
    @by_label.get_or_insert(Label { input: seen.input, job_id }, []).push(at)
  }
}

// Takes note that the stopped run at this rank, among those with its label, has given way to one
// that finished.
pub fn Stopped.remove(edit self, label: Label, rank: Size) {
  proved require rank < @with_label(label).size

  edit positions = @by_label.get(label) else panic("a run with this label was stopped")
  _ = positions.remove(rank)
}

// The positions are still right once a run has replaced the stopped one at this rank among those
// with its label, if that one's position was removed just when the new run finished.
pub proof fn after_replacing(
  before: Stopped,
  after: Stopped,
  observations: [Observation],
  ids: [Text?],
  seen: Observation,
  job_id: Text?,
  rank: Size,
) {
  spec label = Label { input: seen.input, job_id }
  spec alike = before.with_label(label)

  require before.is_of(observations, ids) and rank < alike.size
  require seen.job <= ids.size and (ids + [job_id])[seen.job] == job_id
  require every other: Label {
    other == label or after.with_label(other) == before.with_label(other)
  }

  require after.with_label(label)
    == if seen.need is :exactly(_) { alike[..rank] + alike[rank + 1..] } else { alike }

  claim after.is_of(observations.with_item_at(alike[rank], seen), ids + [job_id])
}
