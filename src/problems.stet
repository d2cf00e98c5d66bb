// How a call refuses its input.

// Why a call was refused. `index` counts from 0 in the list that `part` names. For an indicator,
// it's the byte that was passed.
pub data Problem { part: Part, index: Int, fault: Fault }

pub type Part =
  | segment
  | building
  | barrier
  | listener
  | reach
  | homes
  | edge
  | limit
  | measure
  | budget
  | indicator

pub table Fault    | words: Str {
  bad_point        | "has a coordinate that isn't a number from -1e8 to 1e8 meters"
  bad_height       | "has a height that isn't a number from 0 to 1e8 meters"
  bad_power        | "has a sound power that isn't a number up to 130 dB"
  too_few_points   | "has too few points"
  bad_reach        | "isn't a number from 0.001 to 1e8 meters"
  indoors          | "is inside a building, or on its outline"
  no_listeners     | "has no listening point"
  unknown_listener | "has a listening point with no reading"
  not_rising       | "isn't above the one before it"
  bad_courtyard    | "has a courtyard that goes outside its outline or into another"
  bad_limit        | "isn't from 1 to 1300 tenths of a dB"
  no_sources       | "has no source"
  unknown_source   | "names a source that no segment has"
  bad_cut          | "has a cut that isn't from 1 to 1300 tenths of a dB"
  bad_cost         | "has a cost that isn't from 1 to 1e12"
  bad_budget       | "isn't from 0 to 1e12"
  open_courtyard   | "has a courtyard that shares a side with its outline"
  bad_indicator    | "isn't day, evening, night or Lden"
}

// Returns a sentence such as "building 7 has too few points", for a problem that a call returned.
export fn Problem.message(self) -> Text {
  subject = match @part {
    :reach | :limit | :budget => "the {@part.name}"
    :homes => "group of homes {@index}"
    :segment | :building | :barrier | :listener | :edge | :measure | :indicator =>
      "{@part.name} {@index}"
  }

  "{subject} {@fault.words}"
}

// Checks each item in turn, and fails with the position of the first that's bad.
pub fn check_each<T, U>(part: Part, items: [T], check: fn(T) -> U fails Fault) -> List<U>
    fails Problem {
  claim succeeds == every item in items { check(item) succeeds }
  claim if succeeds {
    result.size == items.size and every at, item in items { identical(result[at], check(item)) }
  }

  claim if fails Problem(problem) {
    problem.part == part
      and 0 <= problem.index < items.size
      and not (check(items[problem.index]) succeeds)
      and every item in items[..problem.index] { check(item) succeeds }
  }

  var checked = List<U>()
  for index, item in items {
    checked.push(check(item) catch fault { fail Problem { part, index, fault } })
  }

  checked
}

pub spec fn Problem.names_indicator(self, byte: u8) -> Bool {
  @part == :indicator and @index == byte and @fault == :bad_indicator
}
