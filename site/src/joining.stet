// How two copies of a stone's progress become one, so that tabs can share it.
import ./attempt { Progress, has_cut }
import ./grid { Plane }
import ./reading { Reading, Readings, unread }
import ./round { cuts_allowed }

spec fn is_later_of(kept: Reading, one: Reading, other: Reading) -> Bool {
  (kept == one or kept == other) and kept.changes >= max(one.changes, other.changes)
}

// Joins what the browser has stored for a stone with what this tab holds. Each may have moves that
// the other lacks, if a save failed, or if two tabs saved at the same moment.
pub fn merged(stored: Progress, held: Progress) -> Progress {
  claim if held.retries > stored.retries { result == held }
  claim if held.retries < stored.retries { result == stored }

  // Within one try, nothing is given back.
  spec is_one_try = held.retries == stored.retries
  claim if is_one_try {
    result.number == stored.number and result.retries == stored.retries
  }

  spec has_fixed_faces = stored.estimate is none
    and held.estimate is not none
    and any reading in held.readings { reading.percent is not none }
  spec leading = if has_fixed_faces { held.planes } else { stored.planes }
  claim if is_one_try and leading.size <= 3 { result.planes.starts_with(leading) }
  claim if is_one_try {
    result.estimate == if stored.estimate is none { held.estimate } else { stored.estimate }
  }

  claim if is_one_try and (stored.is_practice or held.is_practice) { result.is_practice }
  claim if is_one_try { result.is_linked == (stored.is_linked or held.is_linked) }

  // A try that still counts has every face that was seen in either tab.
  claim if is_one_try and not result.is_practice {
    every plane in stored.planes + held.planes { has_cut(result, plane) }
  }

  // An estimate keeps the readings that it was made with.
  claim if is_one_try and result.estimate is not none {
    result.readings == if stored.estimate is none { held.readings } else { stored.readings }
  }

  // Until then, each face has whichever of its own two readings was changed more often.
  claim if is_one_try and result.estimate is none {
    every place in 0..result.planes.size {
      is_later_of(
        result.readings[place],
        reading_of(stored, result.planes[place]),
        reading_of(held, result.planes[place]),
      )
    }
  }

  if held.retries > stored.retries { return held }
  if held.retries < stored.retries { return stored }

  // Readings that an estimate has fixed stay with their faces, so those cuts come first.
  is_fixed = stored.estimate is none
    and held.estimate is not none
    and held.readings.any(reading => reading.percent is not none)
  planes = if is_fixed {
    joined(held.planes, stored.planes)
  } else {
    joined(stored.planes, held.planes)
  }

  kept = planes[..min(planes.size, cuts_allowed)]
  Progress {
    ..stored,
    planes: kept.list(),
    readings: merged_readings(stored, held, kept),
    estimate: stored.estimate else held.estimate,
    is_practice: stored.is_practice or held.is_practice or planes.size > cuts_allowed,
    is_linked: stored.is_linked or held.is_linked,
  }
}

fn joined(first: [Plane], second: [Plane]) -> List<Plane> {
  first + second.filter(plane => not first.any(cut => cut.is_same_cut(plane)))
}

// Two tabs may have their cuts in different orders, so a reading is found by its plane.
fn merged_readings(stored: Progress, held: Progress, planes: [Plane]) -> Readings {
  if stored.estimate is not none { return stored.readings }
  if held.estimate is not none { return held.readings }
  var readings = unread
  for place, plane in planes {
    (saved, unsaved) = (reading_of(stored, plane), reading_of(held, plane))
    readings[place] = if unsaved.changes > saved.changes { unsaved } else { saved }
  }

  readings
}

fn reading_of(progress: Progress, plane: Plane) -> Reading {
  place = progress.planes.find_where(cut => cut.is_same_cut(plane))
  progress.readings.get(place else return Reading {}) else Reading {}
}
