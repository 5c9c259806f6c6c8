// What the player reads in a face, before she judges the whole stone.
import json { Json }
import ./grid { cell_count }
import ./report { Percent }
import ./tally { Share, is_mean, nearest }

// What's written on a face's card. `changes` lets tabs tell a later reading, or an erasure, from an
// earlier one.
pub data Reading { percent: Percent? = none, changes: Size = 0 }
pub Reading is Json

// Readings are saved without their fields' names, so that the browser has room for more stones.
pub Reading is StandIn {
  fn stand_in(self) -> (Percent?, Size) { (@percent, @changes) }

  fn from_stand_in(take parts: (Percent?, Size)) -> Reading? {
    Reading { percent: parts.0, changes: parts.1 }
  }
}

pub fn Reading.changed_to(self, percent: Percent?) -> Reading {
  Reading { percent, changes: @changes + 1 }
}

// There's one for each card, in the order of the cuts.
pub type Readings = [Reading; 3]

pub const unread: Readings = [Reading {}; 3]

pub fn is_all_or_none(readings: Readings) -> Bool {
  claim result == (readings.count(reading => reading.percent is not none) is 0 | 3)

  readings.all(reading => reading.percent is none)
    or readings.all(reading => reading.percent is not none)
}

pub type FaceSize = Int where 1 <= it <= cell_count

// A reading beside the count of its face.
pub data ReadFace { percent: Percent, share: Share, cells: FaceSize }
pub ReadFace is Json

pub ReadFace is StandIn {
  fn stand_in(self) -> (Percent, Share, FaceSize) { (@percent, @share, @cells) }

  fn from_stand_in(take parts: (Percent, Share, FaceSize)) -> ReadFace? {
    ReadFace { percent: parts.0, share: parts.1, cells: parts.2 }
  }
}

// This is in tenths of a point, and is positive if the face was read too green.
pub fn ReadFace.slip(self) -> Int { 10 * @percent - @share }

// The faces are read all together, or not at all.
pub type ReadFaces = [ReadFace; 3]

// What the readings come to.
pub fn combined(faces: ReadFaces) -> Share {
  // Only the faces' sizes are used, so this says nothing of how green they are.
  claim is_mean(
    result,
    faces.sum(face => 10 * face.percent * face.cells),
    faces.sum(face => face.cells),
  )

  nearest(faces.sum(face => 10 * face.percent * face.cells), faces.sum(face => face.cells))
}

pub fn average_slip(faces: ReadFaces) -> Int {
  claim is_mean(
    result,
    faces.sum(face => (10 * face.percent - face.share).abs() * face.cells),
    faces.sum(face => face.cells),
  )

  nearest(faces.sum(face => face.slip().abs() * face.cells), faces.sum(face => face.cells))
}

// The place of the face with the largest slip, and the earliest on a tie.
pub fn worst_read(faces: ReadFaces) -> Int {
  claim 0 <= result < 3
  claim every face in faces { face.slip().abs() <= faces[result].slip().abs() }
  claim every earlier in 0..result { faces[earlier].slip().abs() < faces[result].slip().abs() }

  var worst = 0
  for place, face in faces {
    if face.slip().abs() > faces[worst].slip().abs() { worst = place }
  }

  worst
}
