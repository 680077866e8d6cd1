// What's kept between visits.
import json { Json }
import ./lane
import ./tries { Stars }

// The lane's feuds come first, and the fresh batches are numbered on from there.
pub type FeudNumber = Int where it >= 1

pub data Progress { current: FeudNumber = 1, best: Map<Int, Stars> = Map() }
pub Progress is Json

pub fn Progress.stars(self, number: Int) -> Stars { @best.get(number) else 0 }

pub fn Progress.record(edit self, number: Int, stars: Stars) {
  // Playing a feud again never loses a star, there or anywhere else.
  claim @stars(number) == max(stars, (old self).stars(number))
  claim every other: Int { other == number or @stars(other) == (old self).stars(other) }

  if stars > @stars(number) { @best[number] = stars }
}

pub fn Progress.add_stars_of(edit self, other: Progress) {
  claim every number: Int {
    @stars(number) == max(other.stars(number), (old self).stars(number))
  }

  for number, stars in other.best { @record(number, stars) }
}

pub fn Progress.has_stars_of(self, other: Progress) -> Bool {
  claim result == every number: Int { @stars(number) >= other.stars(number) }

  other.best.all((number, stars) => @stars(number) >= stars)
}

pub fn Progress.lane_stars(self) -> Int {
  var total = 0
  for number in 1..=lane.feud_count { total += @stars(number) }
  total
}

// The first feud on the lane that's still going, looking onward from this one and then from the
// start.
pub fn Progress.next_on_lane(self, after: Int) -> FeudNumber? {
  for step in 0..lane.feud_count {
    number = (after + step).floor_mod(lane.feud_count) + 1
    if @stars(number) == 0 { return number }
  }

  none
}

pub fn Progress.next_batch(self) -> FeudNumber {
  var number = lane.feud_count + 1
  while @stars(number) > 0 { number += 1 }
  number
}

test "the next feud skips those that are settled, and goes back for any that were missed" {
  var progress = Progress {}
  for number in [1, 3, 4, 12] { progress.record(number, 2) }
  expect [2, 11].map(number => progress.next_on_lane(number)) == [some(5), some(2)]
  for number in 1..=12 { progress.record(number, 1) }
  expect progress.next_on_lane(7) is none and progress.lane_stars() == 16
}

test "the next batch is the first that isn't settled" {
  var progress = Progress {}
  expect progress.next_batch() == 13
  for number in [13, 14] { progress.record(number, 3) }
  expect progress.next_batch() == 15 and progress.lane_stars() == 0
}
