// What a port planner supplies: the quay, the tide and the ships.

import json { Json }
import ./curve { Curve, Point, X, Y }
import ./units { Distance, Height, Minutes, PushLimit, Time, Weight }

pub data Scenario is Json {
  quay: Quay,
  tide: Tide,
  margin: Distance,            // The least water that a ship may have under its keel.
  vessels: Map<Text, Vessel>,  // By name.
}

// A stretch of the quay, with the least depth along it, below the datum that tides are measured
// from.
pub data Section { from: Distance, to: Distance, depth: Height }
  where from < to, "must end after it starts"

pub type Quay = List<Section>
  where it.size >= 1, "needs at least one section",
    every i in 1..it.size { it[i - 1].to == it[i].from },
    "must have each section start where the one before it ends"

pub data Prediction { time: Time, height: Height }

// The tide is taken to follow a line between two predictions, and a long one could miss a low
// water.
pub type Tide = Curve<Prediction>
  where every i in 1..it.size { it[i].time.minute - it[i - 1].time.minute <= 60 },
    "must have predictions at most 60 minutes apart"

// The times of two neighbouring predictions that are too far apart.
pub data Gap { from: Time, to: Time }

pub fn first_gap(tide: [Prediction]) -> Gap? {
  claim (result is none)
    == every i in 1..tide.size { tide[i].time.minute - tide[i - 1].time.minute <= 60 }

  for i in 1..tide.size {
    (from, to) = (tide[i - 1].time, tide[i].time)
    if to.minute - from.minute > 60 { return Gap { from, to } }
  }

  none
}

// A ship lies with its bow toward the quay's higher marks.
pub data Vessel {
  length: Length,
  stern_clearance: Distance,
  bow_clearance: Distance,
  earliest_arrival: Time,
  cargo: Schedule,
  drafts: Curve<DraftRow>,
  usual_position: Distance? = none,  // The mark for its stern that it would rather wait for.
  max_push: PushLimit? = none,  // It applies if it's less than the replan's own limit.
  arrived: Time? = none,  // When a delay says that it tied up. That outranks its earliest arrival.
}

pub type Length = Distance where it > 0

// The cargo that's aboard some minutes after the ship arrives. After the last entry the work is
// done, and the weight stays as it is.
pub data Load { minute: Minutes, tonnes: Weight }
pub type Schedule = Curve<Load> where it[0].minute == 0, "must start at minute 0"

pub data DraftRow { tonnes: Weight, draft: Distance }

// As curves, these are in minutes, millimetres and kilograms.
pub Prediction is Point {
  fn x(self) -> X { @time.minute }
  fn y(self) -> Y { @height.units }
}

pub Load is Point {
  fn x(self) -> X { @minute }
  fn y(self) -> Y { @tonnes.units }
}

pub DraftRow is Point {
  fn x(self) -> X { @tonnes.units }
  fn y(self) -> Y { @draft.units }
}

pub fn Scenario.quay_start(self) -> Distance { @quay[0].from }
pub fn Scenario.quay_end(self) -> Distance { @quay[@quay.size - 1].to }
pub fn Scenario.tide_start(self) -> Time { @tide[0].time }
pub fn Scenario.tide_end(self) -> Time { @tide[@tide.size - 1].time }

// How long the cargo work takes, which is the shortest that the ship can stay.
pub fn Vessel.work_minutes(self) -> Minutes { @cargo[@cargo.size - 1].minute }
