// The odometer readings that the car recorded, and the reasons for refusing them.
import json { Json }
import time
import ./limits { longest_trip_hours }
import ./units { Distance }

pub data Reading is Json { at: Moment, odometer: Distance }

// A case's number is the position of the reading that's at fault, counting from 0.
pub type Problem =
  | no_readings
  | time_goes_back(Int)
  | odometer_goes_back(Int)
  | odometer_jumps(Int)
  | too_fast(Int)
  | too_long
  | outside_record(Moment)

Problem is Shown {
  fn text(self) -> Text {
    match self {
      :no_readings => "there are no readings"
      :time_goes_back(index) => "readings[{index}] is earlier than the reading before it"
      :odometer_goes_back(index) => "readings[{index}] is lower than the reading before it"
      :odometer_jumps(index) => "readings[{index}] differs from another at the same moment"
      :too_fast(index) => {
        "the car goes too fast: readings[{index}] is too far beyond an earlier reading"
      }
      :too_long => {
        "the trip is too long: its last reading is over {longest_trip_hours} hours after its first"
      }
      :outside_record(at) => "{time.format(at)} isn't between the first reading and the last"
    }
  }
}

pub spec fn leads_to(a: Reading, b: Reading) -> Bool { a.at < b.at and a.odometer <= b.odometer }

// Whether these agree with each other. A logger may write the same reading twice.
pub spec fn is_possible(readings: [Reading]) -> Bool {
  readings.size > 0 and every i in 1..readings.size {
    readings[i - 1] == readings[i] or leads_to(readings[i - 1], readings[i])
  }
}
