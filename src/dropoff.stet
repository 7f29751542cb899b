// Where the passenger got out, which may be before the record ends, and between two readings.
part proofs/dropoff

import ./fraction
import ./place { Place }
import ./record { Problem, Reading, is_possible, leads_to }
import ./segment { Segment }
import ./trace { Trace, corners_of, extended }

// The recorded drive as far as this moment.
pub fn cut(take recorded: Trace, at: Moment) -> Trace {
  proved require recorded.beyond == fraction.zero

  claim succeeds == (recorded.start().at <= at <= recorded.end().at)
  claim if succeeds { is_cut(result, recorded.corners, at) }
  claim if succeeds { result.start() == recorded.start() and result.end().at == at }
  claim if at == recorded.end().at { succeeds and result == recorded }

  if not (recorded.start().at <= at <= recorded.end().at) { fail Problem.outside_record(at) }
  if at == recorded.end().at { return recorded }

  passed = recorded.corners.partition_point(corner => corner.at < at)
  if passed == 0 { return Trace.from_corners([recorded.start()], fraction.zero) }

  segment = recorded.segment_to(passed)
  end = segment.place_at(at)

  // In lowest terms, the fraction doesn't depend on how much further the segment goes.
  beyond = end.beyond.in_lowest_terms()
  proof segment.passes_in_any_terms(end, beyond)
  proof segment.passes_within(Place { ..end, beyond })
  Trace.from_corners(recorded.corners[..passed] + [end.reading()], beyond)
}

// The last reading before this moment, if the odometer then can only be estimated. It takes all the
// readings, and not a trace, since one that isn't a corner still records where the car was.
pub fn estimated_from(readings: [Reading], at: Moment) -> Reading? {
  proved require is_possible(readings)

  claim is_estimated_from(result, readings, at)

  passed = readings.partition_point(reading => reading.at < at)
  before = try readings.get(passed - 1)
  after = try readings.get(passed)
  if at < after.at and before.odometer != after.odometer { before } else { none }
}

// Whether `short` has the corners before this moment, and then ends exactly where the car was.
pub spec fn is_cut(short: Trace, corners: [Reading], at: Moment) -> Bool {
  last = short.corners.size - 1
  last < corners.size
    and short.corners[..last] == corners[..last]
    and short.end().at == at
    and if last == 0 {
      short.end() == corners[0] and short.beyond == fraction.zero
    } else {
      leads_to(corners[last - 1], corners[last])
        and short.beyond.is_in_lowest_terms()
        and Segment { from: corners[last - 1], to: Place(corners[last]) }.passes(short.exact_end())
    }
}

// Whether `found` is the reading from which the car moved on, unrecorded, through this moment, or
// none if there isn't one.
pub spec fn is_estimated_from(found: Reading?, readings: [Reading], at: Moment) -> Bool {
  if found is some(last) {
    any i in 1..readings.size {
      readings[i - 1] == last and moves_through(last, at, readings[i])
    }
  } else {
    every i in 1..readings.size { not moves_through(readings[i - 1], at, readings[i]) }
  }
}

spec fn moves_through(from: Reading, at: Moment, to: Reading) -> Bool {
  from.at < at < to.at and from.odometer != to.odometer
}
