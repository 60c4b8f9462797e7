// An airstrip, its directions, and the reports on its surface.
import json { Json }
import ./figures
import ./reasons
import ./tables { Altitude, Meters, Tenths }
import ./weather { Degrees }

pub type Name = Text where not it.is_blank(), "can't be blank"
pub type Slope = Tenths where 0 <= it <= 100  // in percent

pub type Direction is Json = uphill | downhill

pub type Permitted = uphill | downhill | either

internal fn Permitted.directions(self) -> List<Direction> {
  match self {
    :uphill => [:uphill]
    :downhill => [:downhill]
    :either => [:uphill, :downhill]
  }
}

pub data Strip is Json {
  name: Name,
  length_m: Meters,
  elevation_ft: Altitude,
  slope_percent: Slope,
  uphill_heading_deg: Degrees,  // On a level strip, either end can be called uphill.
  landing_direction: Permitted,
  departure_direction: Permitted,
  reports: List<Report> = [],  // in any order
}
  // A greater length is a slip, such as feet for meters, and may stand for a much shorter one.
  where every report in reports { (report.usable_length_m else length_m) <= length_m },
    "reports can't give a usable_length_m that's greater than length_m"

internal fn Strip.heading(self, direction: Direction) -> Degrees {
  claim result == figures.heading(self, direction)

  match direction {
    :uphill => @uphill_heading_deg
    :downhill => (@uphill_heading_deg + 180) % 360
  }
}

// The slope that an aircraft meets, which is negative going downhill.
internal fn Strip.slope(self, direction: Direction) -> Tenths {
  claim result.units == figures.slope(self, direction)

  match direction {
    :uphill => @slope_percent
    :downhill => -@slope_percent
  }
}

pub type Surface = dry | wet | soft | closed

pub data Report {
  observed_at: Moment,
  expires_at: Moment,
  surface: Surface,
  usable_length_m: Meters? = none,
}
  where observed_at < expires_at, "expires_at has to be after observed_at",
    // A closure with a mistyped year would otherwise count as an old report, and be passed over.
    expires_at - observed_at <= 14 * 24h, "expires_at can't be more than 14 days after observed_at"

internal fn Strip.as_reported_by(self, time: Moment) -> Strip {
  Strip { ..self, reports: @reports.filter(report => report.observed_at <= time) }
}

// Why no report can be relied on.
pub type ReportProblem = missing | conflicting | dated_in_future | expired

// Whether a report had been made by `now`, is good both then and at `time`, and has no rival.
pub spec fn is_in_force(report: Report, reports: [Report], now: Moment, time: Moment) -> Bool {
  report.observed_at <= now < report.expires_at
    and time < report.expires_at
    and every other in reports { other == report or other.observed_at < report.observed_at }
}

// Returns the report that gives the surface for a leg at `time`, or fails with a ReportProblem.
//
// Only the newest report counts. If that one can't be used, an older one doesn't stand in for it,
// since the newer one may have been made because the strip got worse.
internal fn Strip.report_in_force(self, now: Moment, time: Moment) -> Report {
  claim if succeeds {
    @reports.has(result) and is_in_force(result, @reports, now, time)
  }

  claim if fails {
    every report in @reports { not is_in_force(report, @reports, now, time) }
  }

  claim if fails problem { problem == reasons.report_problem(@reports, now) }

  newest = @reports.max_by(report => report.observed_at) else fail ReportProblem.missing
  if @reports.any(other => other.observed_at == newest.observed_at and other != newest) {
    fail ReportProblem.conflicting
  }

  if newest.observed_at > now { fail ReportProblem.dated_in_future }
  if newest.expires_at <= max(now, time) { fail ReportProblem.expired }
  newest
}

// Whether a report gives a length, and is good both `now` and at `time`.
spec fn gives_a_length(report: Report, now: Moment, time: Moment) -> Bool {
  report.usable_length_m is not none and now < report.expires_at and time < report.expires_at
}

// The length for a leg at `time`. A shortening outlasts newer reports that give only the surface.
internal fn Strip.available_length(self, now: Moment, time: Moment) -> Meters {
  // It's from the newest report that gives one, and is the shortest if several tie.
  claim if any report in @reports { gives_a_length(report, now, time) } {
    any source in @reports {
      gives_a_length(source, now, time)
        and source.usable_length_m == result
        and every other in @reports {
          if gives_a_length(other, now, time) and other.usable_length_m is some(meters) {
            other.observed_at < source.observed_at
              or (other.observed_at == source.observed_at and result <= meters)
          }
        }
    }
  } else {
    result == @length_m
  }

  lengths = @reports.filter_map(report => {
    if report.expires_at <= max(now, time) { return none }
    some((report.observed_at, try report.usable_length_m))
  })

  (_, usable_m) =
    lengths.max_by(((observed_at, meters)) => (observed_at, -meters)) else return @length_m
  usable_m
}
