// An airstrip, its directions, and the reports on its surface.
import json { Json }
import ./figures
import ./tables { Altitude, Meters, Tenths }
import ./weather { Degrees }

pub type Name = Text where not it.is_blank(), "can't be blank"
pub type Slope = Tenths where 0 <= it <= 100  // in percent

pub type Direction is Json = uphill | downhill

pub type Permitted = uphill | downhill | either

internal fn Permitted.directions(self) -> List<Direction> {
  match self {
    :uphill => [:uphill]
    :downhill => [:downhill]
    :either => [:uphill, :downhill]
  }
}

pub data Strip is Json {
  name: Name,
  length_m: Meters,
  elevation_ft: Altitude,
  slope_percent: Slope,
  uphill_heading_deg: Degrees,  // On a level strip, either end can be called uphill.
  landing_direction: Permitted,
  departure_direction: Permitted,
  reports: List<Report> = [],  // in any order
}
  // A greater length is a slip, such as feet for meters, and may stand for a much shorter one.
  where every report in reports { (report.usable_length_m else length_m) <= length_m },
    "reports can't give a usable_length_m that's greater than length_m"

internal fn Strip.heading(self, direction: Direction) -> Degrees {
  claim result == figures.heading(self, direction)

  match direction {
    :uphill => @uphill_heading_deg
    :downhill => (@uphill_heading_deg + 180) % 360
  }
}

// The slope that an aircraft meets, which is negative going downhill.
internal fn Strip.slope(self, direction: Direction) -> Tenths {
  claim result.units == figures.slope(self, direction)

  match direction {
    :uphill => @slope_percent
    :downhill => -@slope_percent
  }
}

pub type Surface = dry | wet | soft | closed

pub data Report {
  observed_at: Moment,
  expires_at: Moment,
  surface: Surface,
  usable_length_m: Meters? = none,
}
  where observed_at < expires_at, "expires_at has to be after observed_at",
    // A closure with a mistyped year would otherwise count as an old report, and be passed over.
    expires_at - observed_at <= 14 * 24h, "expires_at can't be more than 14 days after observed_at"
