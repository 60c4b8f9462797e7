// The weather for one leg, and what it comes to on the strip.
import json { Json }
import ./figures
import ./tables { Altitude, Celsius, Tenths }

pub type Degrees = Int where 0 <= it <= 360
pub type Knots = Int where 0 <= it <= 200
pub type Hectopascals = Int where 850 <= it <= 1100

const standard_pressure_hpa = 1013
const feet_per_hpa = 30

pub data Weather is Json {
  valid_from: Moment,
  expires_at: Moment,
  temperature_c: Celsius,
  qnh_hpa: Hectopascals,
  wind_from_deg: Degrees,  // from the same north as the strip's heading
  wind_kt: Knots,
  gust_kt: Knots? = none,
  visibility_m: Size,
  cloud_base_ft: Size,  // above the strip
}
  where valid_from < expires_at, "expires_at has to be after valid_from",
    (gust_kt else wind_kt) >= wind_kt, "gust_kt can't be below wind_kt"

internal fn Weather.covers(self, time: Moment) -> Bool { @valid_from <= time < @expires_at }

internal fn Weather.pressure_altitude(self, elevation_ft: Altitude) -> Int {
  elevation_ft + (standard_pressure_hpa - @qnh_hpa) * feet_per_hpa
}

// The wind along and across a heading. A tailwind is a negative headwind.
pub data Wind { headwind_kt: Tenths, crosswind_kt: Tenths }

// The cosine of each whole degree, in billionths. Rounding them makes 0, 1/2 and 1 exact, so that a
// wind straight across the strip has no trace of a tailwind. Millionths would put a few winds on
// the wrong side of a tenth of a knot.
pub const cosines: List<Int> = List.filled_by(360, degrees => {
  (F64(degrees).to_radians().cos() * 1e9).round().to_int() else panic("a cosine is small")
})

// Everything here leans against the flight. A gust counts toward a tailwind or a crosswind but
// earns no headwind, and each part is rounded to the worse tenth of a knot.
internal fn Weather.wind(self, heading: Degrees) -> Wind {
  claim result.headwind_kt.units == figures.headwind(self, heading)
  claim result.crosswind_kt.units == figures.crosswind(self, heading)

  angle = @wind_from_deg - heading
  along = cosines[angle.floor_mod(360)]
  across = cosines[(angle - 90).floor_mod(360)].abs()
  strongest = @gust_kt else @wind_kt
  speed = if along < 0 { strongest } else { @wind_kt }
  Wind {
    headwind_kt: Tenths.units((speed * along).floor_div(100_000_000)),
    crosswind_kt: Tenths.units((strongest * across).ceil_div(100_000_000)),
  }
}

// The headwind if the gust blew steadily, rounded down. With no gust, it's the steady wind's.
internal fn Weather.gust_headwind(self, heading: Degrees) -> Tenths {
  claim result.units == figures.gust_headwind(self, heading)

  Weather { ..self, wind_kt: @gust_kt else @wind_kt }.wind(heading).headwind_kt
}
