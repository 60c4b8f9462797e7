// The figures that the rules start from, stated for the proofs. None of this is run. All that it
// shares with the code is the list of cosines, which weather.tests tries at every angle and speed.
import ./plan { Margin, SurfaceFactors }
import ./strip { Direction, Strip, Surface }
import ./weather { Weather, cosines }

// In tenths of a percent.
pub spec fn slope(strip: Strip, direction: Direction) -> Int {
  if direction == :uphill { strip.slope_percent.units } else { -strip.slope_percent.units }
}

pub spec fn heading(strip: Strip, direction: Direction) -> Int {
  uphill = strip.uphill_heading_deg
  if direction == :uphill { uphill } else if uphill < 180 { uphill + 180 } else { uphill - 180 }
}

pub spec fn surface_factor(factors: SurfaceFactors, surface: Surface) -> Margin? {
  if surface == :dry { return factors.dry }
  if surface == :wet { return factors.wet }
  if surface == :soft { return factors.soft }
  none
}

pub spec fn pressure_altitude(strip: Strip, weather: Weather) -> Int {
  strip.elevation_ft + (1013 - weather.qnh_hpa) * 30
}

// The part of a wind that lies along a line at this angle to it, in tenths of a knot, rounded down.
spec fn component(knots: Int, angle: Int) -> Int {
  (knots * cosines[angle.floor_mod(360)]).floor_div(100_000_000)
}

// In tenths of a knot, from whichever of the steady wind and the gust helps less.
pub spec fn headwind(weather: Weather, heading_deg: Int) -> Int {
  opaque

  angle = weather.wind_from_deg - heading_deg
  min(component(weather.wind_kt, angle), component(weather.gust_kt else weather.wind_kt, angle))
}

// In tenths of a knot, as if the gust blew steadily.
pub spec fn gust_headwind(weather: Weather, heading_deg: Int) -> Int {
  opaque

  component(weather.gust_kt else weather.wind_kt, weather.wind_from_deg - heading_deg)
}

// In tenths of a knot, from either side, in the gust and rounded up.
pub spec fn crosswind(weather: Weather, heading_deg: Int) -> Int {
  opaque

  angle = weather.wind_from_deg - heading_deg - 90
  gust = weather.gust_kt else weather.wind_kt
  max(-component(gust, angle), -component(-gust, angle))
}
