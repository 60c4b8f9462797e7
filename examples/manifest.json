{
  "aircraft": {
    "model": "Example Turboprop",
    "empty_weight_kg": 1900,
    "max_payload_kg": 1200,
    "seats": 5,
    "landing": {
      "max_weight_kg": 3200,
      "distances": {
        "weights_kg": [2000, 2600, 3200],
        "pressure_altitudes_ft": [4000, 6000, 8000],
        "temperatures_c": [10, 20, 30],
        "distances_m": [
          [[250, 258, 266], [266, 275, 284], [284, 294, 304]],
          [[300, 310, 320], [320, 331, 342], [342, 354, 366]],
          [[356, 368, 380], [380, 393, 406], [406, 420, 434]]
        ]
      },
      "slope_factors": [
        { "at": -2, "factor": 1.2 },
        { "at": 0, "factor": 1 },
        { "at": 12, "factor": 0.7 }
      ],
      "wind_factors": [
        { "at": -10, "factor": 1.4 },
        { "at": 0, "factor": 1 },
        { "at": 20, "factor": 0.85 }
      ]
    },
    "departure": {
      "max_weight_kg": 3300,
      "distances": {
        "weights_kg": [2000, 2600, 3300],
        "pressure_altitudes_ft": [4000, 6000, 8000],
        "temperatures_c": [10, 20, 30],
        "distances_m": [
          [[220, 236, 254], [252, 272, 294], [290, 314, 340]],
          [[340, 366, 396], [392, 424, 460], [454, 492, 536]],
          [[540, 584, 634], [626, 680, 740], [730, 796, null]]
        ]
      },
      "slope_factors": [
        { "at": -12, "factor": 0.7 },
        { "at": 0, "factor": 1 },
        { "at": 2, "factor": 1.2 }
      ],
      "wind_factors": [
        { "at": -10, "factor": 1.5 },
        { "at": 0, "factor": 1 },
        { "at": 20, "factor": 0.8 }
      ]
    }
  },
  "operator": {
    "landing": {
      "distance_factor": 1.43,
      "surface_factors": { "dry": 1, "wet": 1.3 },
      "max_tailwind_kt": 5,
      "max_crosswind_kt": 12,
      "min_visibility_m": 5000,
      "min_cloud_base_ft": 1000
    },
    "departure": {
      "distance_factor": 1.25,
      "surface_factors": { "dry": 1, "wet": 1.1 },
      "max_tailwind_kt": 5,
      "max_crosswind_kt": 15,
      "min_visibility_m": 5000,
      "min_cloud_base_ft": 500
    }
  },
  "strip": {
    "name": "Example Ridge",
    "length_m": 560,
    "elevation_ft": 5200,
    "slope_percent": 8,
    "uphill_heading_deg": 140,
    "landing_direction": "uphill",
    "departure_direction": "downhill",
    "reports": [
      {
        "observed_at": "2027-01-07T06:00:00+10:00",
        "expires_at": "2027-01-07T12:00:00+10:00",
        "surface": "wet"
      }
    ]
  },
  "pilot_approvals": [
    {
      "strip": "Example Ridge",
      "aircraft": "Example Turboprop",
      "valid_from": "2026-07-01T00:00:00+10:00",
      "expires_at": "2027-07-01T00:00:00+10:00"
    }
  ],
  "flight": {
    "crew_kg": 90,
    "manifest": [
      { "name": "Nurse", "kg": 70, "travels": "in", "seats": 1, "party": "clinic" },
      { "name": "Rice", "kg": 300, "travels": "in" },
      { "name": "Teacher", "kg": 80, "travels": "through", "seats": 1 },
      { "name": "Roofing", "kg": 200, "travels": "in" },
      { "name": "Coffee", "kg": 400, "travels": "out" },
      { "name": "Vaccines", "kg": 30, "travels": "in", "party": "clinic" },
      { "name": "Peanuts", "kg": 150, "travels": "out" },
      { "name": "Mail", "kg": 20, "travels": "through" },
      { "name": "Patient", "kg": 65, "travels": "out", "seats": 3, "must_fly": true }
    ],
    "landing": {
      "at": "2027-01-07T08:30:00+10:00",
      "fuel_kg": 260,
      "weather": {
        "valid_from": "2027-01-07T07:00:00+10:00",
        "expires_at": "2027-01-07T09:00:00+10:00",
        "temperature_c": 18,
        "qnh_hpa": 1013,
        "wind_from_deg": 320,
        "wind_kt": 2,
        "visibility_m": 9999,
        "cloud_base_ft": 2500
      }
    },
    "departure": {
      "at": "2027-01-07T09:15:00+10:00",
      "fuel_kg": 250,
      "weather": {
        "valid_from": "2027-01-07T09:00:00+10:00",
        "expires_at": "2027-01-07T11:00:00+10:00",
        "temperature_c": 21,
        "qnh_hpa": 1012,
        "wind_from_deg": 260,
        "wind_kt": 4,
        "gust_kt": 8,
        "visibility_m": 9999,
        "cloud_base_ft": 2000
      }
    }
  }
}
