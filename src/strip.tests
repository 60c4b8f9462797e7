import ./plan { Plan }
import ./samples { example, example_draft }

test "going downhill reverses the heading and the slope" {
  strip = Strip { ..example().strip, slope_percent: 8.5, uphill_heading_deg: 200 }
  expect (strip.heading(:uphill), strip.heading(:downhill)) == (200, 20)
  expect strip.slope(:uphill) == 8.5 and strip.slope(:downhill) == -8.5
}

test "a report can't lengthen the strip" {
  draft = example_draft().add("strip.reports.0.usable_length_m", 600)
  expect json.decode<Plan>(draft.text()) fails json.Error { path: "strip", .. }
}
