#!/usr/bin/env python3
# Screens a very large plan with the built program: tables of half a million cells, 20,000 reports
# and approvals, both directions, and 100,000 payloads to try before the limit is found.
import json
import os
import pathlib
import subprocess

plan = json.loads((pathlib.Path(__file__).parent.parent / "examples/plan.json").read_text())

weights = list(range(0, 100_001, 100))
altitudes = list(range(-2_000, 20_001, 1_000))
temperatures = list(range(-60, 61, 5))
no_correction = [{"at": tenths / 10, "factor": 1} for tenths in range(-1_000, 1_001)]
performance = {
    "max_weight_kg": 100_000,
    "distances": {
        "weights_kg": weights,
        "pressure_altitudes_ft": altitudes,
        "temperatures_c": temperatures,
        "distances_m": [
            [[100 + 7 * weight // 100] * len(temperatures)] * len(altitudes) for weight in weights
        ],
    },
    "slope_factors": no_correction,
    "wind_factors": no_correction,
}
plan["aircraft"].update(max_payload_kg=100_000, landing=performance, departure=performance)
strip = plan["strip"]
strip.update(landing_direction="either", departure_direction="either")
strip["reports"] += [dict(strip["reports"][0], observed_at="2026-01-01T00:00:00Z")] * 20_000
plan["pilot_approvals"][:0] = [dict(plan["pilot_approvals"][0], strip="Elsewhere")] * 20_000

result = subprocess.run(
    [os.environ["PROGRAM"], "--json", "--now", "2027-01-07T07:00:00+10:00"],
    input=json.dumps(plan), capture_output=True, text=True, timeout=50,
)
assert result.returncode == 0, (result.returncode, result.stderr)

# The landing allows 560 / 1.3 / 1.43 = 301.24 m, which is 2,874.8 kg, of which 2,250 isn't payload.
limit = json.loads(result.stdout)["limit"]
assert limit["payload_kg"] == 624, limit
