#!/usr/bin/env python3
# Screens a very large plan with the built program: tables of half a million cells, 20,000 reports
# and approvals, both directions, and 100,000 payloads to try before the limit is found. Then
# it screens the same plan with the longest manifest, before and after it lands, and with a
# party label on every item.
import datetime
import json
import os
import pathlib
import subprocess

plan = json.loads((pathlib.Path(__file__).parent.parent / "examples/plan.json").read_text())

weights = list(range(0, 100_001, 100))
altitudes = list(range(-2_000, 20_001, 1_000))
temperatures = list(range(-60, 61, 5))
no_correction = [{"at": tenths / 10, "factor": 1} for tenths in range(-1_000, 1_001)]
performance = {
    "max_weight_kg": 100_000,
    "distances": {
        "weights_kg": weights,
        "pressure_altitudes_ft": altitudes,
        "temperatures_c": temperatures,
        "distances_m": [
            [[100 + 7 * weight // 100] * len(temperatures)] * len(altitudes) for weight in weights
        ],
    },
    "slope_factors": no_correction,
    "wind_factors": no_correction,
}
plan["aircraft"].update(max_payload_kg=100_000, landing=performance, departure=performance)
strip = plan["strip"]
strip.update(landing_direction="either", departure_direction="either")
strip["reports"] += [dict(strip["reports"][0], observed_at="2027-01-01T00:00:00Z")] * 20_000
plan["pilot_approvals"][:0] = [dict(plan["pilot_approvals"][0], strip="Elsewhere")] * 20_000


def screen(plan, exit_code, *options, clock="07:00"):
    result = subprocess.run(
        [os.environ["PROGRAM"], *options, "--now", f"2027-01-07T{clock}:00+10:00"],
        input=json.dumps(plan), capture_output=True, text=True, timeout=50,
    )
    assert result.returncode == exit_code, (result.returncode, result.stderr)
    return result.stderr if exit_code == 2 else result.stdout


# The landing allows 560 / 1.3 / 1.43 = 301.24 m, which is 2,874.8 kg, of which 2,250 isn't payload.
limit = json.loads(screen(plan, 0, "--json"))["limit"]
assert limit["payload_kg"] == 624, limit

# The longest manifest: 100,000 items each way, of a kilogram each. Every other one coming in is in
# one huge party, and each one going out takes a seat.
inbound = [{"name": f"in {i}", "kg": 1, "travels": "in"} for i in range(100_000)]
for item in inbound[::2]:
    item["party"] = "huge"
outbound = [{"name": f"out {i}", "kg": 1, "travels": "out", "seats": 1} for i in range(100_000)]
del plan["flight"]["payload_kg"]
plan["flight"]["manifest"] = inbound + outbound
plan["aircraft"]["seats"] = 1_000

answer = json.loads(screen(plan, 1, "--json"))
assert answer["landing"]["limit"]["payload_kg"] == 624, answer["landing"]
suggestion = answer["suggestion"]
assert (suggestion["landing_kg"], suggestion["departure_kg"]) == (624, 1_000)
assert suggestion["carry"] == [item["name"] for item in inbound[1:1_248:2] + outbound[:1_000]]
assert len(suggestion["leave"]) == 200_000 - 1_624

briefing = screen(plan, 1)
assert "\n  - in 0: landing 50000 kg over\n" in briefing
assert "\n  - out 99999: departure 1 seat over\n" in briefing

# Once it has landed, all that came in stays in the load, which is too much for the landing.
plan["flight"]["landed"] = True
assert json.loads(screen(plan, 1, "--json", clock="08:50"))["no_suggestion"] == "must_fly"

plan["flight"]["manifest"] = outbound + inbound[:624]
suggestion = json.loads(screen(plan, 1, "--json", clock="08:50"))["suggestion"]
assert suggestion["carry"] == [item["name"] for item in outbound[:1_000] + inbound[:624]]

# A length is reported each microsecond, from well before the landing's moment until well after it.
landed_at = datetime.datetime.fromisoformat(plan["flight"]["landing"]["at"])
strip["reports"] += [
    dict(
        strip["reports"][0],
        observed_at=(landed_at + datetime.timedelta(microseconds=i)).isoformat(),
        usable_length_m=550 - i % 100,
    )
    for i in range(-20_000, 20_000)
]
runs = json.loads(screen(plan, 1, "--json", clock="08:50"))["runs"]
assert [run["available_m"] for run in runs] == [550, 550, 451, 451]

# Of 200,000 labels, only the first and the last are too alike.
plan["flight"]["manifest"] = [dict(item, party=item["name"]) for item in inbound + outbound]
screen(plan, 1, clock="08:50")
plan["flight"]["manifest"][-1]["party"] = "IN0"
assert '"in 0" and "IN0"' in screen(plan, 2, clock="08:50")
