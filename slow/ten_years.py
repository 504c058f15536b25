#!/usr/bin/env python3
"""Reports on 1,000 meters with ten years of their own bills, which take over a minute to load.

After `stet build`, run it from an empty folder:

    PROGRAM=$PROJECT/tmp/main PORT=8081 $PROJECT/kit/bin/with-database $PROJECT/slow/ten_years.py
"""
import pathlib, sys

sys.path.insert(0, str(pathlib.Path(__file__).resolve().parent.parent / "test"))
from harness import add_billed_meters, best_time, running_server, timed

with running_server():
    building = add_billed_meters(1000, months=120)
    report = f"/buildings/{building}/report?through=2025-12-31"
    shown = timed("report on 1,000 meters with 120,000 bills", "GET", report)
    assert shown["balance"] == dict(owed=3_600_000, paid=3_600_000, left_to_pay=0)
    assert shown["open_bills"] == shown["unbilled"] == shown["billed_twice"] == []

    # The payables go through every bill once, so they show how fast this machine is.
    times = [best_time("GET", path) for path in [report, f"/buildings/{building}/payables"]]
    assert times[0] < 4 * times[1], times
