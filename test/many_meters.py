#!/usr/bin/env python3
"""Checks that no route's time grows faster than the bills, where each meter has bills of its own."""
import timeit
from harness import add_billed_meters, call, insert_bills, running_server, sql

FEW, MANY = 250, 2000


def add_troubled_building(meters):
    """Gives each meter a canceled bill, a mistyped one, a pending copy and a pending debit."""
    building = add_billed_meters(meters, months=6)
    own = f"building_id = {building}"

    def cancel_bills(dated, issued_on):
        sql(insert_bills(building, f"bill where {own} and issued_on in ({dated})", "number", issued_on, "array[id]"))

    cancel_bills("'2025-08-01', '2025-09-01'", "issued_on")
    cancel_bills("'2025-10-01'", "'2026-02-01'")
    cancel_bills("'2025-11-01'", "'2026-02-02'")
    sql(f"""
        insert into payment (bill_id, amount, paid_on, reference, entered_by)
        select id, 1, issued_on, 'debit', 1 from bill where {own} and issued_on = '2026-02-02'""")
    sql(f"""
        with decided as (
          update bill set status = 'approved', decided_by = 1
          where {own} and status = 'pending' and issued_on in ('2025-08-01', '2026-02-01') returning *)
        update line set stands = false, superseded_by = decided.id, reason = 'canceled'
        from decided where bill_id = decided.cancels[1];
        analyze bill, line, payment""")
    return building


def paths(building):
    [approved, pending] = [
        call("GET", f"/bills?building_id={building}&status={status}&limit=1")["items"][0]["id"]
        for status in ["approved", "pending"]
    ]
    return dict(
        report=f"/buildings/{building}/report?through=2025-12-31",
        payables=f"/buildings/{building}/payables",
        balance=f"/bills/{approved}/balance",
        preview=f"/bills/{pending}/preview",
    )


with running_server():
    few, many = paths(add_troubled_building(FEW)), paths(add_troubled_building(MANY))
    assert len(call("GET", many["report"])["unbilled"]) == 3 * MANY

    for route in few:
        # They take turns, so that a busy spell on this machine slows both.
        rounds = [[timeit.timeit(lambda: call("GET", it[route]), number=1) for it in [few, many]] for _ in range(5)]
        small, large = map(min, zip(*rounds))
        print(f"{small:6.2f} s for {FEW} meters, {large:.2f} s for {MANY}  {route}", flush=True)
        assert large / small < 2.5 * MANY / FEW, f"{route} took {large / small:.0f} times as long"
