#!/usr/bin/env python3
"""Runs the built server at the largest sizes that it's meant for, and prints how long each takes."""
import datetime
from concurrent.futures import ThreadPoolExecutor
from decimal import Decimal
from harness import best_time, call, insert_bills, running_server, sql, timed

KINDS = ["supply", "delivery", "demand", "service", "tax"]
METERS, MONTHS = 100, 120  # Each month's bill has the most lines allowed.


def month(n):
    return datetime.date(2010 + n // 12, n % 12 + 1, 1)


def bill(number, first, months, is_estimated, **more):
    last_day = month(first + months) - datetime.timedelta(1)
    lines = [
        dict(meter_id=meter, kind=kind, first_day=month(first), last_day=last_day,
             is_estimated=is_estimated, quantity=100 * months, rate=0.1, amount=10 * months)
        for meter in range(1, METERS + 1) for kind in KINDS
    ]
    return dict(building_id=1, utility_id=1, number=number, issued_on=month(first + months),
                total=sum(line["amount"] for line in lines), lines=lines, **more)


def add_meter(name, first_day, **device):
    details = dict(name=name, unit="kWh", charges=KINDS, first_day=first_day, device=dict(serial="s", **device))
    return call("POST", "/buildings/1/meters", details)["id"]


def approve(number, lines, building_id=1, **more):
    total = sum(line["amount"] for line in lines)
    body = dict(building_id=building_id, utility_id=1, number=number, issued_on="2026-01-01", total=total, lines=lines, **more)
    id = call("POST", "/bills", body)["id"]
    call("POST", f"/bills/{id}/approve")
    return id


def ten_years_of_estimates_and_one_rebill():
    for n in range(METERS):
        add_meter(f"meter {n}", month(0), digits=5, start=0)
    ids = [call("POST", "/bills", bill(f"E{n}", n, 1, True))["id"] for n in range(MONTHS)]

    report = f"/buildings/1/report?through={month(MONTHS) - datetime.timedelta(1)}"
    shown = timed("report with every bill pending", "GET", report)
    assert shown["unbilled"] == [] and shown["billed_twice"] == []

    def approve_and_pay(id):
        call("POST", f"/bills/{id}/approve")
        call("POST", f"/bills/{id}/payments", dict(amount=4999.99, paid_on="2020-01-01", reference="r"))

    with ThreadPoolExecutor(4) as pool:
        list(pool.map(approve_and_pay, ids))

    # A backlog of cancellations mustn't be compared with every line.
    usual = best_time("GET", report)
    sql(insert_bills(1, "generate_series(1, 4000) n", "'notice ' || n", "'2026-01-01'", cancels="array[1]"))
    assert len(timed("report with 4,000 pending cancellations", "GET", report)["unbilled"]) == 500
    assert best_time("GET", report) < 8 * usual
    sql("update bill set status = 'rejected', decided_by = 1 where status = 'pending'")

    twice = dict(bill("rival", 0, MONTHS, False), utility_id=2)
    rival = timed("enter the largest bill", "POST", "/bills", twice)["id"]
    debit = dict(amount=10**9, paid_on="2020-01-01", reference="debit")
    timed("pay it while it's pending", "POST", f"/bills/{rival}/payments", debit)
    shown = timed("preview 60,000 clashes", "GET", f"/bills/{rival}/preview")
    assert len(shown["billed_twice"]) == 60_000 and shown["paid"] == 10**9
    assert len(timed("report with every day billed twice", "GET", report)["billed_twice"]) == 500
    timed("refuse it", "POST", f"/bills/{rival}/approve", expect=(409,))
    assert call("POST", f"/bills/{rival}/reject", expect=(409,))["code"] == "has_payments"
    call("POST", f"/bills/{rival}/payments", dict(debit, amount=-10**9, reference="taken back"))
    timed("reject it", "POST", f"/bills/{rival}/reject")

    rebill = call("POST", "/bills", bill("R", 0, MONTHS, False, cancels=ids[:10]))["id"]
    timed("check it", "GET", f"/bills/{rebill}/checks")
    assert len(timed("supersede 60,000 lines", "POST", f"/bills/{rebill}/approve")["superseded"]) == 60_000
    assert timed("its balance", "GET", f"/bills/{rebill}/balance")["left_to_pay"] == Decimal("1.20")
    assert [it["bill_id"] for it in timed("report", "GET", report)["open_bills"]] == [rebill]
    timed("a meter's history", "GET", "/meters/1/history")

    approve("N", [], cancels=ids + [rebill])
    again = approve("R2", bill("R2", 0, MONTHS, False)["lines"])
    shown = timed("a balance, with 60,000 lines canceled and billed again", "GET", f"/bills/{again}/balance")
    assert shown["left_to_pay"] == Decimal("1.20")
    assert timed("report", "GET", report)["open_bills"] == [shown]

    assert timed("its payables", "GET", "/buildings/1/payables")["utilities"][0]["net"] == Decimal("1.20")
    check = dict(utility_id=1, amount=1.20, paid_on="2026-01-02", reference="s")
    assert timed("settle up there", "POST", "/buildings/1/settlements", check)["parts"][0]["bill_id"] == again


def a_reading_every_day_on_the_largest_dial():
    meter = add_meter("daily", "1990-01-01", digits=9, multiplier=100_000, start=0)
    days, daily = 13_000, 400_000_000
    sql(f"""
        insert into reading (meter_id, day, value, entered_by)
        select {meter}, date '1990-01-01' + n, n::bigint * {daily} % 1000000000, 1
        from generate_series(1, {days}) n""")

    timed("correct one of 13,000 readings", "PUT", f"/meters/{meter}/readings/1990-01-02", dict(value=daily + 1))
    listed = timed("list them", "GET", f"/meters/{meter}/readings")["items"]
    assert sum(it["used"] for it in listed) == days * daily * 100_000

    lines = [
        dict(meter_id=meter, kind="supply", first_day=month(n - 240), last_day=month(n - 239) - datetime.timedelta(1),
             quantity=10**9, rate=10**6 - n, amount=10**9 * (-1) ** n)
        for n in range(500)
    ]
    extreme = dict(building_id=1, utility_id=1, number="X", issued_on="2020-01-01", total=0, lines=lines)
    id = call("POST", "/bills", extreme)["id"]
    assert timed("check 500 rate changes", "GET", f"/bills/{id}/checks")["needs_a_look"]
    timed("report to the last day", "GET", "/buildings/1/report?through=2099-12-31")


def a_line_every_day_canceled_and_billed_again():
    meter = add_meter("billed daily", "1990-01-01", digits=5, start=0)
    days = [datetime.date(1990, 1, 1) + datetime.timedelta(n) for n in range(13_000)]
    lines = [dict(meter_id=meter, kind="supply", first_day=day, last_day=day, is_estimated=True, amount=10) for day in days]
    papers = [lines[n:n + 500] for n in range(0, len(lines), 500)]

    ids = [approve(f"D{n}", lines) for n, lines in enumerate(papers)]
    for id in ids:
        call("POST", f"/bills/{id}/payments", dict(amount=4999, paid_on="2026-01-01", reference="r"))
    approve("ND", [], cancels=ids)
    rebills = [approve(f"RD{n}", lines) for n, lines in enumerate(papers)]

    shown = timed("a balance, with 13,000 more on one meter", "GET", f"/bills/{rebills[-1]}/balance")
    assert shown["left_to_pay"] == 1 and shown["carried_in"] == [dict(bill_id=ids[-1], amount=4999)]
    assert timed("report", "GET", "/buildings/1/report")["open_bills"][-1] == shown

    late = dict(building_id=1, utility_id=1, number="L", issued_on="2025-01-01", total=5000, lines=papers[0])
    id = call("POST", "/bills", late)["id"]
    assert len(timed("look for a late bill's replacements", "GET", f"/bills/{id}/preview")["billed_twice"]) == 500
    call("POST", f"/bills/{id}/reject")


def one_family_of_12_000_bills():
    building = call("POST", "/buildings", dict(name="Depot"))["id"]
    details = dict(name="m", unit="kWh", first_day=month(0), device=dict(serial="s", digits=5, start=0))
    meter = call("POST", f"/buildings/{building}/meters", details)["id"]
    line = dict(meter_id=meter, kind="supply", first_day=month(0), last_day=month(0), amount=1)
    first = approve("F", [line], building_id=building)

    # Half of the notices hold a credit of 2.00, and the others have 3.00 left to pay.
    sql(insert_bills(building, "generate_series(1, 12000) n", "n", "'2026-01-02'", cancels=f"array[{first}]"))
    sql(f"""update bill set status = 'approved', decided_by = 1 where id > {first};
            update line set stands = false, superseded_by = {first + 1}, reason = 'canceled' where bill_id = {first};
            insert into payment (bill_id, amount, paid_on, reference, entered_by)
            select id, 2 - id % 2 * 5, '2026-01-02', 'r', 1 from bill where id > {first}""")

    shown = timed("report on a family of 12,000 bills", "GET", f"/buildings/{building}/report")["open_bills"]
    assert [it["left_to_pay"] for it in shown] == [3] * 2000
    assert timed("a balance there", "GET", f"/bills/{shown[0]['bill_id']}/balance") == shown[0]


def one_settlement_of_12_000_bills():
    building = call("POST", "/buildings", dict(name="Yard"))["id"]
    own = f"building_id = {building}"

    # Half of the bills hold a credit of 2.00, and the others have 3.00 left to pay.
    sql(insert_bills(building, "generate_series(1, 12000) n", "n", "'2026-01-02'"))
    sql(f"""insert into payment (bill_id, amount, paid_on, reference, entered_by)
            select id, 2 - id % 2 * 5, '2026-01-02', 'r', 1 from bill where {own}""")
    shown = timed("report with 12,000 pending bills paid", "GET", f"/buildings/{building}/report")
    assert shown["balance"] == dict(owed=0, paid=-6000, left_to_pay=6000) and shown["open_bills"] == []
    sql(f"update bill set status = 'approved', decided_by = 1 where {own}")

    payables, settlements = f"/buildings/{building}/payables", f"/buildings/{building}/settlements"
    [before] = timed("payables with 12,000 open bills", "GET", payables)["utilities"]
    assert (before["to_pay"], before["credit"], len(before["open_bills"])) == (18_000, 12_000, 12_000)

    check = dict(utility_id=1, amount=6000, paid_on="2026-01-03", reference="s")
    settled = timed("settle them all", "POST", settlements, check)
    assert settled["parts"] == [dict(bill_id=it["bill_id"], amount=it["left_to_pay"]) for it in before["open_bills"]]
    assert call("GET", payables)["utilities"] == []
    timed("reverse that", "POST", f"/settlements/{settled['id']}/reverse", dict(reversed_on="2026-01-04"))
    assert call("GET", payables)["utilities"] == [before]

    last = [it["bill_id"] for it in before["open_bills"][-500:]]
    assert len(timed("settle 500 listed bills", "POST", settlements, dict(check, amount=250, bills=last))["parts"]) == 500
    assert [len(it["parts"]) for it in timed("list both", "GET", settlements)["items"]] == [12_000, 500]
    timed("a single payment", "POST", f"/bills/{last[0]}/payments", dict(amount=1, paid_on="2026-01-05", reference="p"))


def five_hundred_bills_entered_again_and_again():
    building = call("POST", "/buildings", dict(name="Annex"))["id"]
    first = call("POST", "/bills", bill("before", 0, 1, False))["id"] + 1
    last = first + 11_999

    # Each has 24 entries, of which only the last isn't rejected.
    sql(insert_bills(building, "generate_series(0, 11999) n", "n % 500", "'2026-01-01'"))
    sql(f"update bill set status = 'rejected', decided_by = 1 where id between {first} and {last - 500}")

    notice = dict(building_id=building, utility_id=1, number="N", issued_on="2026-01-02", total=0, lines=[])
    stale, current = list(range(first, first + 500)), list(range(last - 499, last + 1))
    refused = timed("cancel 500 old entries", "POST", "/bills", dict(notice, cancels=stale), expect=(400,))
    assert refused["code"] == "cannot_cancel" and refused["error"].endswith(f"bill {current[0]}")
    id = timed("cancel the current ones", "POST", "/bills", dict(notice, cancels=current))["id"]

    sql(insert_bills(building, "generate_series(1, 1000) n", "'N' || n", "'2026-01-02'", cancels=f"array{current}"))
    call("POST", f"/bills/{current[-1]}/reject")
    again = dict(notice, number="499", issued_on="2026-01-01", cancels=current[:1])
    refused = timed("enter a bill that 1,000 others cancel", "POST", "/bills", again, expect=(409,))
    assert refused["code"] == "was_canceled" and f"bill {id} " in refused["error"]
    timed("confirm it", "POST", "/bills?confirm_canceled=true", again)


def debits_and_a_slip_on_60_000_lines():
    building = call("POST", "/buildings", dict(name="Campus"))["id"]
    details = dict(unit="kWh", charges=KINDS, first_day=month(0), device=dict(serial="s", digits=5, start=0))
    meters = [call("POST", f"/buildings/{building}/meters", dict(details, name=f"m{n}"))["id"] for n in range(METERS)]

    def enter(paper, flags="", expect=(201,)):
        lines = [dict(line, meter_id=meters[line["meter_id"] - 1]) for line in paper["lines"]]
        return call("POST", f"/bills{flags}", dict(paper, building_id=building, lines=lines), expect=expect)

    def debit(id):
        call("POST", f"/bills/{id}/payments", dict(amount=1, paid_on="2020-01-01", reference="debit"))
        return id

    ids = [debit(enter(bill(f"E{n}", n, 1, True))["id"]) for n in range(MONTHS)]
    slip = enter(bill("M", 0, MONTHS, False))["id"]
    call("POST", f"/bills/{slip}/approve")
    payables, settlements = f"/buildings/{building}/payables", f"/buildings/{building}/settlements"
    [shown] = timed("payables with 60,000 pending lines paid", "GET", payables)["utilities"][0]["open_bills"]
    assert shown["held_by"] == ids
    check = dict(utility_id=1, amount=1, paid_on="2026-01-02", reference="s")
    assert timed("refuse to settle there", "POST", settlements, check, expect=(409,))["code"] == "held"
    for id in ids:
        call("POST", f"/bills/{id}/approve")

    # The copy is for the next month, so every estimate comes back.
    again = enter(dict(bill("M", MONTHS, 1, False), issued_on=month(MONTHS), cancels=[slip]))["id"]
    report = f"/buildings/{building}/report?through={month(MONTHS)}"
    shown = timed("report that foresees 60,000 lines restored", "GET", report)
    assert shown["unbilled"] == shown["billed_twice"] == []
    foreseen = timed("preview that", "GET", f"/bills/{again}/preview")["restored"]
    assert len(foreseen) == 60_000 and foreseen == sorted(foreseen)
    assert timed("restore them", "POST", f"/bills/{again}/approve")["restored"] == foreseen

    holder = debit(enter(bill("R", 0, MONTHS, False))["id"])
    shown = timed("payables with 60,000 open lines held", "GET", payables)["utilities"][0]["open_bills"]
    assert [it["held_by"] for it in shown] == [[holder]] * MONTHS + [[]]

    note = bill("N", 0, MONTHS, False, cancels=ids)
    note.update(total=-note["total"], lines=[dict(line, amount=-line["amount"]) for line in note["lines"]])
    assert enter(note, expect=(409,))["code"] == "credited_twice"
    enter(note, "?confirm_credit=true")


with running_server():
    call("POST", "/buildings", dict(name="HQ"))
    ten_years_of_estimates_and_one_rebill()
    a_reading_every_day_on_the_largest_dial()
    a_line_every_day_canceled_and_billed_again()
    one_family_of_12_000_bills()
    one_settlement_of_12_000_bills()
    five_hundred_bills_entered_again_and_again()
    debits_and_a_slip_on_60_000_lines()
