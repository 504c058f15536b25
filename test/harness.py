"""What the scripts here share: the built server, with utilities 1 and 2, and calls to it."""
import contextlib, http.client, json, os, subprocess, time, timeit
from decimal import Decimal

TOKEN = "a token for these scripts alone"


def call(method, path, body=None, expect=(200, 201, 204)):
    connection = http.client.HTTPConnection("127.0.0.1", int(os.environ["PORT"]), timeout=60)
    headers = {"authorization": f"Bearer {TOKEN}", "content-type": "application/json"}
    connection.request(method, path, None if body is None else json.dumps(body, default=str), headers)
    reply = connection.getresponse()
    text = reply.read()
    connection.close()
    assert reply.status in expect, (method, path, reply.status, text[:300])
    return json.loads(text, parse_float=Decimal) if text else None


def timed(label, *request, **options):
    began = time.monotonic()
    reply = call(*request, **options)
    print(f"{time.monotonic() - began:6.2f} s  {label}", flush=True)
    return reply


def best_time(*request):
    return min(timeit.repeat(lambda: call(*request), number=1, repeat=3))


def sql(statement):
    subprocess.run(["psql", "-q", os.environ["DATABASE_URL"], "-c", statement], check=True)


def insert_bills(building, source, number, issued_on, cancels="'{}'", total=0):
    """The SQL that enters a pending bill from utility 1 for each row of `source`. The arguments are SQL too."""
    return f"""
        insert into bill (building_id, utility_id, number, issued_on, is_correction, cancels, total, entered_by)
        select {building}, 1, {number}, {issued_on}, false, {cancels}, {total}, 1 from {source}"""


def add_billed_meters(meters, months):
    """Adds a building where each meter has its own bill every month through 2025, approved and paid."""
    building = call("POST", "/buildings", dict(name=f"{meters} meters"))["id"]
    first_day, own = f"date '2026-01-01' - interval '{months} months'", f"building_id = {building}"
    each_month = f"generate_series(1, {months}) n, meter where {own} order by n, meter.id"
    sql(f"""
        insert into meter (building_id, name, unit, charges, first_day, serial, digits, multiplier, start)
        select {building}, n, 'kWh', '{{supply,delivery,tax}}', {first_day}, 's', 5, 1, 0
        from generate_series(1, {meters}) n;

        {insert_bills(building, each_month, "meter.id", f"{first_day} + n * interval '1 month'", total=30)};

        insert into line (bill_id, meter_id, kind, first_day, last_day, is_estimated, amount)
        select id, number::bigint, kind, issued_on - interval '1 month', issued_on - 1, false, 10
        from bill, unnest(array['supply', 'delivery', 'tax']) kind where {own};

        insert into payment (bill_id, amount, paid_on, reference, entered_by)
        select id, 30, issued_on, 'r', 1 from bill where {own};
        analyze bill, line, payment""")
    sql(f"""
        update bill set status = 'approved', decided_by = 1 where {own};
        update line set stands = true from bill where bill.id = bill_id and {own};
        analyze bill, line, payment""")
    return building


@contextlib.contextmanager
def running_server():
    with open("server.log", "w") as log:
        server = subprocess.Popen([os.environ["PROGRAM"]], env=dict(os.environ, ADMIN_TOKEN=TOKEN), stderr=log)
    try:
        for _ in range(600):
            try:
                call("GET", "/buildings")
                break
            except OSError:
                time.sleep(0.1)

        for name in ["Power", "Rival"]:
            call("POST", "/utilities", dict(name=name))
        yield
    except BaseException:
        print(open("server.log").read()[-3000:])
        raise
    finally:
        server.terminate()
        server.wait()
