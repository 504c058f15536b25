"""What the scripts here share: the built server, with utilities 1 and 2, and calls to it."""
import contextlib, http.client, json, os, subprocess, time, timeit
from decimal import Decimal

TOKEN = "a token for these scripts alone"


def call(method, path, body=None, expect=(200, 201, 204)):
    connection = http.client.HTTPConnection("127.0.0.1", int(os.environ["PORT"]), timeout=60)
    headers = {"authorization": f"Bearer {TOKEN}", "content-type": "application/json"}
    connection.request(method, path, None if body is None else json.dumps(body, default=str), headers)
    reply = connection.getresponse()
    text = reply.read()
    connection.close()
    assert reply.status in expect, (method, path, reply.status, text[:300])
    return json.loads(text, parse_float=Decimal) if text else None


def timed(label, *request, **options):
    began = time.monotonic()
    reply = call(*request, **options)
    print(f"{time.monotonic() - began:6.2f} s  {label}", flush=True)
    return reply


def best_time(*request):
    return min(timeit.repeat(lambda: call(*request), number=1, repeat=3))


def sql(statement):
    subprocess.run(["psql", "-q", os.environ["DATABASE_URL"], "-c", statement], check=True)


@contextlib.contextmanager
def running_server():
    with open("server.log", "w") as log:
        server = subprocess.Popen([os.environ["PROGRAM"]], env=dict(os.environ, ADMIN_TOKEN=TOKEN), stderr=log)
    try:
        for _ in range(600):
            try:
                call("GET", "/buildings")
                break
            except OSError:
                time.sleep(0.1)

        for name in ["Power", "Rival"]:
            call("POST", "/utilities", dict(name=name))
        yield
    except BaseException:
        print(open("server.log").read()[-3000:])
        raise
    finally:
        server.terminate()
        server.wait()
