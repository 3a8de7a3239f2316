"""Starts the built program, and calls it, for the scripts beside this file."""
import concurrent.futures
import decimal
import http.client
import json
import math
import os
import secrets
import subprocess
import threading
import time

PORTS = [int(os.environ["PORT"]), int(os.environ["PORT"]) + 1]
ADMIN = secrets.token_hex(16)

local = threading.local()


def call(token, method, path, body=None, status=200, copy=0):
    connections = local.__dict__.setdefault("connections", {})
    used_at = local.__dict__.setdefault("used_at", {})

    # The server closes a connection that's been idle for long.
    if time.monotonic() - used_at.get(copy, -math.inf) > 30:
        connections[copy] = http.client.HTTPConnection("127.0.0.1", PORTS[copy], timeout=400)
    used_at[copy] = time.monotonic()
    headers = {"authorization": f"Bearer {token}", "content-type": "application/json"}
    connections[copy].request(method, path, None if body is None else json.dumps(body), headers)
    reply = connections[copy].getresponse()
    text = reply.read()
    assert reply.status == status, (method, path, reply.status, text)
    return json.loads(text, parse_float=decimal.Decimal)


def every_row(path, token=ADMIN):
    rows, page = [], call(token, "GET", path)
    while True:
        rows += page["items"]
        if "next" not in page:
            return rows
        page = call(token, "GET", f"{path}{'&' if '?' in path else '?'}after={page['next']}")


def match(token=ADMIN, copy=0):
    """Runs matching, and returns its whole reply."""
    return call(token, "POST", "/matching", copy=copy)


def execute(statements):
    subprocess.run(["psql", "-q", os.environ["DATABASE_URL"], "-c", statements], check=True)


def number(query):
    return int(subprocess.check_output(["psql", "-At", os.environ["DATABASE_URL"], "-c", query]))


def add_applicants(count, cap, major="'art'", county="'kern'"):
    """Adds scored applicants by SQL, since the API would take minutes. Labels may use their `id`."""
    execute(f"""
        with accounts as (insert into account (name, role)
            select 'many', 'student' from generate_series(1, {count}) returning id),
          students as (insert into student
            select id, 'many', {major}, {county}, 3, {cap}, 0 from accounts returning id),
          applications as (insert into application (student_id, statement)
            select id, '' from students returning student_id)
        insert into score select student_id, 1, student_id % 101 from applications
        """)


def timed(label, work, within=math.inf):
    began = time.monotonic()
    result = work()
    seconds = time.monotonic() - began
    print(f"{label}: {seconds:.2f} s", flush=True)
    assert seconds <= within, f"{label} took over {within} s"
    return result


def token_of(account):
    return call(ADMIN, "POST", f"/accounts/{account['id']}/token", status=201)["token"]


def add_account(role):
    return token_of(call(ADMIN, "POST", "/accounts", {"name": role, "role": role}, 201))


def is_healthy(port):
    try:
        connection = http.client.HTTPConnection("127.0.0.1", port, timeout=5)
        connection.request("GET", "/healthz")
        return connection.getresponse().status == 200
    except OSError:
        return False


# The health check fails if any request has held a core for a second.
def while_healthy(scene):
    with concurrent.futures.ThreadPoolExecutor(1) as pool:
        work = pool.submit(scene)
        while not work.done():
            assert is_healthy(PORTS[0]), "the server failed its health check"
            time.sleep(0.2)
        work.result()


def wait_until_up(port):
    for _ in range(600):
        if is_healthy(port):
            return
        time.sleep(0.1)
    raise SystemExit("the server didn't start")


def with_two_copies(scene):
    servers = []
    try:
        for port in PORTS:
            with open(f"server-{port}.log", "w") as log:
                settings = dict(os.environ, PORT=str(port), ADMIN_TOKEN=ADMIN)
                servers.append(subprocess.Popen([os.environ["PROGRAM"]], env=settings, stderr=log))
        for port in PORTS:
            wait_until_up(port)
        scene()
    finally:
        for server in servers:
            server.terminate()
            server.wait()
