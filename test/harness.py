"""Starts the built server and talks to it, for the scripts beside this file.

The test runner sets PROGRAM and PORT, and starts each script in an empty folder.
"""
import contextlib
import datetime
import os
import shutil
import socket
import subprocess
import time
from concurrent.futures import ProcessPoolExecutor

PORT = int(os.environ["PORT"])
TOKENS = {user: f"the-test-token-of-{user}" for user in ["admin", "hoa", "minh"]}
RULES = """normal-day 8:00
normal-week 48:00
longest-break 1:30
rest-days sun
night 22:00 06:00
regular 100 130
overtime 150 200
rest-day 200 270
holiday 300 390""".splitlines()
LONGEST_NAMES = [f"{i:064}" for i in range(1_000)]


class Server:
    def __init__(self, settings):
        self.settings = {"TOKENS": ",".join(f"{user}:{token}" for user, token in TOKENS.items()), **settings}

    def start(self, log=None):
        self.process = subprocess.Popen(
            [os.environ["PROGRAM"], "--listen", f"127.0.0.1:{PORT}", "--data", "data"],
            env={**os.environ, **self.settings},
            stdout=subprocess.PIPE,
            stderr=log,
        )
        assert self.process.stdout.readline().startswith(b"listening on")

    def kill(self):
        self.process.kill()
        self.process.wait()


@contextlib.contextmanager
def new_server(**settings):
    """Its books have just the overtime rules and the client acme."""
    server = Server(settings)
    try:
        server.start()
        admin = Connection()
        admin.expect("RULES 2000-01-03", "OK", RULES)
        admin.expect("CLIENT acme America/New_York 00:00 1 USD", "OK")
        yield server
    finally:
        server.kill()
        shutil.rmtree("data")


def side_by_side(*jobs):
    """Runs each job in a process of its own, with its own port and folder."""
    with ProcessPoolExecutor(len(jobs)) as pool:
        runs = [pool.submit(run_apart, job, PORT + i, os.path.abspath(job.__name__)) for i, job in enumerate(jobs)]
        for run in runs:
            run.result()


def run_apart(job, port, folder):
    global PORT
    PORT = port
    os.mkdir(folder)
    os.chdir(folder)
    job()


class Connection:
    def __init__(self, user="admin"):
        self.socket = socket.create_connection(("127.0.0.1", PORT), timeout=60)
        self.stream = self.socket.makefile("rw")
        self.expect(f"LOGIN {TOKENS[user]}", f"OK {user}")

    def ask(self, request, body=None):
        """Returns the lines of the reply."""
        began = time.monotonic()
        self.stream.write("\n".join([request] + (body + ["."] if body else [])) + "\n")
        self.stream.flush()
        reply = [self.stream.readline().rstrip("\n")]
        while reply[-1].startswith("* "):
            reply.append(self.stream.readline().rstrip("\n"))
        if time.monotonic() - began > 0.2:
            print(f"{request}: {time.monotonic() - began:.1f} s, {len(reply)} lines")
        return reply

    def expect(self, request, beginning, body=None):
        reply = self.ask(request, body)
        assert reply[-1].startswith(beginning), f"{request} gave {reply[-1]!r}"
        return reply

    def close(self):
        self.stream.close()
        self.socket.close()

    def add_project(self, name, contract, lead="admin"):
        self.expect(f"PROJECT {name} acme {lead}", "OK")
        self.expect(f"CONTRACT {name} 2026-12", "OK", contract)


def at(minutes, week=0):
    moment = datetime.datetime(2027, 1, 4) + datetime.timedelta(weeks=week, minutes=minutes)
    return moment.strftime("%Y-%m-%dT%H:%M")


def monday(week):
    return at(0, week)[:10]


def one_minute_entries(count, week=0, people=("lan",), line_size=498):
    """The notes make each line that long. By default, 10,000 entries take 4.8 MB."""
    return [
        f"{people[i % len(people)]} {at(i, week)} {at(i + 1, week)} ".ljust(line_size, "x") for i in range(count)
    ]


def long_days(people, week=0):
    """Each person works from 08:00 to 23:00, Monday to Saturday."""
    days = [day * 1440 for day in range(6)]
    return [f"{person} {at(day + 480, week)} {at(day + 1380, week)}" for person in people for day in days]


def largest_week(week):
    """Each of LONGEST_NAMES works every minute, in ten entries on the longest lines."""
    return [
        f"{person} {at(i * 1008, week)} {at((i + 1) * 1008, week)} ".ljust(512, "x")
        for person in LONGEST_NAMES
        for i in range(10)
    ]


def open_week(user, project, week, stage="open"):
    connection = Connection(user)
    connection.expect(f"OPEN {project} {monday(week)}", f"OK {stage}")
    return connection
