"""Keeps observers and clerks at work in a contest of their own, to see what others' calls do to them."""
import contextlib
import itertools
import random
import threading
import time
from concurrent.futures import ThreadPoolExecutor

from contests import Contest
from service import add_person


@contextlib.contextmanager
def repeating(steps):
    """Repeats each step on a thread of its own, and fails afterward if any of them did."""
    is_over = threading.Event()

    def repeat(step):
        while not is_over.is_set():
            step()

    with ThreadPoolExecutor(len(steps)) as pool:
        loops = [pool.submit(repeat, step) for step in steps]
        try:
            yield
        finally:
            is_over.set()
    for loop in loops:
        loop.result()


class Crowd:
    def __init__(self, observers, clerks):
        self.contest = Contest("Ho West", [f"C{number:04}" for number in range(2_000)])
        self.observers = [add_person("observer") for _ in range(observers)]
        self.clerks = [add_person("clerk") for _ in range(clerks)]
        self.numbers = itertools.count()

    @contextlib.contextmanager
    def at_work(self, limit):
        """Fails if any of their calls does, or takes over `limit` seconds."""
        self.waits, self.failures = [], []
        uploads = [lambda each=each: self.upload(each) for each in self.observers]
        with repeating(uploads + [lambda each=each: self.enter(each) for each in self.clerks]):
            yield
        print(f"{max(self.waits):5.2f} s  the longest of the crowd's {len(self.waits)} calls")
        assert not self.failures, f"{len(self.failures)} calls failed, such as {self.failures[0]}"
        assert max(self.waits) <= limit, f"that's over {limit:.1f} s"

    def call(self, client, method, path, body=None):
        began = time.monotonic()
        status, reply = client.call(method, path, body)
        self.waits.append(time.monotonic() - began)
        if status >= 300 and reply.get("code") != "sheet_closed":
            self.failures.append((method, path, status, reply))
        return reply

    def upload(self, observer):
        number = next(self.numbers)
        code = self.contest.codes[number % len(self.contest.codes)]
        self.call(observer, *self.contest.upload(code, str(number).encode()))
        time.sleep(0.05)

    def enter(self, clerk):
        if queue := self.call(clerk, "GET", f"{self.contest.path}/queue").get("items"):
            sheet = random.choice(queue)
            entry = {"station": sheet["station"], "votes": {"Ama": 412, "Kofi": 98}, "rejected": 3}
            self.call(clerk, "POST", f"/sheets/{sheet['id']}/entries", entry)
