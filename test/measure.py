"""Times calls, and repeats a check under each of Postgres's ways of planning."""
import itertools
import math
import time

from service import psql, servers, use_new_schema


def seconds_for(*statements):
    """Runs them, and returns how long that took. A bound that's made from it suits any machine."""
    began = time.monotonic()
    psql(*statements)
    return time.monotonic() - began


def timer(server, allowed=math.inf):
    """Returns a function like `server.ok`, which prints how long a call took, and fails past `allowed` seconds.

    It also takes the method LIST, which returns the items on every page.
    """

    def timed(token, method, path, body=None):
        began = time.monotonic()
        reply = server.everything(token, path) if method == "LIST" else server.ok(token, method, path, body)
        took = time.monotonic() - began
        line = f"{took:7.3f} s of {allowed:.2f}  {method} {path}"
        print(line, flush=True)
        assert took <= allowed, line
        return reply

    return timed


def under_each_plan(moments, check):
    """Calls `check(server, moment)` on a new schema, for each moment at which to analyze and each kind of plan.

    A busy connection comes to reuse a generic plan, which was made without a statement's values.
    """
    for moment, plans in itertools.product(moments, ["generic", "custom"]):
        print(f"Analyzed after {moment}, with {plans} plans:", flush=True)
        schema = use_new_schema(f"{moment}_{plans}")
        with servers(1, f"{schema}&options=-c%20plan_cache_mode%3Dforce_{plans}_plan") as [server]:
            check(server, moment)
