#!/usr/bin/env python3
"""Compares two years of the largest sales on the built server. BRANCHES sets the area's size."""
import http.client
import json
import os
import re
import subprocess
import time
import uuid
from concurrent.futures import ThreadPoolExecutor
from contextlib import closing, contextmanager
from decimal import Decimal

BRANCHES = int(os.environ.get("BRANCHES", 200))
MONTHS = [f"{year}-{month:02}" for year in (2023, 2024) for month in range(1, 13)]
LARGEST = Decimal("999999999999.99")
PASSWORD = "a-password"


def post(cookie, export, arguments):
    headers = {"Content-Type": "application/json", "Cookie": cookie,
               "Origin": os.environ["URL"], "Idempotency-Key": str(uuid.uuid4())}
    with closing(http.client.HTTPConnection("127.0.0.1", os.environ["PORT"], timeout=60)) as link:
        link.request("POST", f"/_calls/{export}", json.dumps(arguments), headers)
        reply = link.getresponse()
        body = reply.read()
    assert reply.status == 200, (export, reply.status, body)
    return reply, body


def call(cookie, export, **arguments):
    return json.loads(post(cookie, export, arguments)[1], parse_float=Decimal)


def sign_in(name):
    reply, _ = post("", "account/sign_in", {"email": f"{name}@example.com", "password": PASSWORD})
    return reply.getheader("Set-Cookie").split(";")[0]


def once_ready(attempt, not_yet):
    for _ in range(300):
        try:
            return attempt()
        except not_yet:
            time.sleep(0.1)
    return attempt()


@contextmanager
def running(program):
    """Gives the admin's cookie."""
    settings = dict(os.environ, ADMIN_EMAIL="admin@example.com", ADMIN_PASSWORD=PASSWORD, SMTP="log")
    with open("server.log", "w") as log:
        server = subprocess.Popen([program], env=settings, stdout=log, stderr=log)
    try:
        yield once_ready(lambda: sign_in("admin"), ConnectionRefusedError)
    finally:
        server.terminate()
        server.wait()


def sales_of(branch, month):
    """Each branch lacks one month, and sells a penny less each month."""
    return None if month == branch % 24 else LARGEST - Decimal(month) / 100


def fill(admin, accepts_each=True):
    area = {"currency": "GBP", "time_zone": "Europe/London", "first_month": MONTHS[0]}
    call(admin, "area/save", change={"was": None, "now": area})
    call(admin, "people/invite", name="Ann", email="ann@example.com", role="branch_manager")
    code = once_ready(lambda: re.findall(r"reset#([\w.-]+)", open("server.log").read())[0], IndexError)
    call("", "reset/set_password", code=code, password=PASSWORD)
    ann = sign_in("ann")
    managers = [it["id"] for it in call(admin, "people/list") if it["name"] == "Ann"]

    def add(branch):
        details = {"name": f"Branch {branch}", "opened": "2019-04-01", "manager_ids": managers}
        branch_id = call(admin, "branches/add", details=details)
        for i, month in enumerate(MONTHS):
            if sales := sales_of(branch, i):
                key = {"branch_id": branch_id, "month": month}
                entry = {"figures": {"sales": float(sales), "days_open": 25}, "note": ""}
                call(ann, "returns/hand_in", **key, change={"was": None, "now": entry})
                if accepts_each:
                    call(admin, "review/accept", seen={**key, "revision": 1})

    with ThreadPoolExecutor(16) as pool:
        list(pool.map(add, range(BRANCHES)))


def check(admin):
    answer = call(admin, "comparison/compare", base=MONTHS[11], month=MONTHS[23], length=12)
    found = answer["outcome"]["compared"]
    bridge = found["bridge"]
    for side, months in [("earlier", range(12)), ("later", range(12, 24))]:
        owed = [sales_of(branch, month) for branch in range(BRANCHES) for month in months]
        filed = [sales for sales in owed if sales]
        expected = {"sales": sum(filed), "accepted": len(filed), "missing": owed.count(None)}
        assert bridge[side] == expected, bridge[side]

    amounts = [step["amount"] for step in bridge["steps"]]
    assert amounts[0] == BRANCHES * 11 * Decimal("-0.12"), amounts
    assert sum(amounts) == bridge["later"]["sales"] - bridge["earlier"]["sales"], amounts
    assert found["like_for_like"]["branch_count"] == len(found["absentees"]) == BRANCHES


if __name__ == "__main__":
    with running(os.environ["PROGRAM"]) as admin:
        fill(admin)
        check(admin)
