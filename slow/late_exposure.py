#!/usr/bin/env python3
"""Reports a late exposure on a grain of 10,000 fragments, while a curator works on other grains.

It depends on the machine's speed, so the gate doesn't run it. With PROGRAM, DATABASE_URL and PORT
set as for a script in test/, run it from any folder.
"""
import concurrent.futures
import itertools
import pathlib
import sys
import time

sys.path.insert(0, str(pathlib.Path(__file__).resolve().parent.parent / "test"))
from client import call, running_server


def divide(fragment, pieces_ug):
    path = f"/fragments/{fragment['id']}/division"
    return call("POST", path, {"pieces_ug": pieces_ug, "loss_ug": 0})


def check_late_exposure():
    grain = rest = call("POST", "/grains", {"name": "Sectioned", "mass_ug": 10**6})
    for _ in range(10):
        rest = divide(rest, [rest["mass_ug"] - 999] + [1] * 999)["pieces"][0]

    start = time.monotonic()
    with concurrent.futures.ThreadPoolExecutor(1) as pool:
        path = f"/fragments/{grain['id']}/treatments"
        report = pool.submit(call, "POST", path, {"exposures": ["air"]})
        for n in itertools.takewhile(lambda _: not report.done(), itertools.count()):
            divide(call("POST", "/grains", {"name": f"A{n:04}", "mass_ug": 200}), [100, 100])
    print(f"the report took {time.monotonic() - start:.1f} s")
    report.result()
    assert call("GET", "/inventory")["altered_ug"] == grain["mass_ug"]


with running_server():
    check_late_exposure()
