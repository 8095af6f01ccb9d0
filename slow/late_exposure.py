#!/usr/bin/env python3
"""Reports a late exposure on a grain of 10,000 fragments, while a curator works on other grains.

It depends on the machine's speed, so the gate doesn't run it. With PROGRAM, DATABASE_URL and PORT
set as for a script in test/, run it from any folder.
"""
import concurrent.futures
import itertools
import json
import os
import subprocess
import time
import urllib.request

CURATOR = "a curator's token for this script"
URL = f"http://127.0.0.1:{os.environ['PORT']}"


def call(path, body=None):
    request = urllib.request.Request(
        URL + path,
        data=None if body is None else json.dumps(body).encode(),
        headers={"authorization": f"Bearer {CURATOR}", "content-type": "application/json"},
    )
    with urllib.request.urlopen(request, timeout=60) as reply:
        return json.load(reply)


def wait_until_up():
    for _ in range(600):
        try:
            return urllib.request.urlopen(URL + "/healthz").close()
        except OSError:
            time.sleep(0.1)
    raise AssertionError("the server didn't start")


def divide(fragment, pieces_ug):
    return call(f"/fragments/{fragment['id']}/division", {"pieces_ug": pieces_ug, "loss_ug": 0})


def check_late_exposure():
    grain = rest = call("/grains", {"name": "Sectioned", "mass_ug": 10**6})
    for _ in range(10):
        rest = divide(rest, [rest["mass_ug"] - 999] + [1] * 999)["pieces"][0]

    start = time.monotonic()
    with concurrent.futures.ThreadPoolExecutor(1) as pool:
        report = pool.submit(call, f"/fragments/{grain['id']}/treatments", {"exposures": ["air"]})
        for n in itertools.takewhile(lambda _: not report.done(), itertools.count()):
            divide(call("/grains", {"name": f"A{n:04}", "mass_ug": 200}), [100, 100])
    print(f"the report took {time.monotonic() - start:.1f} s")
    report.result()
    assert call("/inventory")["altered_ug"] == grain["mass_ug"]


environment = {**os.environ, "ADMIN_TOKEN": CURATOR}
server = subprocess.Popen(
    [os.environ["PROGRAM"]], env=environment, stdout=subprocess.DEVNULL, stderr=subprocess.DEVNULL
)
try:
    wait_until_up()
    check_late_exposure()
finally:
    server.terminate()
    server.wait()
