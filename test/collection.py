#!/usr/bin/env python3
"""Takes a whole collection through the built program: 500 grains, 20 labs and 1,000 studies."""
import concurrent.futures
import json
import os
import random
import subprocess
import time
import urllib.error
import urllib.request

GRAINS, LABS, STUDIES = 500, 20, 1000
CURATOR = "a curator's token for this script"
TECHNIQUES = [
    {"name": "imaging", "forbids": ["air", "coating", "resin"], "exposes": []},
    {"name": "tomography", "forbids": ["split"], "exposes": ["radiation"]},
    {"name": "raman", "forbids": ["coating", "radiation"], "exposes": ["air"], "loss_ug": 1},
    {"name": "cutting", "forbids": [], "exposes": [], "loss_ug": 10, "pieces": 2},
    {"name": "probe", "forbids": ["water"], "exposes": ["air", "coating", "resin"], "loss_ug": 20},
    {"name": "digestion", "forbids": ["resin", "coating"], "exposes": ["water"], "pieces": 0},
]


def call(method, path, body=None, token=CURATOR):
    request = urllib.request.Request(
        os.environ["URL"] + path,
        method=method,
        data=None if body is None else json.dumps(body).encode(),
        headers={"authorization": f"Bearer {token}", "content-type": "application/json"},
    )
    try:
        with urllib.request.urlopen(request, timeout=60) as reply:
            return json.load(reply)
    except urllib.error.HTTPError as error:
        raise AssertionError(f"{method} {path}: {error.code} {error.read()}") from None


def timed(method, path, body=None):
    start = time.monotonic()
    reply = call(method, path, body)
    print(f"{method} {path}: {time.monotonic() - start:.2f} s")
    return reply


def list_all(path):
    page = call("GET", path)
    items = page["items"]
    while page.get("next"):
        page = call("GET", f"{path}&after={page['next']}")
        items += page["items"]
    return items


def wait_until_up():
    for _ in range(600):
        try:
            return urllib.request.urlopen(os.environ["URL"] + "/healthz").close()
        except OSError:
            time.sleep(0.1)
    raise AssertionError("the server didn't start")


def set_up(rng):
    """Returns each lab's token, and each study's protocol."""
    tokens, protocols = {}, {}
    for n in range(LABS):
        lab = call("POST", "/accounts", {"name": f"Lab {n}", "role": "lab"})["id"]
        tokens[lab] = call("POST", f"/accounts/{lab}/token")["token"]
    for n in range(GRAINS):
        call("POST", "/grains", {"name": f"A{n:04}", "mass_ug": rng.randint(50, 5000)})

    techniques = [call("POST", "/techniques", each)["id"] for each in TECHNIQUES]
    for n in range(STUDIES):
        proposal = {
            "title": f"Study {n}",
            "technique_id": rng.choice(techniques),
            "min_ug": rng.randint(30, 1500),
        }
        study = call("POST", "/studies", proposal, rng.choice(list(tokens.values())))
        protocols[study["id"]] = call("POST", f"/studies/{study['id']}/approve")["protocol"]
    return tokens, protocols


def serve(loans, tokens, protocols):
    """Takes a chain to its end, with each lab doing the worst that its technique allows."""
    for loan in loans:
        path, token = f"/loans/{loan['id']}", tokens[loan["lab_id"]]
        protocol = protocols[loan["study_id"]]
        call("POST", f"{path}/shipment")
        mass = call("POST", f"{path}/receipt", token=token)["fragment"]["mass_ug"]
        count = protocol["pieces"]
        pieces = [(mass - protocol["loss_ug"] + n) // count for n in range(count)]
        call("POST", f"{path}/return", {"pieces_ug": pieces, "loss_ug": mass - sum(pieces)}, token)


def check_plan(tokens, protocols):
    before = timed("GET", "/inventory")
    plan = timed("POST", "/plans/suggested", {"name": "Everything"})
    print({name: plan[name] for name in ["studies_served", "fragments_used", "untouched_spent_ug"]})
    assert plan["studies_served"] == STUDIES
    timed("POST", f"/plans/{plan['id']}/adopt")
    timed("GET", "/loans")

    loans = {loan["study_id"]: loan for loan in list_all(f"/loans?plan_id={plan['id']}")}
    chains = {}
    for step in plan["steps"]:
        chains.setdefault(step["fragment_id"], []).append(loans[step["study_id"]])
    with concurrent.futures.ThreadPoolExecutor(4) as pool:
        list(pool.map(lambda chain: serve(chain, tokens, protocols), chains.values()))

    after = timed("GET", "/inventory")
    assert len(list_all("/studies?status=completed")) == STUDIES
    assert 0 < before["untouched_ug"] - after["untouched_ug"] <= plan["untouched_spent_ug"]
    assert after["untouched_ug"] + after["altered_ug"] + after["lost_ug"] == before["registered_ug"]


def check_largest_division():
    grain = call("POST", "/grains", {"name": "Boulder", "mass_ug": 10**12})["id"]
    timed("POST", f"/fragments/{grain}/division", {"pieces_ug": [10**9] * 1000, "loss_ug": 0})
    timed("POST", f"/fragments/{grain}/treatments", {"exposures": ["air"], "note": "x" * 2000})
    pieces = list_all("/fragments?grain=Boulder&divided=false")
    assert [piece["exposures"] for piece in pieces] == [["air", "split"]] * 1000


def check_largest_return(lab):
    """Ships the head of the longest chain, and takes it back in the most pieces, in each way."""
    technique = {"name": "leaching", "forbids": ["water"], "exposes": [], "pieces": 0}
    leaching = call("POST", "/techniques", technique)["id"]
    for techniques, study_ran in [([1] * 49 + [leaching], False), ([leaching], True)]:
        grain = call("POST", "/grains", {"name": f"Ran: {study_ran}", "mass_ug": 10**12})["id"]
        proposals = [{"title": "Large", "technique_id": id, "min_ug": 1} for id in techniques]
        studies = [call("POST", "/studies", proposal, lab)["id"] for proposal in proposals]
        for study in studies:
            call("POST", f"/studies/{study}/approve")
        chain = {"fragment_id": grain, "study_ids": studies}
        plan = call("POST", "/plans", {"name": "Large", "chains": [chain]})["id"]
        call("POST", f"/plans/{plan}/adopt")

        path = f"/loans/{call('GET', f'/loans?plan_id={plan}')['items'][0]['id']}"
        call("POST", f"{path}/shipment")
        call("POST", f"{path}/treatments", {"exposures": ["water"]}, lab)
        if study_ran:
            timed("POST", f"{path}/receipt", {"before_treatments": True})
        report = {"pieces_ug": [10**9] * 1000, "loss_ug": 0, "study_ran": study_ran}
        pieces = timed("POST", f"{path}/return", report)["pieces"]
        exposures = ["water", "split", "residue"] if study_ran else ["water", "split"]
        assert [piece["exposures"] for piece in pieces] == [exposures] * 1000


environment = {**os.environ, "ADMIN_TOKEN": CURATOR}
with open("server.log", "w") as log:
    server = subprocess.Popen([os.environ["PROGRAM"]], env=environment, stdout=log, stderr=log)
    try:
        wait_until_up()
        tokens, protocols = set_up(random.Random(1))
        check_plan(tokens, protocols)
        check_largest_division()
        check_largest_return(next(iter(tokens.values())))
    finally:
        server.terminate()
        server.wait()
