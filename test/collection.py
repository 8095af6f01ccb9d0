#!/usr/bin/env python3
"""Takes a whole collection through the built program: 500 grains, 20 labs and 1,000 studies.

Those are served from whole grains, and then 150 more from chips. slow/chips.py goes further.
"""
import concurrent.futures
import contextlib
import json
import os
import random
import subprocess
import time
import urllib.error
import urllib.request

GRAINS, LABS, STUDIES = 500, 20, 1000
CURATOR = "a curator's token for this script"
TECHNIQUES = [
    {"name": "imaging", "forbids": ["air", "coating", "resin"], "exposes": [], "pieces": 1},
    {"name": "tomography", "forbids": ["split"], "exposes": ["radiation"], "pieces": 1},
    {"name": "raman", "forbids": ["coating", "radiation"], "exposes": ["air"], "loss_ug": 1, "pieces": 1},
    {"name": "splitting", "forbids": [], "exposes": [], "loss_ug": 10, "pieces": 2},
    {"name": "probe", "forbids": ["water"], "exposes": ["air", "coating", "resin"], "loss_ug": 20, "pieces": 1},
    {"name": "digestion", "forbids": ["resin", "coating"], "exposes": ["water"], "pieces": 0},
]


def call(method, path, body=None, token=CURATOR):
    request = urllib.request.Request(
        os.environ["URL"] + path,
        method=method,
        data=None if body is None else json.dumps(body).encode(),
        headers={"authorization": f"Bearer {token}", "content-type": "application/json"},
    )
    try:
        with urllib.request.urlopen(request, timeout=60) as reply:
            return json.load(reply)
    except urllib.error.HTTPError as error:
        raise AssertionError(f"{method} {path}: {error.code} {error.read()}") from None


def timed(method, path, body=None):
    start = time.monotonic()
    reply = call(method, path, body)
    print(f"{method} {path}: {time.monotonic() - start:.2f} s")
    return reply


def list_all(path):
    page = call("GET", path)
    items = page["items"]
    while page.get("next"):
        page = call("GET", f"{path}&after={page['next']}")
        items += page["items"]
    return items


def wait_until_up():
    for _ in range(600):
        try:
            return urllib.request.urlopen(os.environ["URL"] + "/healthz").close()
        except OSError:
            time.sleep(0.1)
    raise AssertionError("the server didn't start")


def set_up(rng):
    """Returns each lab's token, and the techniques' ids."""
    tokens = {}
    for n in range(LABS):
        lab = call("POST", "/accounts", {"name": f"Lab {n}", "role": "lab"})["id"]
        tokens[lab] = call("POST", f"/accounts/{lab}/token")["token"]
    for n in range(GRAINS):
        call("POST", "/grains", {"name": f"A{n:04}", "mass_ug": rng.randint(50, 5000)})

    return tokens, [call("POST", "/techniques", each)["id"] for each in TECHNIQUES]


def add_studies(rng, tokens, techniques, count):
    """Returns each study's protocol."""
    protocols = {}
    for n in range(count):
        proposal = {
            "title": f"Study {n}",
            "technique_id": rng.choice(techniques),
            "min_ug": rng.randint(30, 1500),
        }
        study = call("POST", "/studies", proposal, rng.choice(list(tokens.values())))
        protocols[study["id"]] = call("POST", f"/studies/{study['id']}/approve")["protocol"]
    return protocols


def serve(loans, tokens, protocols):
    """Takes a chain to its end, with each lab doing the worst that its technique allows."""
    for loan in loans:
        path, token = f"/loans/{loan['id']}", tokens[loan["lab_id"]]
        protocol = protocols[loan["study_id"]]
        call("POST", f"{path}/shipment")
        mass = call("POST", f"{path}/receipt", token=token)["fragment"]["mass_ug"]
        count = protocol["pieces"]
        pieces = [(mass - protocol["loss_ug"] + n) // count for n in range(count)]
        call("POST", f"{path}/return", {"pieces_ug": pieces, "loss_ug": mass - sum(pieces)}, token)


def cut_at_worst(plan, fragment_id):
    """Makes each chip as heavy as the plan allows, and loses all that it allows."""
    firsts = [step for step in plan["steps"] if (step["fragment_id"], step["position"]) == (fragment_id, 0)]
    chips = [step["chip_ug"] * (100 + plan["chip_margin_percent"]) // 100 for step in firsts]
    loss = plan["chip_loss_ug"] * len(chips)
    rest = call("GET", f"/fragments/{fragment_id}")["mass_ug"] - sum(chips) - loss
    report = {"chips_ug": chips, "rest_ug": [rest] if rest else [], "loss_ug": loss}
    call("POST", f"/fragments/{fragment_id}/cut", report)


def check_plan(tokens, protocols, **wishes):
    before = timed("GET", "/inventory")
    plan = timed("POST", "/plans/suggested", {"name": "Everything", **wishes})
    print({name: plan[name] for name in ["studies_served", "fragments_used", "untouched_spent_ug"]})
    assert plan["studies_served"] == len(protocols)
    uncut = timed("POST", f"/plans/{plan['id']}/adopt")["uncut_fragment_ids"]
    assert bool(uncut) == ("chips" in wishes)
    for fragment_id in uncut:
        cut_at_worst(plan, fragment_id)
    timed("GET", "/loans")

    loans = {loan["study_id"]: loan for loan in list_all(f"/loans?plan_id={plan['id']}")}
    chains = {}
    for step in plan["steps"]:
        chains.setdefault((step["fragment_id"], step.get("chip")), []).append(loans[step["study_id"]])
    with concurrent.futures.ThreadPoolExecutor(4) as pool:
        list(pool.map(lambda chain: serve(chain, tokens, protocols), chains.values()))

    after = timed("GET", "/inventory")
    completed = [study["id"] for study in list_all("/studies?status=completed")]
    assert [id for id in completed if id >= min(protocols)] == list(protocols)
    assert 0 < before["untouched_ug"] - after["untouched_ug"] <= plan["untouched_spent_ug"]
    assert after["untouched_ug"] + after["altered_ug"] + after["lost_ug"] == before["registered_ug"]


def check_largest_division():
    grain = call("POST", "/grains", {"name": "Boulder", "mass_ug": 10**12})["id"]
    timed("POST", f"/fragments/{grain}/division", {"pieces_ug": [10**9] * 1000, "loss_ug": 0})
    timed("POST", f"/fragments/{grain}/treatments", {"exposures": ["air"], "note": "x" * 2000})
    pieces = list_all("/fragments?grain=Boulder&divided=false")
    assert [piece["exposures"] for piece in pieces] == [["air", "split"]] * 1000


def check_largest_correction():
    """Corrects a grain to the greatest mass, and then more times than a page of treatments holds."""
    grain = call("POST", "/grains", {"name": "Mistyped", "mass_ug": 1})["id"]
    before = call("GET", "/inventory")["registered_ug"]
    masses = [1] + [10**12 - n for n in range(250)]
    timed("POST", f"/fragments/{grain}/correction", {"mass_ug": masses[1]})
    for mass in masses[2:]:
        call("POST", f"/fragments/{grain}/correction", {"mass_ug": mass})

    notes = [each["note"] for each in list_all(f"/fragments/{grain}/treatments?limit=200")]
    assert notes == [f"Mass corrected from {old} to {new} micrograms." for old, new in zip(masses, masses[1:])]
    assert call("GET", "/inventory")["registered_ug"] == before + masses[-1] - 1


def check_largest_cut(lab, chain_size):
    """Cuts the most chips off the heaviest grain, with the most pieces."""

    def add_study(_):
        study = call("POST", "/studies", {"title": "Chip", "technique_id": 1, "min_ug": 1}, lab)
        return call("POST", f"/studies/{study['id']}/approve")["id"]

    grain = call("POST", "/grains", {"name": "Quarry", "mass_ug": 10**12})["id"]
    chains = [
        {"fragment_id": grain, "chip_ug": 10**9, "study_ids": list(map(add_study, range(chain_size)))}
        for _ in range(100)
    ]
    timed("POST", "/plans/suggested", {"name": "Quarry", "chips": True})
    plan = timed("POST", "/plans", {"name": "Quarry", "chains": chains})["id"]
    timed("POST", f"/plans/{plan}/adopt")
    timed("GET", "/plans")

    report = {"chips_ug": [None, 10**9] * 50, "rest_ug": [10**9] * 950, "loss_ug": 0}
    pieces = timed("POST", f"/fragments/{grain}/cut", report)["pieces"]
    planned = list_all(f"/loans?plan_id={plan}&status=planned")
    assert len(pieces) == 1000 and len(planned) == 50 * chain_size
    assert [loan["fragment"] for loan in planned if loan["fragment"]] == pieces[:50]


def check_largest_return(lab):
    """Ships the head of the longest chain, and takes it back in the most pieces, in each way."""
    technique = {"name": "leaching", "forbids": ["water"], "exposes": [], "pieces": 0}
    leaching = call("POST", "/techniques", technique)["id"]
    longest = [1] * 49 + [leaching]
    ways = [(longest, False, 10**12), ([leaching], True, 10**12), (longest, False, 1)]
    for n, (techniques, study_ran, entered_ug) in enumerate(ways):
        grain = call("POST", "/grains", {"name": f"Returned {n}", "mass_ug": entered_ug})["id"]
        proposals = [{"title": "Large", "technique_id": id, "min_ug": 1} for id in techniques]
        studies = [call("POST", "/studies", proposal, lab)["id"] for proposal in proposals]
        for study in studies:
            call("POST", f"/studies/{study}/approve")
        chain = {"fragment_id": grain, "study_ids": studies}
        plan = call("POST", "/plans", {"name": "Large", "chains": [chain]})["id"]
        call("POST", f"/plans/{plan}/adopt")

        path = f"/loans/{call('GET', f'/loans?plan_id={plan}')['items'][0]['id']}"
        call("POST", f"{path}/shipment")
        call("POST", f"{path}/treatments", {"exposures": ["water"]}, lab)
        if study_ran:
            timed("POST", f"{path}/receipt", {"before_treatments": True})
        report = {"pieces_ug": [10**9] * 1000, "loss_ug": 0, "study_ran": study_ran}
        if entered_ug != 10**12:
            report["corrected_mass_ug"] = 10**12
        pieces = timed("POST", f"{path}/return", report)["pieces"]
        canceled = list_all(f"/loans?plan_id={plan}&status=canceled")
        assert len(canceled) == (49 if "corrected_mass_ug" in report else 0)
        exposures = ["water", "split", "residue"] if study_ran else ["water", "split"]
        assert [piece["exposures"] for piece in pieces] == [exposures] * 1000


@contextlib.contextmanager
def running_server():
    environment = {**os.environ, "ADMIN_TOKEN": CURATOR}
    with open("server.log", "w") as log:
        server = subprocess.Popen([os.environ["PROGRAM"]], env=environment, stdout=log, stderr=log)
        try:
            wait_until_up()
            yield
        finally:
            server.terminate()
            server.wait()


def main():
    rng = random.Random(1)
    tokens, techniques = set_up(rng)
    check_plan(tokens, add_studies(rng, tokens, techniques, STUDIES))
    check_plan(tokens, add_studies(rng, tokens, techniques, 150), chips=True, chip_loss_ug=5)
    check_largest_division()
    check_largest_return(next(iter(tokens.values())))
    check_largest_cut(next(iter(tokens.values())), chain_size=1)
    check_largest_correction()


if __name__ == "__main__":
    with running_server():
        main()
