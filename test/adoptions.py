#!/usr/bin/env python3
"""Has two curators adopt competing drafts at once, just after a plan of 1,000 studies was adopted.

How Postgres notices a race depends on how it reads the tables, which changes with their size.
"""
import concurrent.futures
import itertools
import json
import os
import threading
import urllib.error
import urllib.request

from collection import CURATOR, call, running_server

TRIES = 20
grain_numbers = itertools.count()


def add_token(role):
    account = call("POST", "/accounts", {"name": role, "role": role})["id"]
    return call("POST", f"/accounts/{account}/token")["token"]


def add_grain():
    return call("POST", "/grains", {"name": f"A{next(grain_numbers):04}", "mass_ug": 1000})["id"]


def add_study(lab, technique):
    study = call("POST", "/studies", {"title": "Study", "technique_id": technique, "min_ug": 50}, lab)
    return call("POST", f"/studies/{study['id']}/approve")["id"]


def adopt(plan, token, start):
    """Returns the reply's status and code, and then the plan's status."""
    url = f"{os.environ['URL']}/plans/{plan}/adopt"
    request = urllib.request.Request(url, method="POST", headers={"authorization": f"Bearer {token}"})
    start.wait()
    try:
        reply = urllib.request.urlopen(request, timeout=60)
    except urllib.error.HTTPError as refusal:
        reply = refusal
    with reply:
        return reply.status, json.load(reply).get("code"), call("GET", f"/plans/{plan}")["status"]


def race(grains, studies, curators):
    chains = [{"fragment_id": grain, "study_ids": [study]} for grain, study in zip(grains, studies)]
    plans = [call("POST", "/plans", {"name": "Rival", "chains": [chain]})["id"] for chain in chains]
    with concurrent.futures.ThreadPoolExecutor(2) as pool:
        return sorted(pool.map(adopt, plans, curators, [threading.Barrier(2)] * 2))


def main():
    lab, curators = add_token("lab"), [CURATOR, add_token("curator")]
    imaging, digestion = [
        call("POST", "/techniques", technique)["id"]
        for technique in [
            {"name": "imaging", "forbids": ["air"], "exposes": [], "pieces": 1},
            {"name": "digestion", "forbids": [], "exposes": [], "pieces": 0},
        ]
    ]
    for _ in range(300):
        add_grain()
    for technique in [imaging] * 800 + [digestion] * 200:
        add_study(lab, technique)
    plan = call("POST", "/plans/suggested", {"name": "Everything"})["id"]
    assert call("POST", f"/plans/{plan}/adopt")["studies_served"] == 1000

    won = (200, None, "adopted")
    for _ in range(TRIES):
        ends = race([add_grain()] * 2, [add_study(lab, digestion), add_study(lab, digestion)], curators)
        assert ends == [won, (409, "fragment_unavailable", "draft")], ends
        ends = race([add_grain(), add_grain()], [add_study(lab, digestion)] * 2, curators)
        assert ends == [won, (409, "study_unavailable", "draft")], ends


with running_server():
    main()
