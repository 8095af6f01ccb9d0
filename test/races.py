#!/usr/bin/env python3
"""Races two curators' writes, just after a plan of 1,000 studies was adopted.

How Postgres notices a race depends on the size of its tables, so a scene's few rows can't show this.
"""
import concurrent.futures
import itertools
import threading

from client import CURATOR, call, running_server, send

IMAGING, DIGESTION = 1, 2
names = (f"A{n:04}" for n in itertools.count())


def add_token(role):
    account = call("POST", "/accounts", {"name": role, "role": role})["id"]
    return call("POST", f"/accounts/{account}/token")["token"]


def add_grain():
    return call("POST", "/grains", {"name": next(names), "mass_ug": 1000})["id"]


def add_study(lab, technique=DIGESTION):
    study = call("POST", "/studies", {"title": "Study", "technique_id": technique, "min_ug": 50}, lab)
    return call("POST", f"/studies/{study['id']}/approve")["id"]


def draft(grain, study, chip_ug=None):
    """Returns the plan's path."""
    chain = {"fragment_id": grain, "chip_ug": chip_ug, "study_ids": [study]}
    return f"/plans/{call('POST', '/plans', {'name': 'Rival', 'chains': [chain]})['id']}"


def try_write(write, token=CURATOR):
    """Returns the reply's status and code."""
    status, reply = send("POST", *write, token)
    return status, reply.get("code")


def race(writes, curators):
    start = threading.Barrier(2)

    def send_together(write, token):
        start.wait()
        return try_write(write, token)

    with concurrent.futures.ThreadPoolExecutor(2) as pool:
        return list(pool.map(send_together, writes, curators))


def adopt_everything(lab):
    call("POST", "/techniques", {"name": "imaging", "forbids": ["air"], "exposes": [], "pieces": 1})
    call("POST", "/techniques", {"name": "digestion", "forbids": [], "exposes": [], "pieces": 0})
    for _ in range(300):
        add_grain()
    for technique in [IMAGING] * 800 + [DIGESTION] * 200:
        add_study(lab, technique)
    plan = call("POST", "/plans/suggested", {"name": "Everything"})["id"]
    assert call("POST", f"/plans/{plan}/adopt")["studies_served"] == 1000


def check_adoptions(lab, curators):
    for _ in range(20):
        grain, study = add_grain(), add_study(lab)
        for code, plans in [
            ("fragment_unavailable", [draft(grain, add_study(lab)) for _ in range(2)]),
            ("study_unavailable", [draft(add_grain(), study) for _ in range(2)]),
        ]:
            replies = race([(f"{plan}/adopt", {}) for plan in plans], curators)
            ends = sorted(zip(replies, [call("GET", plan)["status"] for plan in plans]))
            assert ends == [((200, None), "adopted"), ((409, code), "draft")], ends


# Each of these sets up some writes that compete. Any of them is accepted if it comes first.


def rivals_for_stock(lab):
    grain, other_grain, study, other_study = add_grain(), add_grain(), add_study(lab), add_study(lab)
    chains = [(grain, study), (grain, other_study), (other_grain, study)]
    return [(f"{draft(*chain, chip_ug)}/adopt", {}) for chain in chains for chip_ug in [None, 50]] + [
        (f"/studies/{study}/withdraw", {}),
        (f"/fragments/{grain}/division", {"pieces_ug": [600, 400], "loss_ug": 0}),
        (f"/fragments/{grain}/correction", {"mass_ug": 55}),
    ]


def rivals_for_loan(lab):
    plan = call("POST", f"{draft(add_grain(), add_study(lab))}/adopt")["id"]
    loan = f"/loans/{call('GET', f'/loans?plan_id={plan}')['items'][0]['id']}"
    call("POST", f"{loan}/shipment")
    unused = {"pieces_ug": [1000], "loss_ug": 0, "study_ran": False}
    return [
        (f"{loan}/receipt", {}),
        (f"{loan}/cancel", {}),
        (f"{loan}/return", unused),
        (f"{loan}/return", {**unused, "loss_ug": 10, "corrected_mass_ug": 1010}),
    ]


def rivals_for_name(_):
    name, terms = next(names), {"forbids": [], "exposes": [], "pieces": 0}
    return [("/grains", {"name": name, "mass_ug": 1}), ("/techniques", {"name": name, **terms})]


def check_each_pair(rivals, lab, curators):
    """A loser that's sent again comes second, and has to be refused in the same way."""
    for pair in itertools.combinations_with_replacement(range(len(rivals(lab))), 2):
        fresh = rivals(lab)
        writes = [fresh[at] for at in pair]
        replies = race(writes, curators)
        assert min(status for status, _ in replies) < 300, (writes, replies)
        for write, (status, code) in zip(writes, replies):
            if status >= 300:
                second = try_write(write)
                assert status == 409 and code and (status, code) == second, (writes, replies, second)


def main():
    lab, curators = add_token("lab"), [CURATOR, add_token("curator")]
    adopt_everything(lab)
    check_adoptions(lab, curators)
    for rivals in [rivals_for_stock, rivals_for_loan, rivals_for_name]:
        check_each_pair(rivals, lab, curators)


if __name__ == "__main__":
    with running_server():
        main()
