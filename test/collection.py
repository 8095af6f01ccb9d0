#!/usr/bin/env python3
"""Takes a whole collection through the built program: 500 grains, 20 labs and 1,000 studies.

Those are served from whole grains, and then 150 more from chips. slow/chips.py goes further.
"""
import random

from client import call, list_all, running_server, timed
from workload import STUDIES, add_studies, check_largest_cut, check_plan, set_up


def check_largest_division():
    grain = call("POST", "/grains", {"name": "Boulder", "mass_ug": 10**12})["id"]
    timed("POST", f"/fragments/{grain}/division", {"pieces_ug": [10**9] * 1000, "loss_ug": 0})
    timed("POST", f"/fragments/{grain}/treatments", {"exposures": ["air"], "note": "x" * 2000})
    pieces = list_all("/fragments?grain=Boulder&divided=false")
    assert [piece["exposures"] for piece in pieces] == [["air", "split"]] * 1000


def check_largest_correction():
    """Corrects a grain to the greatest mass, and then more times than a page of treatments holds."""
    grain = call("POST", "/grains", {"name": "Mistyped", "mass_ug": 1})["id"]
    before = call("GET", "/inventory")["registered_ug"]
    masses = [1] + [10**12 - n for n in range(250)]
    timed("POST", f"/fragments/{grain}/correction", {"mass_ug": masses[1]})
    for mass in masses[2:]:
        call("POST", f"/fragments/{grain}/correction", {"mass_ug": mass})

    notes = [each["note"] for each in list_all(f"/fragments/{grain}/treatments?limit=200")]
    assert notes == [f"Mass corrected from {old} to {new} micrograms." for old, new in zip(masses, masses[1:])]
    assert call("GET", "/inventory")["registered_ug"] == before + masses[-1] - 1


def check_largest_return(lab):
    """Ships the head of the longest chain, and takes it back in the most pieces, in each way."""
    technique = {"name": "leaching", "forbids": ["water"], "exposes": [], "pieces": 0}
    leaching = call("POST", "/techniques", technique)["id"]
    longest = [1] * 49 + [leaching]
    ways = [(longest, False, 10**12), ([leaching], True, 10**12), (longest, False, 1)]
    for n, (techniques, study_ran, entered_ug) in enumerate(ways):
        grain = call("POST", "/grains", {"name": f"Returned {n}", "mass_ug": entered_ug})["id"]
        proposals = [{"title": "Large", "technique_id": id, "min_ug": 1} for id in techniques]
        studies = [call("POST", "/studies", proposal, lab)["id"] for proposal in proposals]
        for study in studies:
            call("POST", f"/studies/{study}/approve")
        chain = {"fragment_id": grain, "study_ids": studies}
        plan = call("POST", "/plans", {"name": "Large", "chains": [chain]})["id"]
        call("POST", f"/plans/{plan}/adopt")

        path = f"/loans/{call('GET', f'/loans?plan_id={plan}')['items'][0]['id']}"
        call("POST", f"{path}/shipment")
        call("POST", f"{path}/treatments", {"exposures": ["water"]}, lab)
        if study_ran:
            timed("POST", f"{path}/receipt", {"before_treatments": True})
        report = {"pieces_ug": [10**9] * 1000, "loss_ug": 0, "study_ran": study_ran}
        if entered_ug != 10**12:
            report["corrected_mass_ug"] = 10**12
        pieces = timed("POST", f"{path}/return", report)["pieces"]
        canceled = list_all(f"/loans?plan_id={plan}&status=canceled")
        assert len(canceled) == (49 if "corrected_mass_ug" in report else 0)
        exposures = ["water", "split", "residue"] if study_ran else ["water", "split"]
        assert [piece["exposures"] for piece in pieces] == [exposures] * 1000


def main():
    rng = random.Random(1)
    tokens, techniques = set_up(rng)
    check_plan(tokens, add_studies(rng, tokens, techniques, STUDIES))
    check_plan(tokens, add_studies(rng, tokens, techniques, 150), chips=True, chip_loss_ug=5)
    check_largest_division()
    check_largest_return(next(iter(tokens.values())))
    check_largest_cut(next(iter(tokens.values())), chain_size=1)
    check_largest_correction()


if __name__ == "__main__":
    with running_server():
        main()
