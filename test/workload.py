"""A large collection, and the checks on it that collection.py and slow/chips.py run at two sizes."""
import concurrent.futures

from client import call, list_all, timed

GRAINS, LABS, STUDIES = 500, 20, 1000
TECHNIQUES = [
    {"name": "imaging", "forbids": ["air", "coating", "resin"], "exposes": [], "pieces": 1},
    {"name": "tomography", "forbids": ["split"], "exposes": ["radiation"], "pieces": 1},
    {"name": "raman", "forbids": ["coating", "radiation"], "exposes": ["air"], "loss_ug": 1, "pieces": 1},
    {"name": "splitting", "forbids": [], "exposes": [], "loss_ug": 10, "pieces": 2},
    {"name": "probe", "forbids": ["water"], "exposes": ["air", "coating", "resin"], "loss_ug": 20, "pieces": 1},
    {"name": "digestion", "forbids": ["resin", "coating"], "exposes": ["water"], "pieces": 0},
]


def set_up(rng):
    """Returns each lab's token, and the techniques' ids."""
    tokens = {}
    for n in range(LABS):
        lab = call("POST", "/accounts", {"name": f"Lab {n}", "role": "lab"})["id"]
        tokens[lab] = call("POST", f"/accounts/{lab}/token")["token"]
    for n in range(GRAINS):
        call("POST", "/grains", {"name": f"A{n:04}", "mass_ug": rng.randint(50, 5000)})

    return tokens, [call("POST", "/techniques", each)["id"] for each in TECHNIQUES]


def add_studies(rng, tokens, techniques, count):
    """Returns each study's protocol."""
    protocols = {}
    for n in range(count):
        proposal = {
            "title": f"Study {n}",
            "technique_id": rng.choice(techniques),
            "min_ug": rng.randint(30, 1500),
        }
        study = call("POST", "/studies", proposal, rng.choice(list(tokens.values())))
        protocols[study["id"]] = call("POST", f"/studies/{study['id']}/approve")["protocol"]
    return protocols


def serve(loans, tokens, protocols):
    """Takes a chain to its end, with each lab doing the worst that its technique allows."""
    for loan in loans:
        path, token = f"/loans/{loan['id']}", tokens[loan["lab_id"]]
        protocol = protocols[loan["study_id"]]
        call("POST", f"{path}/shipment")
        mass = call("POST", f"{path}/receipt", token=token)["fragment"]["mass_ug"]
        count = protocol["pieces"]
        pieces = [(mass - protocol["loss_ug"] + n) // count for n in range(count)]
        call("POST", f"{path}/return", {"pieces_ug": pieces, "loss_ug": mass - sum(pieces)}, token)


def cut_at_worst(plan, fragment_id):
    """Makes each chip as heavy as the plan allows, and loses all that it allows."""
    firsts = [step for step in plan["steps"] if (step["fragment_id"], step["position"]) == (fragment_id, 0)]
    chips = [step["chip_ug"] * (100 + plan["chip_margin_percent"]) // 100 for step in firsts]
    loss = plan["chip_loss_ug"] * len(chips)
    rest = call("GET", f"/fragments/{fragment_id}")["mass_ug"] - sum(chips) - loss
    report = {"chips_ug": chips, "rest_ug": [rest] if rest else [], "loss_ug": loss}
    call("POST", f"/fragments/{fragment_id}/cut", report)


def check_plan(tokens, protocols, **wishes):
    before = timed("GET", "/inventory")
    plan = timed("POST", "/plans/suggested", {"name": "Everything", **wishes})
    print({name: plan[name] for name in ["studies_served", "fragments_used", "untouched_spent_ug"]})
    assert plan["studies_served"] == len(protocols)
    uncut = timed("POST", f"/plans/{plan['id']}/adopt")["uncut_fragment_ids"]
    assert bool(uncut) == ("chips" in wishes)
    for fragment_id in uncut:
        cut_at_worst(plan, fragment_id)
    timed("GET", "/loans")

    loans = {loan["study_id"]: loan for loan in list_all(f"/loans?plan_id={plan['id']}")}
    chains = {}
    for step in plan["steps"]:
        chains.setdefault((step["fragment_id"], step.get("chip")), []).append(loans[step["study_id"]])
    with concurrent.futures.ThreadPoolExecutor(4) as pool:
        list(pool.map(lambda chain: serve(chain, tokens, protocols), chains.values()))

    after = timed("GET", "/inventory")
    completed = [study["id"] for study in list_all("/studies?status=completed")]
    assert [id for id in completed if id >= min(protocols)] == list(protocols)
    assert 0 < before["untouched_ug"] - after["untouched_ug"] <= plan["untouched_spent_ug"]
    assert after["untouched_ug"] + after["altered_ug"] + after["lost_ug"] == before["registered_ug"]


def check_largest_cut(lab, chain_size):
    """Cuts the most chips off the heaviest grain, with the most pieces."""

    def add_study(_):
        study = call("POST", "/studies", {"title": "Chip", "technique_id": 1, "min_ug": 1}, lab)
        return call("POST", f"/studies/{study['id']}/approve")["id"]

    grain = call("POST", "/grains", {"name": "Quarry", "mass_ug": 10**12})["id"]
    chains = [
        {"fragment_id": grain, "chip_ug": 10**9, "study_ids": list(map(add_study, range(chain_size)))}
        for _ in range(100)
    ]
    timed("POST", "/plans/suggested", {"name": "Quarry", "chips": True})
    plan = timed("POST", "/plans", {"name": "Quarry", "chains": chains})["id"]
    timed("POST", f"/plans/{plan}/adopt")
    timed("GET", "/plans")

    report = {"chips_ug": [None, 10**9] * 50, "rest_ug": [10**9] * 950, "loss_ug": 0}
    pieces = timed("POST", f"/fragments/{grain}/cut", report)["pieces"]
    planned = list_all(f"/loans?plan_id={plan}&status=planned")
    assert len(pieces) == 1000 and len(planned) == 50 * chain_size
    assert [loan["fragment"] for loan in planned if loan["fragment"]] == pieces[:50]
