#!/usr/bin/env python3
"""Serves 1,000 studies from chips, and cuts a grain that has the most chips and the longest chains.

It takes over a minute, so the gate doesn't run it. With PROGRAM, DATABASE_URL and PORT set as
for a script in test/, run it from any folder.
"""
import pathlib
import random
import sys

sys.path.insert(0, str(pathlib.Path(__file__).resolve().parent.parent / "test"))
from client import running_server
from workload import STUDIES, add_studies, check_largest_cut, check_plan, set_up

with running_server():
    rng = random.Random(1)
    tokens, techniques = set_up(rng)
    protocols = add_studies(rng, tokens, techniques, STUDIES)
    check_plan(tokens, protocols, chips=True, chip_loss_ug=5)
    check_largest_cut(next(iter(tokens.values())), chain_size=50)
