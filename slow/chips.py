#!/usr/bin/env python3
"""Serves 1,000 studies from chips, and cuts a grain that has the most chips and the longest chains.

It takes over a minute, so the gate doesn't run it. With PROGRAM, DATABASE_URL, PORT and URL set as
for a script in test/, run it from any folder.
"""
import pathlib
import random
import sys

sys.path.insert(0, str(pathlib.Path(__file__).resolve().parent.parent / "test"))
import collection

with collection.running_server():
    rng = random.Random(1)
    tokens, techniques = collection.set_up(rng)
    protocols = collection.add_studies(rng, tokens, techniques, collection.STUDIES)
    collection.check_plan(tokens, protocols, chips=True, chip_loss_ug=5)
    collection.check_largest_cut(next(iter(tokens.values())), chain_size=50)
