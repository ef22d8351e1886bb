#!/usr/bin/env python3
"""Checks that a plan takes about as long however its puzzles are split into chapters."""
import os

from plans import make_volume


def timed(plan):
    """Returns the list, and the seconds of processor time, which other scripts hardly affect."""
    before = os.times().children_user
    listing = make_volume(plan)
    return listing, os.times().children_user - before


# Were each chapter to start afresh, these 12 would take about seven times as long as the one.
whole_listing, whole_time = timed("medium 12 decoy from 400\n")
split_listing, split_time = timed("medium 1 decoy from 400\n" * 12)
assert split_listing == whole_listing
assert split_time < 2 * whole_time, f"12 chapters took {split_time:.0f} s, and one took {whole_time:.0f} s"
