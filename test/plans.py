"""Runs `volume` on a plan, with the program at $PROGRAM."""
import collections
import itertools
import os
import pathlib
import subprocess

Result = collections.namedtuple("Result", "exit_code listing errors")

# Each run has a file of its own, since runs may overlap.
plan_files = (pathlib.Path(f"plan-{i}.txt") for i in itertools.count(1))


def start(plan, folder="out", options=(), **process_options):
    plan_file = next(plan_files)
    plan_file.write_text(plan, encoding="utf-8")
    command = [os.environ["PROGRAM"], "volume", plan_file, folder, *options]
    return subprocess.Popen(command, stdout=subprocess.PIPE, stderr=subprocess.PIPE, **process_options)


def finish(run):
    listing, errors = run.communicate()
    return Result(run.returncode, listing.decode(), errors.decode())


def run_volume(plan, folder="out", options=(), **process_options):
    return finish(start(plan, folder, options, **process_options))


def make_volume(plan, folder="out", options=()):
    """Returns the printed list of a run that has to succeed."""
    result = run_volume(plan, folder, options)
    assert (result.exit_code, result.errors) == (0, ""), result.errors
    return result.listing
