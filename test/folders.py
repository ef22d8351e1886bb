#!/usr/bin/env python3
"""Checks what the built program leaves in a volume's folder, on a real disk and with real signals."""
import os
import pathlib
import resource
import signal
import time

from plans import finish, make_volume, run_volume, start

OUT = pathlib.Path("out")


def files(folder=OUT, pattern="*"):
    return {path.name: path.read_bytes() for path in pathlib.Path(folder).glob(pattern)}


def make(plan, folder="out"):
    return make_volume(plan, folder), files(folder)


def wait_until_saving(run):
    """Only the long volume has this page."""
    while run.poll() is None and not (OUT / "page-020.svg").exists():
        time.sleep(0.001)


def check_is_part_of_the_long_volume():
    left = files(pattern="page-*")
    assert left.items() <= long_pages.items(), "two volumes are mixed"
    assert "page-001.svg" not in left or left == long_pages, "a part of a volume has its first page"


def check_a_failed_save():
    make(SHORT)
    limit = lambda: resource.setrlimit(resource.RLIMIT_FSIZE, (50_000, 50_000))
    assert run_volume(LONG, preexec_fn=limit)[:2] == (1, "")
    check_is_part_of_the_long_volume()
    assert make(SHORT) == (short_listing, short_pages)


def check_a_stopped_save(stop):
    run = start(LONG)
    wait_until_saving(run)
    run.send_signal(stop)
    finish(run)
    check_is_part_of_the_long_volume()
    assert make(SHORT) == (short_listing, short_pages)


def check_a_later_run_waits_its_turn():
    first = start(LONG)
    wait_until_saving(first)
    first.send_signal(signal.SIGSTOP)
    later = start(SHORT)
    time.sleep(2)  # It would finish in this time, if it didn't wait.
    first.send_signal(signal.SIGCONT)
    assert [finish(first)[:2], finish(later)[:2]] == [(0, long_listing), (0, short_listing)]
    assert files() == short_pages, "the folder doesn't hold just the later volume"


def check_only_pages_are_touched():
    assert run_volume("easy 1 bends 7", "new/out").exit_code == 2
    assert run_volume(f"easy 2 from {2**63 - 1}", "new/out").exit_code == 1
    assert not os.path.exists("new"), "a plan that failed made the folder"

    make_volume("easy 1", "new/out")
    mine = pathlib.Path("new/out/mine.txt")
    mine.write_text("mine")
    os.remove("new/out/page-004.svg")
    os.symlink("mine.txt", "new/out/page-004.svg")
    assert run_volume("easy 1", "new/out").exit_code == 1
    assert mine.read_text() == "mine", "a page was saved through a link"


LONG, SHORT = "easy 100", "easy 5 from 2000"
long_listing, long_pages = make(LONG, "long")
short_listing, short_pages = make(SHORT, "short")

check_a_failed_save()
for stop in [signal.SIGINT, *[signal.SIGKILL] * 3]:
    check_a_stopped_save(stop)
check_a_later_run_waits_its_turn()
check_only_pages_are_touched()
