#!/usr/bin/env python3
# Checks the depths that README.md promises, in each kind of build. The stack that a call takes
# depends on what the compiler inlines, so it tries development builds and releases.

import importlib
import multiprocessing
import pathlib
import subprocess
import sys
import tempfile
import threading
import zipfile
from concurrent.futures import ThreadPoolExecutor

# JavaScript is promised 3,000 levels, and is tried at twice that. Its engine changes a call's share
# of the stack as it runs, so a recursion that fits 3,000 here could fail for a user.
PROGRAM_LEVELS = [([], 30_000), (["--js"], 6_000), (["--wasm"], 1_000)]
LIBRARY_LEVELS_PER_MIB = 1_500

# For a run of this many steps in pairs, the diagram's size at each width.
SIZES_OF_PAIRS = {
    1_500: {2_000_000: (89_980, 20), 80: (80, 59_980)},
    3_000: {2_000_000: (179_980, 20), 80: (80, 119_980)},
    12_000: {2_000_000: (719_980, 20), 80: (80, 479_980)},
}


def stet(*arguments):
    done = subprocess.run(["stet", *arguments], capture_output=True, text=True)
    assert done.returncode == 0, f"stet {' '.join(arguments)}\n{done.stdout}{done.stderr}"
    return done.stdout


def check_program(options, nestings, levels):
    for name in [*nestings, "places"]:
        stet("run", "test/depth/main.stet", *options, "--", name, str(levels))


def check_library(command, nestings, mebibytes):
    with tempfile.TemporaryDirectory() as folder:
        stet(*command, "test/depth/deep.stet", "--lib", "python", "-o", folder)
        [wheel] = pathlib.Path(folder).glob("*.whl")
        zipfile.ZipFile(wheel).extractall(folder)
        sys.path.insert(0, folder)
        deep = importlib.import_module("stet_deep")

    def on_thread(function, *arguments):
        threading.stack_size(mebibytes << 20)
        with ThreadPoolExecutor(1) as thread:
            call = thread.submit(function, *arguments)
        assert not call.exception(), f"{command}, {mebibytes} MiB, {arguments}: {call.exception()}"
        return call.result()

    levels = LIBRARY_LEVELS_PER_MIB * mebibytes
    for nesting in nestings:
        on_thread(deep.check_nesting, nesting, levels)
    on_thread(deep.check_places, levels)
    for width, size in SIZES_OF_PAIRS[levels].items():
        for is_bulky in False, True:
            assert on_thread(deep.size_of_pairs, levels, width, is_bulky) == size


if __name__ == "__main__":
    nestings = stet("run", "test/depth/main.stet").split()
    assert nestings

    # Each check gets a new process, or its thread might be given an old one's larger stack.
    with multiprocessing.Pool(4, maxtasksperchild=1) as pool:
        checks = [
            pool.apply_async(check_program, (target + kind, nestings, levels))
            for target, levels in PROGRAM_LEVELS
            for kind in ([], ["--release"])
        ] + [
            pool.apply_async(check_library, (command, nestings, mebibytes))
            for mebibytes in (8, 2, 1)
            for command in (["build", "--dev"], ["build"], ["release", "--no-tests"])
        ]
        pool.close()
        pool.join()

    for check in checks:
        check.get()
