#!/usr/bin/env python3
# Checks the depths that README.md promises, in each kind of build. The stack that a level takes
# depends on what the compiler inlines, so it tries development builds and releases.

import importlib
import pathlib
import subprocess
import sys
import tempfile
import threading
import zipfile
from concurrent.futures import ThreadPoolExecutor
from multiprocessing import Process

PROGRAM_LEVELS = [([], 30_000), (["--js"], 3_000), (["--wasm"], 1_000)]
LIBRARY_LEVELS_PER_MIB = 1_500

# For a run of this many steps in pairs, the diagram's size at each width.
SIZES_OF_PAIRS = {
    1_500: {2_000_000: (89_980, 20), 80: (80, 59_980)},
    3_000: {2_000_000: (179_980, 20), 80: (80, 119_980)},
    12_000: {2_000_000: (719_980, 20), 80: (80, 479_980)},
}


def stet(*arguments):
    done = subprocess.run(["stet", *arguments], capture_output=True, text=True)
    if done.returncode != 0:
        sys.exit(f"{done.stdout}{done.stderr}failed: stet {' '.join(arguments)}")
    return done.stdout


def check_program(options, nestings, levels):
    # Each nesting gets a new process, since the stack that JavaScript takes changes as it warms up.
    for nesting in nestings:
        stet("run", "test/depth/main.stet", *options, "--", nesting, str(levels))


def check_library(command, nestings):
    with tempfile.TemporaryDirectory() as folder:
        stet(*command, "test/depth/deep.stet", "--lib", "python", "-o", folder)
        [wheel] = pathlib.Path(folder).glob("*.whl")
        zipfile.ZipFile(wheel).extractall(folder)

        # Each size gets a new process, or a thread might be given an old one's larger stack.
        for mebibytes in 1, 2, 8:
            process = Process(target=call_library, args=(folder, nestings, mebibytes))
            process.start()
            process.join()
            if process.exitcode != 0:
                sys.exit(f"failed: a library from stet {' '.join(command)}, on {mebibytes} MiB")


def call_library(folder, nestings, mebibytes):
    sys.path.insert(0, folder)
    deep = importlib.import_module("stet_deep")
    levels = LIBRARY_LEVELS_PER_MIB * mebibytes
    threading.stack_size(mebibytes << 20)
    with ThreadPoolExecutor(1) as thread:
        for nesting in nestings:
            thread.submit(deep.check, nesting, levels).result()
        for width, size in SIZES_OF_PAIRS[levels].items():
            for is_bulky in False, True:
                assert thread.submit(deep.size_of_pairs, levels, width, is_bulky).result() == size


if __name__ == "__main__":
    nestings = stet("run", "test/depth/main.stet").split()
    assert nestings
    for command in ["build", "--dev"], ["build"], ["release", "--no-tests"]:
        check_library(command, nestings)
    for target, levels in PROGRAM_LEVELS:
        check_program(target, nestings, levels)
        check_program([*target, "--release"], nestings, levels)
