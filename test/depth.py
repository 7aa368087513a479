#!/usr/bin/env python3
# Checks the depths that README.md promises. The other tests can't, since they have a program's
# large stack.

import importlib
import pathlib
import subprocess
import sys
import tempfile
import threading
import zipfile
from concurrent.futures import ThreadPoolExecutor


def on_stack(mebibytes, function, *arguments):
    threading.stack_size(mebibytes << 20)
    with ThreadPoolExecutor(1) as thread:
        return thread.submit(function, *arguments).result()


with tempfile.TemporaryDirectory() as folder:
    build = ["stet", "build", "test/depth/deep.stet", "--lib", "python", "-o", folder]
    subprocess.run(build, check=True)
    [wheel] = pathlib.Path(folder).glob("*.whl")
    zipfile.ZipFile(wheel).extractall(folder)
    sys.path.insert(0, folder)
    deep = importlib.import_module("stet_deep")

    # The smallest stack comes first, since a new thread may be given an old one's if that's larger.
    for is_bulky in False, True:
        assert on_stack(1, deep.size_of_pairs, 1_500, 2_000_000, is_bulky) == (89_980, 20)
        assert on_stack(1, deep.size_of_pairs, 1_500, 80, is_bulky) == (80, 59_980)

    for is_bulky in False, True:
        assert on_stack(8, deep.size_of_pairs, 12_000, 2_000_000, is_bulky) == (719_980, 20)
        assert on_stack(8, deep.size_of_pairs, 12_000, 80, is_bulky) == (80, 479_980)
