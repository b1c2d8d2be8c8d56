#!/usr/bin/env python3
"""Sends the worksheet, the key and the sound to each combination of places. Each has to arrive
whole and alone, unless two share a place, which has to be refused. It runs in an empty folder."""
import concurrent.futures
import itertools
import os
import pathlib
import subprocess
import tempfile

COMMAND = [os.environ["PROGRAM"], "C4 D4 E4 G4 D4", "--echoes=1", "--near-misses=0", "--seed=1"]
OPTIONS = ["--out", "--key", "--sound"]
PATHS = ["a", "link-to-a", "b", "/dev/stdout", "/dev/null"]
STDOUTS = ["a pipe", "a", "/dev/null"]


def run(paths, stdout, old_files=()):
    """Returns how the command ended, and what each place then holds."""
    arguments = [f"{option}={path}" for option, path in zip(OPTIONS, paths) if path]
    with tempfile.TemporaryDirectory(dir=".") as name:
        folder = pathlib.Path(name)
        (folder / "link-to-a").symlink_to("a")
        for file in old_files:
            (folder / file).write_bytes(b"old")
        if stdout == "a pipe":
            ended = subprocess.run(COMMAND + arguments, cwd=folder, capture_output=True)
        else:
            with open(folder / stdout, "wb") as file:
                ended = subprocess.run(
                    COMMAND + arguments, cwd=folder, stdout=file, stderr=subprocess.PIPE)
        held = {file.name: file.read_bytes() for file in folder.iterdir() if not file.is_symlink()}
    return ended, held | {"a pipe": ended.stdout or b""}


_, apart = run(["a", "b", "c"], "a pipe")
OUTPUTS = [apart[file] for file in "abc"]


def check(paths, stdout, old_files):
    """Returns what went wrong, if anything did."""
    sent = {}
    for path, output in zip([paths[0] or "/dev/stdout", *paths[1:]], OUTPUTS):
        place = {"link-to-a": "a", "/dev/stdout": stdout}.get(path, path)
        if place not in (None, "/dev/null"):  # Any number of outputs can be thrown away.
            sent.setdefault(place, []).append(output)

    ended, held = run(paths, stdout, old_files)
    before = dict.fromkeys(old_files, b"old") | {"a pipe": b""}
    if stdout == "a":
        before["a"] = b""  # As a shell's > leaves it.
    firsts = {place: outputs[0] for place, outputs in sent.items()}
    if all(len(outputs) == 1 for outputs in sent.values()):
        if (ended.returncode, ended.stderr) != (0, b""):
            return "refused, though no place is shared"
        if held != before | firsts:
            return "an output didn't arrive"
    elif ended.returncode != 2 or b"names the same file" not in ended.stderr:
        return "not refused, though a place is shared"
    elif any(data not in (before.get(place), firsts.get(place)) for place, data in held.items()):
        return "refused, but a place holds neither what it did nor its first output"


choices = itertools.product([None] + PATHS, repeat=len(OPTIONS))
cases = list(itertools.product(choices, STDOUTS, [[], ["a", "b"]]))
with concurrent.futures.ThreadPoolExecutor(4) as pool:
    results = pool.map(lambda case: check(*case), cases)
faults = [f"{fault}: {case}" for fault, case in zip(results, cases) if fault]
assert not faults, "\n".join(faults + [f"{len(faults)} of {len(cases)} went wrong"])
