#!/usr/bin/env python3
"""Links a saved copy to a file in many ways, and checks that no run changes that file."""
import itertools
import os
import subprocess
from pathlib import Path

LIST = '<opml><outline url="https://a.example/"/></opml>'

OUTS = ["out", "saved/out", "saved", "."]
TARGETS = ["{out}/directory.opml", "{out}/seeds.txt", "{out}/other", "elsewhere/directory.opml"]
STOPS = ["saved", "{out}", "elsewhere"]
CHAINS = [chain for size in range(3) for chain in itertools.product(STOPS, repeat=size)]


def is_safe(top, out, target, chain, is_relative, is_folder_link):
    for folder in ["saved", out, "elsewhere"]:
        (top / folder).mkdir(parents=True, exist_ok=True)
    outputs = [top / out / "directory.opml", top / out / "seeds.txt"]
    file = top / target.format(out=out)
    for path in outputs + [file]:
        path.write_text(LIST)

    steps = [file]
    leads_to = file.parent if is_folder_link else file
    for number, folder in enumerate(chain + ("saved",)):
        link = top / folder.format(out=out) / f"link{number}"
        link.symlink_to(os.path.relpath(leads_to, link.parent) if is_relative else leads_to)
        steps.append(link)
        leads_to = link
    copy = f"{link.name}/{file.name}" if is_folder_link else link.name
    (top / "saved/index.txt").write_text(f"https://ann.example/ | {copy} | Ann")

    run = subprocess.run([os.environ["PROGRAM"], "saved", out], cwd=top, capture_output=True)

    # A link that leaves the saved folder can't be followed, so it might lead to an output.
    stays_inside = all(top / "saved" in path.parents for path in steps)
    exit_code = 0 if stays_inside and file not in outputs else 2
    return file.read_text() == LIST and run.returncode == exit_code


cases = list(itertools.product(OUTS, TARGETS, CHAINS, [True, False], [True, False]))
failed = [case for n, case in enumerate(cases) if not is_safe(Path.cwd() / str(n), *case)]
assert not failed, f"{len(failed)} of {len(cases)} layouts failed, such as {failed[0]}"
