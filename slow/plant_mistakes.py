#!/usr/bin/env python3
"""Plants mistakes in a copy of the drawing code, one at a time, and checks that each is caught.

Each paragraph of mistakes.txt has words from a test's title, and then the mistakes that this test
has to catch. To plant only some of them, pass words from their descriptions.
"""
import re
import shutil
import subprocess
import sys
import tempfile
from pathlib import Path

HERE = Path(__file__).resolve().parent


def read_groups(wanted):
    for paragraph in (HERE / "mistakes.txt").read_text().split("\n\n"):
        test, *lines = [line.strip() for line in paragraph.splitlines()]
        mistakes = [lines[at:at + 3] for at in range(0, len(lines), 3) if wanted in lines[at]]
        if mistakes:
            yield test, mistakes


def run_test(project, test):
    return subprocess.run(
        ["stet", "test", "--only", test],
        cwd=project, stdout=subprocess.PIPE, stderr=subprocess.STDOUT, text=True,
    )


def is_caught(project, test, description, right, wrong):
    file = project / "site/src" / description.split(":")[0]
    source = file.read_text()
    right, wrong = right.removeprefix("- "), wrong.removeprefix("+ ")
    if source.count(right) != 1:
        sys.exit(f"{description}: the file has to have `{right}` just once")

    file.write_text(source.replace(right, wrong))
    run = run_test(project, test)
    file.write_text(source)

    # A mistake that doesn't compile, or that runs out of time, says nothing about the test.
    if run.returncode != 0 and not re.search(r': failed: ".*\n *\| .*expect', run.stdout):
        sys.exit(f"{description}: no expect failed, but stet said:\n{run.stdout}")
    return run.returncode != 0


def main():
    verdicts = []
    with tempfile.TemporaryDirectory() as folder:
        project = Path(folder) / "spikes"
        shutil.copytree(HERE.parent, project, ignore=shutil.ignore_patterns(".git", "tmp", "dist"))
        for test, mistakes in read_groups(" ".join(sys.argv[1:])):
            control = run_test(project, test)
            if control.returncode != 0:
                sys.exit(f"`{test}` fails with nothing planted:\n{control.stdout}")
            for mistake in mistakes:
                verdicts.append(is_caught(project, test, *mistake))
                print("caught" if verdicts[-1] else "MISSED", mistake[0], flush=True)

    print(f"{sum(verdicts)} of {len(verdicts)} mistakes were caught.")
    return 0 if verdicts and all(verdicts) else 1


if __name__ == "__main__":
    sys.exit(main())
