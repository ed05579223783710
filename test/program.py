"""Runs the built program, which the test runner names in PROGRAM."""

import json
import os
import subprocess


def run(request, *options):
    """Returns the report, and the processor time that it took."""
    before = os.times().children_user
    result = subprocess.run(
        [os.environ["PROGRAM"], "-", "--json", *options], input=json.dumps(request).encode(), stdout=subprocess.PIPE
    )
    report = json.loads(result.stdout)
    is_undecided = any(refusal["reason"] == "undecided" for refusal in report["refusals"])
    assert result.returncode == (3 if is_undecided else 0)
    return report, os.times().children_user - before
