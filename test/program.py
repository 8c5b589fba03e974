# What the Python scripts share: reading the examples, and running the built program, $PROGRAM.
import json
import os
import pathlib
import subprocess


def example(name):
    examples = pathlib.Path(__file__).resolve().parent.parent / "examples"
    return json.loads((examples / name).read_text())


# Returns what the program prints, which has to exit with this code and within this many seconds.
def run(exit_code, car, route, *options, plan=None, seconds=120):
    for name, value in ("car", car), ("route", route), ("plan", plan):
        pathlib.Path(name).write_text(json.dumps(value))
    if plan:
        options += ("--fit", "plan")
    command = [os.environ["PROGRAM"], *options, "car", "route"]
    ran = subprocess.run(command, capture_output=True, text=True, timeout=seconds)
    assert ran.returncode == exit_code, ran.stderr
    return ran.stdout


def run_json(exit_code, car, route, **keywords):
    return json.loads(run(exit_code, car, route, "--json", **keywords))
