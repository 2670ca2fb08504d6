# What the scripts that run made-up cities share.
import json
import os


def report_of(city):
    result = city.run([os.environ["PROGRAM"], "--json"], capture_output=True)
    assert result.returncode == 0, result.stderr
    return json.loads(result.stdout)


def listed(report):
    bikes = [bike for pickup in report["pickups"] for bike in pickup["bikes"]] + report["away"]
    return {bike["bike"]: bike for bike in bikes}, {(dock["station"], dock["dock"]) for dock in report["docks"]}
