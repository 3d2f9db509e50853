#!/usr/bin/env python3
"""Tries the built program, $PROGRAM, with real kills, a real racing writer and large files."""
import csv
import os
import random
import re
import subprocess
import threading
import time
from collections import Counter
from pathlib import Path

PROGRAM = os.environ["PROGRAM"]


def run(*arguments):
    return subprocess.run([PROGRAM, *arguments], capture_output=True, text=True, timeout=300)


def approved_folder(name, families, moving, size=3):
    """Makes families that are each a chain of companies, and a plan to give some of them to bob."""
    companies, deals = ["id,parent,owner,region"], ["id,company,owner,stage"]
    for family in range(families):
        for level in range(size):
            parent = f"{family}-{level - 1}" if level else ""
            companies.append(f"{family}-{level},{parent},ann,{'West' if family < moving else 'East'}")
            deals.append(f"{family}-{level},{family}-{level},ann,new")

    os.mkdir(name)
    Path(name, "companies.csv").write_text("\n".join(companies) + "\n")
    Path(name, "deals.csv").write_text("\n".join(deals) + "\n")
    Path(name, "rules.csv").write_text("rep,region\nbob,West\n")
    Path(name, "reps.csv").write_text(f"rep,capacity\nbob,{moving * size}\n")
    assert run(name, "plan", "q1").returncode == 0
    assert run(name, "approve", "q1", "--by", "dana").returncode == 0
    return name


def moved_families(folder, name):
    """Returns the families that bob has in this file, and fails if one is split."""
    owners = {}
    with open(Path(folder, name), encoding="latin-1") as file:
        for row in csv.DictReader(file):
            family = row["id"].split("-")[0]
            assert owners.setdefault(family, row["owner"]) == row["owner"], f"{family} is split"
    return {family for family, owner in owners.items() if owner == "bob"}


def check_moved(folder, count):
    assert len(moved_families(folder, "companies.csv")) == count
    assert moved_families(folder, "deals.csv") == moved_families(folder, "companies.csv")


def apply_until_killed(folder, plan):
    process = subprocess.Popen([PROGRAM, folder, "apply", plan], stdout=subprocess.DEVNULL)
    time.sleep(random.uniform(0.005, 0.04))
    process.kill()
    process.wait()


def kills():
    folder = approved_folder("kills", 200, 200)
    for _ in range(30):
        apply_until_killed(folder, "q1")
        count = len(moved_families(folder, "companies.csv"))
        status = run(folder, "status", "q1").stdout
        assert status.endswith(f": {count} finished, {200 - count} still valid, 0 overtaken\n"), status
        check_moved(folder, count)

    assert run(folder, "apply", "q1").returncode == 0
    check_moved(folder, 200)


def racing_writer():
    """The writer takes no lock. It keeps pace with the moves, so that a slow disk is not starved."""
    folder = approved_folder("race", 100, 100)
    added, done = [], threading.Event()

    def add_rows():
        while not done.wait(random.uniform(0, 0.03)):
            if Path(folder, "plans/journal.jsonl").read_text().count("family_finished") <= len(added) / 2:
                continue
            name = random.choice(["companies.csv", "deals.csv"])
            added.append((name, f"extra{len(added)},,cy,won\n"))
            with open(Path(folder, name), "a") as file:
                file.write(added[-1][1])

    assert run(folder, "status", "q1").returncode == 0
    writer = threading.Thread(target=add_rows, daemon=True)
    writer.start()
    while (result := run(folder, "apply", "q1")).returncode != 0:
        # Two edits fell on either side of an exchange, so merge them as the message says.
        [conflict] = Path(folder).glob("*.conflict.csv")
        assert conflict.name in result.stderr, result.stderr
        live = Path(folder, conflict.name.replace(".conflict", ""))
        present = set(live.read_text().splitlines())
        with open(live, "a") as file:
            for row in conflict.read_text().splitlines():
                if row.startswith("extra") and row not in present:
                    file.write(row + "\n")
        conflict.unlink()

    done.set()
    writer.join()
    assert added
    for name, row in added:
        assert Path(folder, name).read_text().count(row) == 1, f"{row} was lost"
    check_moved(folder, 100)


def racing_chmods():
    """Each chmod comes during a run, which is killed a little later."""
    folder = approved_folder("modes", 60, 60)
    paths = [Path(folder, "companies.csv"), Path(folder, "deals.csv")]
    for mode in [0o600, 0o640, 0o660] * 10:
        process = subprocess.Popen([PROGRAM, folder, "apply", "q1"], stdout=subprocess.DEVNULL)
        time.sleep(random.uniform(0.005, 0.04))
        for path in paths:
            path.chmod(mode)
        time.sleep(random.uniform(0, 0.02))
        process.kill()
        process.wait()
        assert run(folder, "status", "q1").returncode == 0
        assert [path.stat().st_mode & 0o7777 for path in paths] == [mode, mode]


def kills_and_sed():
    """sed -i saves each file anew, and a real disk may give it an inode that another has just freed."""
    folder = approved_folder("sed", 200, 200)
    for _ in range(30):
        apply_until_killed(folder, "q1")
        count = len(moved_families(folder, "companies.csv"))
        paths = list(Path(folder).rglob("*.csv"))
        random.shuffle(paths)
        subprocess.run(["sed", "-i", "1s/$/ /", *paths], check=True)
        if run(folder, "status", "q1").returncode != 0:
            [conflict] = Path(folder).glob("*.conflict.csv")
            conflict.unlink()

        status = run(folder, "status", "q1").stdout
        assert status.endswith(f": {count} finished, {200 - count} still valid, 0 overtaken\n"), status
        check_moved(folder, count)


def large_files():
    folder = approved_folder("many", 50_000, 20)
    assert run(folder, "apply", "q1").returncode == 0
    check_moved(folder, 20)

    folder = approved_folder("deep", 1, 1, size=100_000)
    assert run(folder, "apply", "q1").returncode == 0
    check_moved(folder, 1)


def share_with_team(folder, capacities):
    """Drafts and approves the plan `shared`, which gives every family to one team."""
    rows = [f"rep{at:03},{capacity},west\n" for at, capacity in enumerate(capacities)]
    Path(folder, "reps.csv").write_text("rep,capacity,team\nann,,\n" + "".join(rows))
    Path(folder, "rules.csv").write_text("rep\nteam:west\n")
    assert run(folder, "plan", "shared").returncode == 0
    assert run(folder, "approve", "shared", "--by", "dana").returncode == 0


def foretold(folder):
    lines = re.findall(r"^(\w+).*, (\d+) after", run(folder, "loads", "shared").stdout, re.M)
    return Counter({rep: int(count) for rep, count in lines})


def teams():
    folder = approved_folder("team", 100, 1)
    share_with_team(folder, [60, 120, 180, 240])
    expected = Counter(rep000=30, rep001=60, rep002=90, rep003=120)
    for _ in range(15):
        assert +foretold(folder) == expected
        apply_until_killed(folder, "shared")

    assert run(folder, "apply", "shared").returncode == 0
    with open(Path(folder, "companies.csv")) as file:
        assert Counter(row["owner"] for row in csv.DictReader(file)) == expected

    folder = approved_folder("large-team", 50_000, 1)
    share_with_team(folder, [1000] * 500)
    assert list((+foretold(folder)).values()) == [300] * 500


def put_on_hold(folder, held):
    path = Path(folder, "companies.csv")
    heading, *rows = path.read_bytes().splitlines()
    cells = [row + (b",pr\xfcfung" if row.split(b",")[0].decode() in held else b",") for row in rows]
    path.write_bytes(b"\n".join([heading + b",hold", *cells, b""]))


def holds():
    """The holds are on subsidiaries, and their reason isn't UTF-8."""
    folder = approved_folder("holds", 50_000, 20)
    held = {f"{family}-2" for family in range(0, 50_000, 2)}
    put_on_hold(folder, held)
    planned = run(folder, "plan", "q2").stdout
    assert re.findall(r"^Left as it is: (.*): on hold", planned, re.M) == sorted(held)
    assert run(folder, "show", "q2").stdout == planned

    result = run(folder, "apply", "q1")
    assert result.returncode == 1 and result.stdout.count(" is on hold (") == 10, result.stdout
    check_moved(folder, 10)
    assert moved_families(folder, "companies.csv") == {str(family) for family in range(1, 20, 2)}


def large_trade():
    """Every company of a plan that goes by owner is handed over by hand, without its deal."""
    folder = approved_folder("trade", 50_000, 1)
    Path(folder, "rules.csv").write_text("rep,owner\nbob,ann\nann,bob\n")
    Path(folder, "reps.csv").write_text("rep,capacity\nann,150000\nbob,150000\n")
    assert run(folder, "plan", "trade").returncode == 0
    assert run(folder, "approve", "trade", "--by", "dana").returncode == 0
    companies = Path(folder, "companies.csv")
    companies.write_text(companies.read_text().replace(",ann,", ",bob,"))

    result = run(folder, "apply", "trade")
    left = re.findall(r"^Left as it is: (.*): the rules test its owner", result.stdout, re.M)
    assert result.returncode == 1 and left == sorted(f"{family}-0" for family in range(50_000))
    assert "\nNo follow-up plan" in result.stdout


kills()
racing_writer()
racing_chmods()
kills_and_sed()
large_files()
teams()
holds()
large_trade()
