#!/usr/bin/env python3
# Amends a week that was closed by the release before amendments, with a restart after each step.
# before_amendments.zip is that release's data folder. In it Ann has worked 40 hours on Lena's
# bridge, and then 8 on Theo's tunnel, and Pat has closed the week.
import contextlib, os, tempfile, zipfile
from concurrent.futures import ThreadPoolExecutor
from served import serving, signed_in, wait_for

WEEK = "2025-12-01"


@contextlib.contextmanager
def restarted(folder, name):
    with serving(folder):
        yield wait_for(lambda: signed_in(name))


def closes(officer, row):
    try:
        officer.call("amendment_closing/close", seen=row["pay"])
        return True
    except AssertionError as refusal:
        assert "already been closed" in str(refusal), refusal
        return False


def as_first_closed(ann):
    sheet = ann.call("my_week/show", date=WEEK, version=0)
    return [sheet[part] for part in ["status", "threshold", "entries", "slices", "events"]]


with tempfile.TemporaryDirectory() as folder:
    zipfile.ZipFile(f"{os.path.dirname(__file__)}/before_amendments.zip").extractall(f"{folder}/data")
    with restarted(folder, "ann") as ann:
        first = as_first_closed(ann)
        assert [it["person"] for it in first[4]] == ["ann", "ann", "lena", "theo", "pat"]
        ann.call("amending/start", date=WEEK, reason="Forgot Monday's call-out")

    with restarted(folder, "ann") as ann:
        bridge = first[2][0]["project"]["id"]
        ann.call("my_week/add", shift=dict(date=WEEK, project_id=bridge, start="18:00", stop="20:00"))

    with restarted(folder, "ann") as ann:
        entries = ann.call("my_week/show", date=WEEK)["entries"]
        ann.call("my_week/submit", date=WEEK, seen=[it["shift"] for it in entries])

    with restarted(folder, "lena") as lena:
        [card] = lena.call("approvals/waiting")
        lena.call("approvals/approve", seen=card["submission"])

    with restarted(folder, "pat") as pat, ThreadPoolExecutor() as pool:
        [row] = pat.call("amendment_closing/list")
        assert sorted(pool.map(closes, [pat, signed_in("admin")], [row, row])) == [False, True]

    with restarted(folder, "ann") as ann:
        assert as_first_closed(ann) == first
        latest, pat = ann.call("my_week/show", date=WEEK), signed_in("pat")
        closed_on = latest["events"][-1]["at"][:10]
        assert latest["closed_amendments"] == 1
        assert [it[4:] for it in pat.rows(f"/exports/{WEEK}")] == [["Bridge", "2400", "0"], ["Tunnel", "0", "480"]]
        assert pat.rows(f"/exports/{closed_on}/adjustments") == [
            [WEEK, "ann", "ann@example.com", "BR-1", "Bridge", "1", "0", "120"]
        ]
