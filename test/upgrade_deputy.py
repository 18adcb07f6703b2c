#!/usr/bin/env python3
# Names a deputy on data that was saved by the release before deputies, and restarts the server.
# before_deputies.zip has that release's data folder, and its export of the week. Ann has worked 40
# hours on Lena's bridge, and then 8 on Theo's tunnel, and Pat has closed the week.
import os, tempfile, zipfile
from served import serving, signed_in, wait_for

WEEK = "2025-12-01"


def deputies(person):
    return [it["deputy"] for it in person.call("projects/list")]


with tempfile.TemporaryDirectory() as folder:
    saved = zipfile.ZipFile(f"{os.path.dirname(__file__)}/before_deputies.zip")
    saved.extractall(folder)
    with serving(folder):
        pat = wait_for(lambda: signed_in("pat"))
        assert deputies(pat) == ["", ""]
        [dina_id] = [it["id"] for it in pat.call("people/list") if it["name"] == "dina"]
        _, tunnel = pat.call("projects/list")
        tunnel_id, details = tunnel["label"]["id"], tunnel["details"]
        pat.call("projects/update", id=tunnel_id, change=dict(was=details, now=details | dict(deputy_id=dina_id)))

    with serving(folder):
        dina = wait_for(lambda: signed_in("dina"))
        assert deputies(dina) == ["", "dina"]
        [row] = dina.call("project_hours/report", project_id=tunnel_id, until=WEEK)["rows"]
        assert (row["engineer"], row["regular"], row["charge"]) == ("ann", 0, 480)
        slices = signed_in("ann").call("my_week/show", date=WEEK)["slices"]
        assert [it["approver"] for it in slices] == [{"person": "lena"}, {"person": "theo"}]
        assert signed_in("pat").download(f"/exports/{WEEK}") == saved.read("export.csv")
