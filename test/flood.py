#!/usr/bin/env python3
# One engineer submits a full timesheet for nearly every week since 2000, through the built server.
# Their lead still has to be able to list and approve a colleague's hours.
import datetime, tempfile
from served import invited, serving, signed_in, wait_for

LAST_WEEK = datetime.date(2025, 12, 29)


def shifts_on(date, project_id, count):
    clock = lambda minute: f"{minute // 60:02}:{minute % 60:02}"
    return [dict(date=date, project_id=project_id, start=clock(i), stop=clock(i + 1)) for i in range(count)]


def check(log):
    admin = wait_for(lambda: signed_in("admin"))
    (ann, _), (bo, _), (_, lena_id) = (invited(admin, name, log) for name in ["ann", "bo", "lena"])
    bridge = admin.call("projects/add", code="BR-1", name="Bridge", lead_id=lena_id)
    for engineer, count in [(bo, 1), (ann, 300)]:
        shifts = shifts_on(LAST_WEEK, bridge, count)
        for shift in shifts:
            engineer.call("my_week/add", shift=shift)
        engineer.call("my_week/submit", date=LAST_WEEK, seen=shifts)

    for weeks_before in range(1, 1350):
        week = LAST_WEEK - datetime.timedelta(weeks=weeks_before)
        ann.call("my_week/copy_day", source=LAST_WEEK, target=week)
        ann.call("my_week/submit", date=week, seen=shifts_on(week, bridge, 300))

    lena = signed_in("lena")
    [from_bo] = [it for it in lena.call("approvals/waiting") if it["engineer"] == "bo"]
    lena.call("approvals/approve", seen=from_bo["submission"])
    assert lena.call("approvals/waiting_count") == 1350


with tempfile.TemporaryDirectory() as folder, serving(folder) as log:
    check(log)
