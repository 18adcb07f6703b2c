#!/usr/bin/env python3
# One engineer submits a full timesheet for nearly every week since 2000, through the built server.
# Their lead still has to be able to list and approve a colleague's hours.
import datetime, http.client, json, os, re, subprocess, tempfile, time, uuid

PASSWORD = "a-long-password"
LAST_WEEK = datetime.date(2025, 12, 29)


class Client:
    def __init__(self):
        self.connection = http.client.HTTPConnection("127.0.0.1", int(os.environ["PORT"]), timeout=60)
        self.cookies = []

    def call(self, export, **arguments):
        self.connection.request("POST", f"/_calls/{export}", json.dumps(arguments, default=str), {
            "content-type": "application/json",
            "idempotency-key": str(uuid.uuid4()),
            "origin": f"http://127.0.0.1:{os.environ['PORT']}",
            "cookie": "; ".join(self.cookies),
        })
        reply = self.connection.getresponse()
        body = reply.read()
        assert reply.status == 200, f"{export}: {reply.status} {body[:200]}"
        self.cookies += [it.split(";")[0] for it in reply.headers.get_all("set-cookie", [])]
        return json.loads(body)


def wait_for(find):
    for _ in range(600):
        try:
            return find()
        except (ConnectionRefusedError, IndexError):
            time.sleep(0.1)
    return find()


def signed_in(name):
    client = Client()
    client.call("account/sign_in", email=f"{name}@example.com", password=PASSWORD)
    return client


def invited(admin, name, log):
    codes = lambda: re.findall(r"/reset#(\w+)", open(log).read())
    earlier = len(codes())
    member_id = admin.call("people/invite", name=name, email=f"{name}@example.com", role="engineer")
    Client().call("reset/set_password", code=wait_for(lambda: codes()[earlier]), password=PASSWORD)
    return signed_in(name), member_id


def shifts_on(date, project_id, count):
    clock = lambda minute: f"{minute // 60:02}:{minute % 60:02}"
    return [dict(date=date, project_id=project_id, start=clock(i), stop=clock(i + 1)) for i in range(count)]


def check(log):
    admin = wait_for(lambda: signed_in("admin"))
    (ann, _), (bo, _), (_, lena_id) = (invited(admin, name, log) for name in ["ann", "bo", "lena"])
    bridge = admin.call("projects/add", code="BR-1", name="Bridge", lead_id=lena_id)
    for engineer, count in [(bo, 1), (ann, 300)]:
        shifts = shifts_on(LAST_WEEK, bridge, count)
        for shift in shifts:
            engineer.call("my_week/add", shift=shift)
        engineer.call("my_week/submit", date=LAST_WEEK, seen=shifts)

    for weeks_before in range(1, 1350):
        week = LAST_WEEK - datetime.timedelta(weeks=weeks_before)
        ann.call("my_week/copy_day", source=LAST_WEEK, target=week)
        ann.call("my_week/submit", date=week, seen=shifts_on(week, bridge, 300))

    lena = signed_in("lena")
    [from_bo] = [it for it in lena.call("approvals/waiting") if it["engineer"] == "bo"]
    lena.call("approvals/approve", seen=from_bo["submission"])
    assert lena.call("approvals/waiting_count") == 1350


with tempfile.TemporaryDirectory() as folder, open(f"{folder}/log", "w") as log:
    settings = dict(DATA=f"{folder}/data", SMTP="log", ADMIN_EMAIL="admin@example.com", ADMIN_PASSWORD=PASSWORD)
    server = subprocess.Popen(os.environ["PROGRAM"], env=os.environ | settings, stdout=log, stderr=log)
    try:
        check(log.name)
    finally:
        server.terminate()
        server.wait()
