# Starts the built server for the scripts here, and calls it.
import contextlib, csv, http.client, json, os, re, subprocess, time, uuid

PASSWORD = "a-long-password"


class Client:
    def __init__(self):
        self.connection = http.client.HTTPConnection("127.0.0.1", int(os.environ["PORT"]), timeout=60)
        self.cookies = []

    def call(self, export, **arguments):
        self.connection.request("POST", f"/_calls/{export}", json.dumps(arguments, default=str, ensure_ascii=False).encode(), {
            "content-type": "application/json",
            "idempotency-key": str(uuid.uuid4()),
            "origin": f"http://127.0.0.1:{os.environ['PORT']}",
            "cookie": "; ".join(self.cookies),
        })
        reply = self.connection.getresponse()
        body = reply.read()
        assert reply.status == 200, f"{export}: {reply.status} {body[:200]}"
        self.cookies += [it.split(";")[0] for it in reply.headers.get_all("set-cookie", [])]
        return json.loads(body)

    def download(self, path):
        self.connection.request("GET", path, headers={"cookie": "; ".join(self.cookies)})
        reply = self.connection.getresponse()
        assert reply.status == 200, f"{path}: {reply.status}"
        return reply.read()

    # An export's rows, without its header.
    def rows(self, path):
        return list(csv.reader(self.download(path).decode().splitlines()))[1:]


def wait_for(find):
    for _ in range(600):
        try:
            return find()
        except (ConnectionRefusedError, IndexError):
            time.sleep(0.1)
    return find()


def signed_in(name):
    client = Client()
    client.call("account/sign_in", email=f"{name}@example.com", password=PASSWORD)
    return client


def invited(admin, name, log, role="engineer"):
    codes = lambda: re.findall(r"/reset#(\w+)", open(log).read())
    earlier = len(codes())
    member_id = admin.call("people/invite", name=name, email=f"{name}@example.com", role=role)
    Client().call("reset/set_password", code=wait_for(lambda: codes()[earlier]), password=PASSWORD)
    return signed_in(name), member_id


# Serves the data in this folder, and gives the path of the server's log.
@contextlib.contextmanager
def serving(folder):
    settings = dict(DATA=f"{folder}/data", SMTP="log", ADMIN_EMAIL="admin@example.com", ADMIN_PASSWORD=PASSWORD)
    with open(f"{folder}/log", "w") as log:
        server = subprocess.Popen(os.environ["PROGRAM"], env=os.environ | settings, stdout=log, stderr=log)
        try:
            yield log.name
        finally:
            server.terminate()
            server.wait()
