#!/usr/bin/env python3
"""Checks on the built server that one family can't make it crawl.

Anyone can join, a request is stopped after 10 s of work, and no other change is saved while a find
is being posted. Times are only compared with each other, so that a slow machine passes too.
"""
import contextlib, http.client, json, os, re, subprocess, sys, tempfile, time, uuid

PORT = int(os.environ["PORT"])
PASSWORD = "a-password"


class Client:
    def __init__(self):
        self.connection, self.cookie = http.client.HTTPConnection("127.0.0.1", PORT, timeout=60), ""

    def call(self, route, **arguments):
        self.connection.request("POST", f"/_calls/{route}", json.dumps(arguments), {
            "content-type": "application/json",
            "cookie": self.cookie,
            "idempotency-key": str(uuid.uuid4()),
        })
        reply = self.connection.getresponse()
        body = reply.read()
        assert reply.status == 200, f"{route}: {reply.status} {body}"
        self.cookie = reply.getheader("set-cookie", self.cookie).split(";")[0]
        return json.loads(body)

    def decide(self, route, find, **arguments):
        case = self.call("cases/one", id=find)
        family_id = case["claimants"][0]["family_id"]
        self.call(f"decisions/{route}", seen=case["version"], family_id=family_id, **arguments)

    # The quickest of several is the one that other programs disturbed least.
    def seconds_for(self, route, **arguments):
        times = []
        for _ in range(5):
            start = time.monotonic()
            self.call(route, **arguments)
            times.append(time.monotonic() - start)
        return min(times)


def wait_for(log, pattern):
    for _ in range(600):
        with open(log) as lines:
            if found := re.search(pattern, lines.read()):
                return found.group(1)
        time.sleep(0.1)
    sys.exit(f"the server never logged {pattern}")


# Gives a head ranger and a family, on a new server.
@contextlib.contextmanager
def new_park():
    with tempfile.TemporaryDirectory() as folder, open(f"{folder}/log", "w") as log:
        settings = dict(os.environ, DATA=f"{folder}/data", SMTP="log")
        settings.update(ADMIN_EMAIL="admin@example.com", ADMIN_PASSWORD=PASSWORD)
        server = subprocess.Popen([os.environ["PROGRAM"]], env=settings, stdout=log, stderr=log)
        try:
            wait_for(log.name, "(listening)")
            ranger, family = Client(), Client()
            ranger.call("account/sign_in", email="admin@example.com", password=PASSWORD)
            account = dict(name="Ann", email="ann@example.com", password=PASSWORD)
            family.call("account/join", code=None, **account)
            code = wait_for(log.name, r"mail: +(\w{4}-\w{4}-\w{4})\n")
            family.call("account/join", code=code, **account)
            yield ranger, family
        finally:
            server.terminate()
            server.wait()


# One family has all 20 reports. It claims half of the finds, and sets the rest aside.
def measure(find_count, is_largest):
    def text(usual, length):
        return " ".join(chr(0x4E00 + i) for i in range(length // 2)) if is_largest else usual

    topics = ["color", "brand", "marking", "wear", "special"]
    with new_park() as (ranger, family):
        camp = ranger.call("campgrounds/add", campground=dict(name="Pine Flat", pickup="Kiosk", ships=True))
        notice = dict(kind="toy", description="Stuffed rabbit", place="Site 14")
        notice.update(campground_id=camp, found_on="2020-02-28")
        posted = dict(notice=notice, withheld={topic: "Mia on the tag" for topic in topics})
        finds = [ranger.call("finds/post", posted=posted) for _ in range(find_count)]

        stay = dict(campground_id=camp, site=text("14", 60), arrived="2020-02-26", left="2020-02-28")
        stays = [dict(stay, id=i) for i in range(12 if is_largest else 1)]
        lost = dict(kind="toy", title=text("Toy rabbit", 60), last_had="2020-02-27", stays=stays)
        report, other_report, *_ = [family.call("reports/add", lost=lost) for _ in range(20)]
        answers = {topic: text("Leo on the tag", 120) for topic in topics}
        for find in finds[::2]:
            family.call("claims/send", report_id=report, find_id=find, answers=answers)
        for find in finds[1::2]:
            family.call("suggestions/dismiss", report_id=report, find_id=find)

        # These are the calls that go through more than a few rows.
        calls = [
            (ranger, "cases/one", dict(id=finds[0])),
            (ranger, "desk/missing", {}),
            (ranger, "desk/today", {}),
            (ranger, "finds/list", {}),
            (ranger, "finds/post", dict(posted=posted)),
            (family, "searches/mine", {}),
            (family, "searches/one", dict(id=report)),
        ]
        times = {route: who.seconds_for(route, **arguments) for who, route, arguments in calls}

        # Closing the report withdraws all of its claims, and the other reports then offer them.
        family.call("reports/close", id=report)
        assert len(family.call("claims/movable", report_id=other_report)) == find_count // 2
        times["claims/movable"] = family.seconds_for("claims/movable", report_id=other_report)

        # The claims are sent again and approved, and half of those finds are to be shipped.
        family.call("reports/reopen", id=report)
        for find in finds[::2]:
            family.call("claims/renew", find_id=find)
        for find in finds[::2]:
            ranger.decide("decide", find, ruling="approve")
        for find in finds[::4]:
            family.call("shipping/request", find_id=find, address=text("12 Elm St", 300))
        for who, route, arguments in calls:
            times[f"{route} with approvals"] = who.seconds_for(route, **arguments)

        codes = {it["find_id"]: it["slip"]["code"] for it in family.call("searches/one", id=report)["claimed"]}

        # Every word of the longest search has to be tried on every entry.
        search = " ".join("r" * 47) + " " + codes[finds[2]] if is_largest else codes[finds[2]]
        left = ranger.call("desk/today", search=search)["to_hand_over"]
        assert finds[2] in [it["find"]["id"] for it in left]
        times["desk/today with a search"] = ranger.seconds_for("desk/today", search=search)

        padding = " " * (100_000 if is_largest else 1)
        ranger.decide("hand_over", finds[2], code=codes[finds[2]] + padding)
        ranger.decide("ship", finds[0], tracking="1Z" * 20 + padding)
        return times


usual = measure(600, is_largest=False)
is_slow = False
for change, times in [
    ("the largest reports", measure(600, is_largest=True)),
    ("five times the finds and claims", measure(3000, is_largest=False)),
]:
    for route, seconds in times.items():
        if seconds > 12 * usual[route] + 0.03:
            print(f"{route} takes {usual[route]:.3f} s, but {seconds:.3f} s with {change}")
            is_slow = True

sys.exit(is_slow)
