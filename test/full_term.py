#!/usr/bin/env python3
# Books every machine solid for a term in the built server, and then reads each list and makes
# each decision that goes through the bookings. Changes are saved one at a time, so a slow one holds
# up everyone.
# Nothing limits how much one student books, so the first takes every half hour by itself. A crowd
# waits meanwhile, all for the last machine on the last day.
import datetime, http.client, json, os, pathlib, re, subprocess, tempfile, time, uuid
from concurrent.futures import ThreadPoolExecutor

MACHINES, WEEKS, OPENS, CLOSES = 12, 15, 16, 40  # five days a week, from 8:00 am to 8:00 pm
CROWD = 100  # students, with five requests each
MOST_SECONDS = 5  # for any call, which is half of what the server allows
PORT, PASSWORD = int(os.environ["PORT"]), "a-long-password"


class Client:
    cookie = ""

    def call(self, export, **arguments):
        began = time.monotonic()
        connection = http.client.HTTPConnection("127.0.0.1", PORT, timeout=60)
        connection.request("POST", f"/_calls/{export}", json.dumps(arguments), {
            "content-type": "application/json",
            "cookie": self.cookie,
            "idempotency-key": str(uuid.uuid4()),
            "origin": f"http://127.0.0.1:{PORT}",
        })
        reply = connection.getresponse()
        body = reply.read()
        connection.close()
        took = time.monotonic() - began
        assert took < MOST_SECONDS, f"{export} took {took:.1f} s"
        assert reply.status == 200, f"{export} got {reply.status}: {body[:300]}"
        self.cookie = reply.getheader("set-cookie", self.cookie).split(";")[0]
        return json.loads(body)


def wait_for_line(log, pattern):
    for _ in range(1000):
        if found := re.search(pattern, log.read_text()):
            return found
        time.sleep(0.03)
    raise TimeoutError(f"the server never logged {pattern}")


def join(log, name):
    student, email = Client(), f"{name}@example.com"
    details = {"name": name, "email": email, "password": PASSWORD}
    student.call("account/join", code=None, **details)
    code = wait_for_line(log, rf'to "{email}".*\n(?:.*\n)*?.*mail: +(\w+-\w+-\w+)')[1]
    student.call("account/join", code=code, **details)
    student.id = student.call("students/my_progress")["id"]
    return student


def rate(admin, student, level):
    preview = admin.call("ratings/preview", student_id=student.id, kind="lathe", level=level)
    admin.call("ratings/sign_off", seen=preview["change"], note="")
    return preview


def points_booked(student):
    return [booking["points"] for booking in student.call("students/my_progress")["upcoming"]]


def book_solid(student, machine_id, days, length):
    for day in days:
        for start in range(OPENS, CLOSES, length):
            period = {"from": start, "to": start + length}
            student.call("bookings/reserve", day=day, machine_id=machine_id, period=period)


def run_term(log):
    admin = Client()
    admin.call("account/sign_in", email="admin@example.com", password=PASSWORD)
    first = datetime.date.today() + datetime.timedelta(3)
    days = [str(first + datetime.timedelta(n)) for n in range(7 * WEEKS) if n % 7 < 5]
    shift = {"hours": {"from": OPENS, "to": CLOSES}, "points": 2 * MACHINES, "title": ""}
    for day in days[:5]:
        admin.call("shifts/post", day=day, weeks=WEEKS, shift=shift)

    machines = [
        admin.call("machines/add", kind="lathe", details={"name": f"Lathe {n}", "model": ""})
        for n in range(MACHINES)
    ]
    students = [join(log, f"student{n}") for n in range(MACHINES)]
    for student in students:
        rate(admin, student, "improving")

    def book(n):
        book_solid(students[n], machines[n], days, 1 if n == 0 else 2)

    with ThreadPoolExecutor(MACHINES) as pool:
        list(pool.map(book, range(MACHINES)))

    crowd = [wait_in_line(log, admin, f"waiter{n}", machines[-1], days[-1]) for n in range(CROWD)]
    read_everything(admin, students[0], days)
    decide_everything(log, admin, students, machines, days)
    serve_the_crowd(admin, students[-1], crowd, days[-1])


def wait_in_line(log, admin, name, machine_id, day):
    student = join(log, name)
    rate(admin, student, "practiced")
    for start in range(OPENS, OPENS + 20, 4):
        period = {"from": start, "to": start + 4}
        student.call("requests/join", day=day, wanted={"machine": machine_id}, period=period)
    return student


def waiting_on(admin, day):
    [board] = admin.call("timetable/of_day", day=day)["boards"]
    return board["waiting"]


def serve_the_crowd(admin, holder, crowd, day):
    assert [request["older"] for request in crowd[-1].call("requests/mine")] == [CROWD - 1] * 5
    admin.call("requests/withdraw", day=day, id=waiting_on(admin, day)[-1]["id"], reason="")
    admin.call("people/set_disabled", id=holder.id, is_disabled=True)
    assert points_booked(crowd[0]) == [1] * 5 and points_booked(crowd[1]) == []

    first = crowd[0].call("students/my_progress")["upcoming"][0]
    crowd[0].call("bookings/cancel", day=day, id=first["id"], reason="")
    assert points_booked(crowd[1]) == [1] and len(waiting_on(admin, day)) == 5 * CROWD - 7

    shift_id = admin.call("shifts/schedule")["shifts"][-1]["id"]
    admin.call("shifts/cancel", seen=admin.call("shifts/closing", day=day, id=shift_id), reason="")
    assert len(crowd[2].call("notices/mine")) == 5 and crowd[2].call("requests/mine") == []


def read_everything(admin, student, days):
    for viewer in [admin, student]:
        [board] = viewer.call("timetable/of_day", day=days[-1])["boards"]
        assert board["listed"]["loads"] == [2 * MACHINES] * (CLOSES - OPENS)

    assert len(admin.call("shifts/schedule")["shifts"]) == len(days)
    assert len(admin.call("students/list")) == MACHINES + CROWD


# Moves all of a student's last day, on which the crowd is waiting, to an idle machine.
def move_bookings(admin, student, idle, day):
    theirs = [it for it in student.call("students/my_progress")["upcoming"] if it["day"] == day]
    for booking in theirs:
        offer = admin.call("moves/offer", day=day, id=booking["id"])
        assert [machine["id"] for machine in offer["destinations"]] == idle
        admin.call("moves/move", day=day, id=booking["id"], machine_id=idle[0], reason="x" * 80)
    assert len(student.call("notices/mine")) == len(theirs) == (CLOSES - OPENS) // 2


def decide_everything(log, admin, students, machines, days):
    keen, half_hours = students[0], len(days) * (CLOSES - OPENS)
    assert rate(admin, keen, "practiced")["kept"] == half_hours
    assert points_booked(keen) == [1] * half_hours

    # Every shift is full, so a beginner fits in none.
    assert len(rate(admin, keen, "beginner")["change"]["lost"]) == half_hours
    notices = keen.call("notices/mine")
    assert points_booked(keen) == [] and len(notices) == half_hours
    wait_for_line(log, f"{half_hours} of your shop bookings were canceled")
    keen.call("notices/dismiss_all", ids=[notice["id"] for notice in notices])
    assert keen.call("notices/mine") == []

    rate(admin, students[1], "unrated")
    move_bookings(admin, students[4], machines[:2], days[-1])
    retiring = admin.call("machines/status_change", id=machines[2], to="retired")
    admin.call("machines/set_status", seen=retiring)
    admin.call("people/set_disabled", id=students[3].id, is_disabled=True)
    shift_id = admin.call("shifts/schedule")["shifts"][0]["id"]
    closing = admin.call("shifts/closing", day=days[0], id=shift_id)
    admin.call("shifts/cancel", seen=closing, reason="")
    for zone in ["Asia/Tokyo", "America/Los_Angeles"]:
        admin.call("shifts/set_time_zone", name=zone)

    loads = [listed["loads"] for listed in admin.call("shifts/schedule")["shifts"]]
    assert loads == [[2 * (MACHINES - 4)] * (CLOSES - OPENS)] * (len(days) - 1)


def main():
    with tempfile.TemporaryDirectory() as folder:
        log = pathlib.Path(folder, "log")
        settings = {
            "DATA": f"{folder}/data",
            "SMTP": "log",
            "ADMIN_EMAIL": "admin@example.com",
            "ADMIN_PASSWORD": PASSWORD,
        }
        server = subprocess.Popen(
            [os.environ["PROGRAM"]], env=os.environ | settings, stderr=log.open("w")
        )
        try:
            wait_for_line(log, "listening")
            run_term(log)
        finally:
            server.terminate()
            server.wait()


main()
