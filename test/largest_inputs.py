#!/usr/bin/env python3
"""Takes each quota to its limit, and has many leads act at once. Each case has a new server."""
from concurrent.futures import ThreadPoolExecutor

from harness import RULES, Connection, at, largest_week, long_days, monday, new_server


def invoice_of_everything(admin, project, period):
    """Bills all of a project's history at once, and again after voiding that, with the longest reference."""
    for row in admin.expect(f"UNBILLED {project} {period}", "OK"):
        if row.startswith("* waiting"):
            admin.expect(f"OPEN {project} {row.split()[2]}", "OK open")
            admin.expect("CLOSE", "OK closed 0")

    total = 0
    for row in admin.expect(f"WEEKS {project}", "OK")[:-1]:
        admin.expect(f"OPEN {project} {row.split()[2]}", "OK")
        total += int(admin.expect("ADJUSTMENTS", "OK")[-1].split()[1])

    rows = admin.expect(f"BILL {project} {period}", f"OK invoice 1 {total} USD")[:-1]
    assert sum(int(row.split("=")[-1]) for row in rows if row.startswith("* charge")) == total
    admin.expect(f"VOID {project} 1 ".ljust(512, "x"), "OK void 1")
    admin.expect(f"BILLS {project}", f"OK billed=0 unbilled={total} USD")
    reference = "x" * (512 - len(f"REFERENCE {project} "))
    admin.expect(f"REFERENCE {project} {reference}", "OK")
    quoted = [f"* reference {reference}"] + rows
    assert admin.expect(f"UNBILLED {project} {period}", f"OK {total} USD")[:-1] == quoted
    assert admin.expect(f"BILL {project} {period}", f"OK invoice 2 {total} USD")[:-1] == quoted
    assert admin.expect(f"REPRINT {project} 1", f"OK invoice 1 {total} USD void")[:-1] == rows
    admin.expect(f"BILLS {project}", f"OK billed={total} unbilled=0 USD")


def answers_outlive_a_kill(server, requests):
    admin = Connection()
    before = [admin.expect(request, "OK") for request in requests]
    server.kill()
    server.start()
    admin = Connection()
    assert [admin.ask(request) for request in requests] == before


def many_leads_close_the_same_hour(server):
    admin = Connection()

    def close(project):
        lead = Connection()
        lead.expect(f"OPEN {project} {monday(0)}", "OK open")
        lead.expect("SUBMIT", "OK", [f"lan {at(480)} {at(540)}"])
        return lead.ask("CLOSE")[-1]

    projects = [f"race{i}" for i in range(50)]
    for project in projects:
        admin.add_project(project, ["rate lan 6000"])
    with ThreadPoolExecutor(50) as pool:
        replies = sorted(pool.map(close, projects))
    assert replies == ["ERR unresolved ISSUES lists 1 to resolve"] * 49 + ["OK closed 6000 USD"]


def most_entries_for_one_person(server):
    admin = Connection()
    admin.add_project("solo", ["rate minh 6000", "day-cap 11:00", "period-cap 50:00"])
    admin.expect(f"OPEN solo {monday(0)}", "OK open")
    admin.expect("SUBMIT", "OK", [f"minh {at(2 * (i // 2))} {at(2 * (i // 2) + 1)}" for i in range(10_000)])
    admin.expect("ISSUES", "OK 5000")
    admin.expect(f"BREAK minh {at(1)} {at(2)}", "ERR full")
    admin.expect("DISCARD", "OK open")
    admin.expect("SUBMIT", "OK", [f"minh {at(2 * i)} {at(2 * i + 1)}" for i in range(5_040)])
    admin.expect("CLOSE", "OK closed")


def most_people_for_a_whole_period(server):
    """Everyone works every minute at the highest rate, and the weeks are closed from last to first."""
    admin = Connection()
    rates = [f"rate {i:064} 1000000000" for i in range(9_998)]
    admin.add_project("big", rates + ["day-cap 23:00", "period-cap 400000:00"])
    for week in reversed(range(5)):
        admin.expect(f"OPEN big {monday(week)}", "OK open")
        admin.expect("SUBMIT", "OK entries 1 to 10000", largest_week(week))
        admin.expect("ISSUES", "OK 0")
        total = admin.expect("PREVIEW", "OK")[-1].split()[1]
        admin.expect("CLOSE", f"OK closed {total} USD")

    admin.expect("ENTRIES", "OK 10000")
    admin.expect("ADJUST", "OK adjusting")
    admin.expect("DROP 1", "OK")
    admin.expect("SUBMIT", "ERR full a week holds at most 1000 people", [f"extra {at(0)} {at(1)}"])
    admin.expect("POST one entry too many", "OK adjustment 1 -")
    admin.expect("ADJUSTMENT 1", "OK -")
    admin.expect("CONTRACT big 2026-12", "OK adjusted 5", [rate[:-1] for rate in rates])
    postings = admin.expect("INVOICE big 2027-01", "OK")
    assert sum(int(line.split("=")[1]) for line in postings[:-1]) == int(postings[-1].split()[1])

    invoice_of_everything(admin, "big", "2027-02")
    admin.expect(f"OPEN big {monday(1)}", "OK closed")
    answers_outlive_a_kill(
        server,
        [f"OPEN big {monday(1)}", "STATEMENT", "ADJUSTMENTS", "BILLS big", "REPRINT big 1", "UNBILLED big 2027-02"],
    )


def smallest_changes_in_a_large_firm(server):
    """Nine teams of 1,000 work long days. Each change reaches over 200,000 lines, and can't be divided."""
    admin = Connection()

    def rates(team, rate):
        return [f"rate t{team}p{i} {rate}" for i in range(1_000)]

    def close(team, week):
        admin.expect(f"OPEN team{team} {monday(week)}", "OK open")
        admin.expect("SUBMIT", "OK", long_days([f"t{team}p{i}" for i in range(1_000)], week))
        admin.expect("CLOSE", "OK closed")

    for team in range(9):
        admin.add_project(f"team{team}", rates(team, 6000))
        close(team, 7)
    for week in [0, 1, 2, 3, 4, 5, 6, 8]:
        close(0, week)

    admin.expect("CONTRACT team0 2027-01", "ERR full", rates(0, 7000))
    admin.expect("CONTRACT team0 2027-02", "OK adjusted 5", rates(0, 7000))
    admin.expect("CONTRACT team0 2027-01", "OK adjusted 5", rates(0, 7000))
    admin.expect(f"HOLIDAY {monday(7)} yes", "OK adjusted 9")
    invoice_of_everything(admin, "team0", "2027-03")


def most_weeks_and_adjustments(server):
    admin = Connection()
    admin.add_project("long", [f"rate p{i} 6000" for i in range(10)])
    for week in range(10, 2_011):
        admin.expect(f"OPEN long {monday(week)}", "OK open")
        days = [(i // 5, i % 5 * 1440) for i in range(50)]
        admin.expect("SUBMIT", "OK", [f"p{p} {at(day + 480, week)} {at(day + 960, week)}" for p, day in days])
        admin.expect("CLOSE", "OK closed 2400000 USD")

    dearer = [rule.replace("regular 100", "regular 110") for rule in RULES]
    admin.expect(f"RULES {monday(10)}", "ERR full", dearer)
    admin.expect(f"RULES {monday(11)}", "OK adjusted 2000", dearer)
    admin.expect(f"RULES {monday(10)}", "OK adjusted 1", dearer)
    admin.expect("WEEKS long", "OK 2001")

    for number in range(2, 1_002):
        admin.expect("ADJUST", "OK adjusting")
        admin.expect("POST again", f"OK adjustment {number} 0" if number <= 1_000 else "ERR full")
    admin.expect("ADJUSTMENTS", "OK 2640000 USD")

    for week in range(10, 110):
        admin.expect(f"OPEN long {monday(week)}", "OK closed")
        admin.expect("ADJUST", "OK adjusting" if week < 109 else "ERR full")

    invoice_of_everything(admin, "long", "2099-12")
    answers_outlive_a_kill(server, ["REPRINT long 2"])


def most_contracts_are_cleared(server):
    admin = Connection()
    admin.expect("CLIENT jp Asia/Tokyo 00:00 1 JPY", "OK")
    admin.expect("PROJECT moved acme admin", "OK")
    for year in range(1999, 2101):
        for month in range(1, 13):
            admin.expect(f"CONTRACT moved {year}-{month:02}", "OK", [f"rate p{i} 6000" for i in range(100)])
    assert admin.ask("PROJECT moved jp admin") == ["OK cleared"]
    assert admin.ask("PROJECT moved acme admin") == ["OK"]


for case in [
    many_leads_close_the_same_hour,
    most_entries_for_one_person,
    most_people_for_a_whole_period,
    smallest_changes_in_a_large_firm,
    most_weeks_and_adjustments,
    most_contracts_are_cleared,
]:
    with new_server() as server:
        case(server)
        server.process.terminate()
        assert server.process.wait(30) == 0
