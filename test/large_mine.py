#!/usr/bin/env python3
"""Runs a large mine's survey through the built server, which is killed before the results are read.

The ranking is compared with one that's worked out here, in exact fractions. Every finding then gets
a fix, which a second survey judges, and is that survey's last time.
"""
import random
import statistics
import time
from datetime import date, timedelta
from fractions import Fraction
from math import floor

from client import hire, signed_in, start_server

AREAS, QUESTIONS, ENGINEERS, MIN_REPLIES = 40, 40, 4, 5
rng = random.Random(1)


def write_survey(admin):
    areas = [admin.call("areas/add", name=f"Level {number}") for number in range(AREAS)]
    setup = {"title": "Whole mine", "area_ids": areas, "min_replies": MIN_REPLIES}
    survey = admin.call("drafts/create", setup=setup)
    for number in range(QUESTIONS):
        wording = {"topic": rng.choice(["heat", "dust", "airflow"]), "text": f"Trouble {number}?"}
        admin.call("drafts/add_question", id=survey, wording=wording)
    plan = admin.call("surveys/one", id=survey)["body"]["editor"]["plan"]
    admin.call("stages/ask_engineers", id=survey, seen=plan)
    return survey, areas, [question["id"] for question in plan["questions"]]


def predict(engineer, survey, area, questions):
    percents = [rng.randint(0, 100) for _ in questions]
    was = [{"question_id": question, "percent": None} for question in questions]
    now = [guess | {"percent": percent} for guess, percent in zip(was, percents)]
    engineer.call("predictions/save", id=survey, area_id=area, change={"was": was, "now": now})
    return percents


def reply(miner, survey, area, question_count=QUESTIONS):
    answers = [rng.random() < 0.4 for _ in range(question_count)]
    miner.call("replies/send", id=survey, area_id=area, answers=answers)
    return answers


def run_survey(admin):
    """Returns the survey's id, each surprise that it should show in tenths, and each area's crew."""
    survey, areas, questions = write_survey(admin)
    engineers = [hire(admin, f"engineer-{n}", role="engineer") for n in range(ENGINEERS)]
    predictions = {
        area: [predict(it, survey, area, questions) for it in engineers[: 1 + n % ENGINEERS]]
        for n, area in enumerate(areas)
    }
    admin.call("stages/ask_crews", id=survey, last_day=str(date.today() + timedelta(days=3)))

    # An officer adds every crew, and the admin confirms the whole mine at once.
    officer = hire(admin, "officer", role="officer")
    crews = [
        [hire(officer, f"{n}-{seat}", role="miner", area_id=area) for seat in range(3 + n % 7)]
        for n, area in enumerate(areas)
    ]
    waiting = admin.call("waits/list")
    progress = officer.call("surveys/one", id=survey)["body"]["progress"]
    assert len(waiting) == progress["waiting_miners"] == sum(map(len, crews))
    admin.call("waits/confirm", seen=waiting)

    surprises = {}
    for area, crew in zip(areas, crews):
        replies = [reply(miner, survey, area) for miner in crew]
        if len(replies) < MIN_REPLIES:
            continue
        for i, question in enumerate(questions):
            reported = Fraction(100 * sum(answers[i] for answers in replies), len(replies))
            predicted = statistics.median(Fraction(percents[i]) for percents in predictions[area])
            surprises[area, question] = floor(10 * (reported - predicted) + Fraction(1, 2))

    admin.call("stages/close", seen=admin.call("surveys/one", id=survey)["summary"])
    return survey, surprises, dict(zip(areas, crews))


def check_results(admin, survey, surprises):
    started = time.monotonic()
    results = admin.call("surveys/one", id=survey)["body"]["results"]
    print(f"{len(surprises)} findings in {time.monotonic() - started:.2f} s")
    findings = results["findings"]
    assert {(it["area_id"], it["question_id"]): it["surprise"] for it in findings} == surprises
    assert [it["surprise"] for it in findings] == sorted(surprises.values(), reverse=True)

    worst = {}
    for (area, _), surprise in surprises.items():
        worst[area] = max(surprise, worst.get(area, 0))
    expected = sorted((surprise for surprise in worst.values() if surprise > 0), reverse=True)
    assert [worst[place["area_id"]] for place in results["places"]] == expected


def timed(label, call):
    started = time.monotonic()
    result = call()
    print(f"{label} in {time.monotonic() - started:.2f} s")
    return result


def follow_fixes(admin, survey, crews):
    """Returns the second survey's id, and the state that each fix should be left in."""
    engineer = signed_in("engineer-0")
    owner = engineer.call("fix_list/workload")["owner_id"]
    day = str(date.today() + timedelta(days=3))
    fixes = {}
    for finding in admin.call("surveys/one", id=survey)["body"]["results"]["findings"]:
        if finding["yes_count"] == 0:
            continue
        area, target = finding["area_id"], (finding["reported"] - 1) // 10
        proposal = {"text": "x" * 500, "owner_id": owner, "due": day, "target": target}
        where = {"survey_id": survey, "area_id": area, "question_id": finding["question_id"]}
        fix = engineer.call("fixes/raise", **where, proposal=proposal)
        engineer.call("fixes/mark_done", seen={"id": fix, "revision": 1}, note="Done")
        fixes[area, finding["question"]] = fix, target

    ticked = [{"id": fix, "revision": 2} for fix, _ in fixes.values()]
    again = timed("asked again", lambda: admin.call("follow_ups/ask_again", seen=ticked))
    plan = admin.call("surveys/one", id=again)["body"]["editor"]["plan"]
    admin.call("stages/ask_engineers", id=again, seen=plan)
    asked = {
        area: [it for it in plan["questions"] if area in it["wording"]["only_in"]]
        for area in plan["setup"]["area_ids"]
    }
    for area, questions in asked.items():
        predict(engineer, again, area, [it["id"] for it in questions])
    admin.call("stages/ask_crews", id=again, last_day=day)

    states = {}
    for area, questions in asked.items():
        replies = [reply(miner, again, area, len(questions)) for miner in crews[area]]
        for i, question in enumerate(questions):
            fix, target = fixes[area, question["wording"]["text"]]
            reported = Fraction(1000 * sum(answers[i] for answers in replies), len(replies))
            states[fix] = "worked" if floor(reported + Fraction(1, 2)) <= 10 * target else "open"

    assert len(states) == len(fixes)
    summary = admin.call("surveys/one", id=again)["summary"]
    timed(f"{len(fixes)} fixes judged", lambda: admin.call("stages/close", seen=summary))
    return again, states


def check_fixes(admin, survey, states):
    beside = timed("fixes read", lambda: admin.call("fix_list/in_results", survey_id=survey))
    findings = [finding for area in beside["by_area"].values() for finding in area.values()]
    assert {it["id"]: it["state"] for finding in findings for it in finding["fixes"]} == states

    page = timed("listed", lambda: admin.call("fix_list/list", filter=None, page=1, page_size=25))
    assert page["total"] == len(states) and [len(it["history"]) for it in page["rows"]] == [3] * 25
    assert signed_in("engineer-0").call("fix_list/workload")["open"] == [*states.values()].count("open")


def check_last_time(admin, survey, again):
    first = admin.call("surveys/one", id=survey)["body"]["results"]["findings"]
    assert all(it.get("last_time") is None for it in first)
    said = {(it["area_id"], it["question"]): it for it in first}

    page = timed("last time read", lambda: admin.call("surveys/one", id=again))
    findings = page["body"]["results"]["findings"]
    assert len(findings) == sum(it["yes_count"] > 0 for it in first)
    for finding in findings:
        was = said[finding["area_id"], finding["question"]]
        figures = {name: was[name] for name in ["question_id", "yes_count", "replies", "reported"]}
        assert finding["last_time"] == {
            "said": {"title": "Whole mine", "reading": {"survey_id": survey, **figures}},
            "change": finding["reported"] - was["reported"],
        }


def restart(server):
    server.kill()
    server.wait()
    return start_server()


server = start_server()
try:
    survey, surprises, crews = run_survey(signed_in("admin"))
    server = restart(server)
    check_results(signed_in("admin"), survey, surprises)
    again, states = follow_fixes(signed_in("admin"), survey, crews)
    server = restart(server)
    check_fixes(signed_in("admin"), again, states)
    check_last_time(signed_in("admin"), survey, again)
finally:
    server.kill()
    server.wait()
