#!/usr/bin/env python3
"""Starts the built server on data that has twins, which differ only in their spacing.

No twins can be saved now, so saved_twins.tar.gz has the data folder that `save_twins` made with the
last release that could. To make it again, run this with --save and that release as PROGRAM.
"""
import sys
import tarfile
from datetime import date, timedelta
from pathlib import Path

from client import Refused, hire, signed_in, start_server

SAVED = Path(__file__).with_suffix(".tar.gz")
SOON = str(date.today() + timedelta(days=3))
HOT, HOT_TWIN = "Is it too hot?", "Is it  too hot?"
DUST, DUST_TWIN = "Is it dusty?", "Is it\u00a0dusty?"
AIR, AIR_TWIN = "Does the air feel still?", "Does the air feel  still?"


class Mine:
    """Has the admin run surveys of the north, which has ten miners. Joseph is its engineer."""

    def __init__(self):
        self.admin, self.joseph = signed_in("admin"), signed_in("joseph")
        self.north = next(it["id"] for it in self.admin.call("areas/list") if it["name"] == "North")

    def body(self, survey):
        return self.admin.call("surveys/one", id=survey)["body"]

    def draft(self, title, *texts, area_ids=None):
        setup = {"title": title, "area_ids": area_ids or [self.north], "min_replies": 3}
        survey = self.admin.call("drafts/create", setup=setup)
        for text in texts:
            self.admin.call("drafts/add_question", id=survey, wording={"topic": "heat", "text": text})
        return survey

    def predict(self, survey):
        plan = self.body(survey)["editor"]["plan"]
        self.admin.call("stages/ask_engineers", id=survey, seen=plan)
        was = [{"question_id": it["id"], "percent": None} for it in plan["questions"]]
        change = {"was": was, "now": [guess | {"percent": 20} for guess in was]}
        self.joseph.call("predictions/save", id=survey, area_id=self.north, change=change)
        return survey

    def ask_and_close(self, survey, yeses, replies):
        self.admin.call("stages/ask_crews", id=survey, last_day=SOON)
        for seat in range(replies):
            answers = [seat < count for count in yeses]
            signed_in(f"miner-{seat}").call("replies/send", id=survey, area_id=self.north, answers=answers)
        self.admin.call("stages/close", seen=self.admin.call("surveys/one", id=survey)["summary"])
        return survey

    def findings(self, survey):
        return {it["question"]: it for it in self.body(survey)["results"]["findings"]}

    def raise_fix(self, survey, question, text, target):
        owner = self.joseph.call("fix_list/workload")["owner_id"]
        return self.joseph.call(
            "fixes/raise",
            survey_id=survey,
            area_id=self.north,
            question_id=self.findings(survey)[question]["question_id"],
            proposal={"text": text, "owner_id": owner, "due": SOON, "target": target},
        )

    def raise_and_do(self, *terms):
        seen = {"id": self.raise_fix(*terms), "revision": 1}
        self.joseph.call("fixes/mark_done", seen=seen, note="Done")

    def states(self):
        rows = self.admin.call("fix_list/list", filter=None, page=1, page_size=25)["rows"]
        return {it["outline"]["text"]: it["outline"]["state"] for it in rows}

    def last_time(self, survey, question):
        last = self.findings(survey)[question]["last_time"]
        title, reading = last["said"]["title"], last["said"]["reading"]
        return title, reading["yes_count"], reading["replies"], last["change"]


def save_twins():
    admin = signed_in("admin")
    north, *_ = [admin.call("areas/add", name=it) for it in ["North", "North Face", "North  Face"]]
    hire(admin, "joseph", role="engineer")
    for seat in range(10):
        hire(admin, f"miner-{seat}", role="miner", area_id=north)

    mine = Mine()
    february = mine.predict(mine.draft("February", HOT, HOT_TWIN, DUST, DUST_TWIN, AIR))
    mine.ask_and_close(february, [8, 2, 3, 6, 8], 9)
    mine.raise_and_do(february, HOT, "Cooler", 30)
    mine.raise_and_do(february, HOT_TWIN, "Ice", 10)
    mine.raise_and_do(february, AIR, "Duct", 30)
    mine.ask_and_close(mine.predict(mine.draft("March", AIR_TWIN)), [0], 10)
    mine.predict(mine.draft("Under way", AIR_TWIN, AIR))
    mine.draft("Draft", HOT, HOT_TWIN)


def check_opens_whole(mine, surveys):
    areas = mine.admin.call("areas/list")
    assert sorted(it["name"] for it in areas) == ["North", "North  Face", "North Face"]
    yeses = {question: it["yes_count"] for question, it in mine.findings(surveys["February"]).items()}
    assert yeses == {HOT: 8, HOT_TWIN: 2, DUST: 3, DUST_TWIN: 6, AIR: 8}

    # Each twin shows its own fix, and doesn't point to the other's.
    beside = mine.admin.call("fix_list/in_results", survey_id=surveys["February"])["by_area"]
    for question, text in [(HOT, "Cooler"), (HOT_TWIN, "Ice")]:
        here = beside[mine.north][mine.findings(surveys["February"])[question]["question_id"]]
        assert [it["text"] for it in here["fixes"]] == [text] and here["obstacle"] == "here"

    # March gains its last time, but it has closed, so it gives no verdict.
    assert mine.last_time(surveys["March"], AIR_TWIN) == ("February", 8, 9, -889)
    assert mine.states() == {"Cooler": "done", "Ice": "done", "Duct": "done"}


def check_twin_areas(mine):
    ids = {it["name"]: it["id"] for it in mine.admin.call("areas/list")}
    twins = [ids["North Face"], ids["North  Face"]]
    draft = mine.draft("Both faces", HOT, area_ids=twins)
    mine.admin.call("stages/ask_engineers", id=draft, seen=mine.body(draft)["editor"]["plan"])
    sheets = mine.joseph.call("surveys/one", id=draft)["body"]["sheets"]
    assert sorted((it["area"], len(it["questions"])) for it in sheets) == [("North  Face", 1), ("North Face", 1)]

    twin = ids["North  Face"]
    mine.admin.call("areas/set_retired", id=twin, is_retired=True)
    mine.admin.call("areas/rename", id=twin, change={"was": "North  Face", "now": "Old North Face"})


def check_first_twin_counts(mine, surveys):
    april = mine.ask_and_close(mine.predict(mine.draft("April", HOT)), [2], 10)
    assert mine.last_time(april, HOT) == ("February", 8, 9, -689)
    assert mine.states() == {"Cooler": "worked", "Ice": "open", "Duct": "done"}

    # The fix was raised on the second twin's very text, to which nobody says yes.
    mine.ask_and_close(surveys["Under way"], [9, 0], 10)
    assert mine.states()["Duct"] == "open"


def check_fix_on_second_twin(mine, surveys):
    fix = mine.admin.call("fix_list/one", id=mine.raise_fix(surveys["February"], DUST_TWIN, "Spray", 50))
    original = fix["original"]["reading"]
    assert (original["yes_count"], original["replies"]) == (6, 9)
    refused = refusal(lambda: mine.raise_fix(surveys["February"], DUST, "Hose", 10))
    assert "already has an unfinished fix" in refused


def check_drafts(mine, surveys):
    copy = mine.admin.call("drafts/make_copy", id=surveys["Under way"])
    for draft, twin in [(surveys["Draft"], HOT_TWIN), (copy, AIR)]:
        problem = f"“{twin}” is in this survey twice. Remove or reword one."
        assert mine.body(draft)["editor"]["problem"] == problem
        assert problem in refusal(lambda: mine.predict(draft))

    question = mine.body(copy)["editor"]["plan"]["questions"][0]
    mine.admin.call("drafts/remove_question", id=copy, seen=question)
    mine.predict(copy)

    draft = surveys["Draft"]
    question = mine.body(draft)["editor"]["plan"]["questions"][1]
    change = {"was": question["wording"], "now": question["wording"] | {"text": "Is it humid?"}}
    mine.admin.call("drafts/update_question", id=draft, question_id=question["id"], change=change)
    mine.predict(draft)


def refusal(call):
    try:
        call()
    except Refused as refused:
        return str(refused)
    return ""


if "--save" in sys.argv:
    server = start_server()
    try:
        save_twins()
    finally:
        server.terminate()
        server.wait()
    with tarfile.open(SAVED, "w:gz") as saved:
        for path in sorted(Path("data").glob("state.*")):
            saved.add(path)
    sys.exit()

with tarfile.open(SAVED) as saved:
    saved.extractall()
server = start_server()
try:
    mine = Mine()
    surveys = {it["summary"]["title"]: it["summary"]["id"] for it in mine.admin.call("surveys/list")}
    check_opens_whole(mine, surveys)
    check_twin_areas(mine)
    check_first_twin_counts(mine, surveys)
    check_fix_on_second_twin(mine, surveys)
    check_drafts(mine, surveys)
finally:
    server.kill()
    server.wait()
