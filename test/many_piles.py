#!/usr/bin/env python3
"""However returns come to wait behind a held one, they add nothing to the cost of other work."""
import tempfile

from harness import STAFF, Client, correction, reply_to, server, submission, submit_all, suspension

PILE, TIMED = 5_000, 300
WRONG, RIGHT = "046454287", "046454286"
WITH_A_SENIOR = {**STAFF, "fay": {**STAFF["ann"], "senior": True}}


def work_through_the_pile(requests_for):
    examiner = Client("ann")
    for _ in range(PILE):
        for request in requests_for(examiner.ask("NEXT 0")["case"]):
            assert examiner.send(request) == "OK"


def filed_with_a_few_numbers_and_reasons():
    submit_all([submission(f"r{n}", f"{n % 5}", total=n % 2) for n in range(PILE)])


def amending_one_return():
    Client("office").ask(submission("original", WRONG))
    submit_all([submission(f"r{n}", WRONG, amends="original") for n in range(PILE)])


def amending_a_corrected_return():
    amending_one_return()
    examiner = Client("ann")
    case = examiner.ask("NEXT 0")["case"]
    assert examiner.send(correction(case, RIGHT)) == "OK"
    assert examiner.send(f"RESOLVE {case}") == "OK"


def amending_many_clean_returns():
    submit_all([submission(f"clean {n}", RIGHT, total=0) for n in range(PILE)])
    submit_all([submission(f"r{n}", RIGHT, amends=f"clean {n}") for n in range(PILE)])


def escalated():
    submit_all([submission(f"r{n}", "") for n in range(PILE)])
    work_through_the_pile(lambda case: [f"ESCALATE {case}"])


def corrected_to_one_number_and_back_from_suspension():
    submit_all([submission(f"r{n}", f"{n}") for n in range(PILE)])
    work_through_the_pile(lambda case: [correction(case, RIGHT), suspension(case, 3600, "Asked")])
    office = Client("office")
    for n in reversed(range(PILE)):
        assert office.send(reply_to(f"r{n}", "Answered")) == "OK"


def hold_every_taxpayer():
    holders = [Client("fay")]
    while holders[-1].send("NEXT 0") != "NONE":
        holders.append(Client("fay"))
    return holders


# A busy machine changes the desk's own time on the processor far less than the time that passes.
def ticks_used(desk):
    with open(f"/proc/{desk.pid}/stat") as stat:
        return sum(map(int, stat.read().rpartition(")")[2].split()[11:13]))


def ticks_for_other_work(desk, prefix):
    holders = hold_every_taxpayer()
    submit_all([submission(f"{prefix}{n}", f"{prefix}{n}") for n in range(TIMED)])
    examiner, start = holders[-1], ticks_used(desk)
    for _ in range(TIMED):
        assert examiner.send(f"RESOLVE {examiner.ask('NEXT 0')['case']}") == "OK"
    return ticks_used(desk) - start


slow = []
for pile_up in [filed_with_a_few_numbers_and_reasons, amending_one_return,
                amending_a_corrected_return, amending_many_clean_returns, escalated,
                corrected_to_one_number_and_back_from_suspension]:
    with tempfile.TemporaryDirectory(dir=".") as folder:
        with server(WITH_A_SENIOR, folder) as desk:
            with_none = ticks_for_other_work(desk, "before")
            pile_up()
            with_pile = ticks_for_other_work(desk, "after")
        with server(WITH_A_SENIOR, folder) as desk:
            restarted = ticks_for_other_work(desk, "restarted")
    if max(with_pile, restarted) > 3 * with_none + 20:
        slow.append(f"{pile_up.__name__}: {with_none} ticks, then {with_pile} and {restarted}")
assert not slow, "\n".join(slow)
