#!/usr/bin/env python3
"""Runs the built server at large sizes, with the longest titles, texts and messages. It tries a
help center that has many articles, and then articles that have long histories."""
import http.client
import json
import os
import re
import subprocess
import tempfile
import time
from collections import namedtuple
from concurrent.futures import ThreadPoolExecutor
from contextlib import contextmanager
from pathlib import Path

PASSWORD = "a-password"
REASONS = ["outdated", "unclear", "missing_step", "did_not_work", "off_topic"]
TIME_LIMIT = 0.5  # seconds


class Client:
    cookie = ""

    def call(self, export, **arguments):
        connection = http.client.HTTPConnection("127.0.0.1", int(os.environ["PORT"]), timeout=60)
        headers = {"content-type": "application/json", "cookie": self.cookie}
        connection.request("POST", f"/_calls/{export}", json.dumps(arguments), headers)
        reply = connection.getresponse()
        body = reply.read()
        connection.close()
        assert reply.status == 200, (export, reply.status, body)
        if cookies := reply.headers.get_all("set-cookie"):
            self.cookie = "; ".join(cookie.split(";")[0] for cookie in cookies)
        return json.loads(body)

    def call_and_print_time(self, export, **arguments):
        """Never fails for being slow."""
        start = time.monotonic()
        result = self.call(export, **arguments)
        print(f"{export}: {1000 * (time.monotonic() - start):.0f} ms")
        return result

    def query_within_limit(self, export, **arguments):
        """Fails if it's slow. It goes by the best of three, since other tests share the machine."""
        times = []
        for _ in range(3):
            start = time.monotonic()
            result = self.call(export, **arguments)
            times.append(time.monotonic() - start)
        print(f"{export}: {1000 * min(times):.0f} ms")
        assert min(times) < TIME_LIMIT, f"{export} took {min(times):.1f} s"
        return result


def wait_for(log, pattern):
    for _ in range(600):
        if found := re.search(pattern, log.read_text()):
            return found
        time.sleep(0.1)
    raise TimeoutError(f"{pattern} isn't in the log:\n{log.read_text()[-2000:]}")


@contextmanager
def server(folder):
    log = Path(folder, "log")
    settings = {
        "DATA": f"{folder}/data",
        "SMTP": "log",
        "ADMIN_EMAIL": "admin@example.com",
        "ADMIN_PASSWORD": PASSWORD,
    }
    with log.open("w") as output:
        program = os.environ["PROGRAM"]
        process = subprocess.Popen(program, env=os.environ | settings, stdout=output, stderr=output)
    try:
        wait_for(log, r"ready \d+")
        yield log
    finally:
        process.kill()
        process.wait()


def signed_in_admin():
    admin = Client()
    admin.call("account/sign_in", email="admin@example.com", password=PASSWORD)
    return admin


def joined(log, name):
    reader = Client()
    details = {"name": name, "email": f"{name}@example.com", "password": PASSWORD}
    reader.call("account/join", code=None, **details)
    # Another request may log a line between the mail's address and its code.
    code = wait_for(log, rf"(?s){name}@example\.com.*? mail: +(\w+-\w+-\w+)\n")[1]
    reader.call("account/join", code=code, **details)
    return reader


def content(version):
    """The text ends in the version's number, so each version has its own words."""
    return {"title": "🛟" * 100, "topic": "é" * 40, "body": str(version).rjust(10_000, "🛟")}


def rewrite(writer, article, version, cures):
    was = {"content": content(version - 1), "cures": [], "note": ""}
    now = {"content": content(version), "cures": cures, "note": ""}
    writer.call("writing/rewrite", id=article, change={"was": was, "now": now})


def first_page(size):
    return {"search": "", "filter": "", "sort": "", "page": 1, "page_size": size}


def start_conversations(writer, article, count):
    """Writes on the article's newest complaints, and returns them."""
    complaints = writer.call("complaints/list", id=article, query=first_page(count))["rows"]
    for complaint in complaints:
        grounds = {"reason": complaint["reason"], "comment": complaint["comment"]}
        seen = {"id": article, "version": complaint["version"], "number": complaint["number"]}
        writer.call("conversations/start", seen=seen | {"grounds": grounds}, text="🛟" * 500)
    return complaints


# ## Many articles

ARTICLES, VERSIONS, READERS = 200, 3, 5
MAX_MESSAGES = 50


def add_article(writer, readers):
    """The first reader finds every version unclear, and the rest find it outdated. Each rewrite
    ticks "outdated"."""
    article = writer.call("writing/publish", content=content(1))
    for version in range(1, VERSIONS + 1):
        if version > 1:
            rewrite(writer, article, version, ["outdated"])
        for reader in readers:
            answer = {"failed": "unclear" if reader is readers[0] else "outdated"}
            verdict = {"version": version, "answer": answer, "comment": "🛟" * 500}
            reader.call("verdicts/give", article_id=article, **verdict)


def check_lists(writer, reader):
    """Returns the id of the first article in the ranking."""
    ranked = writer.call_and_print_time("ranking/articles")
    # Every "unclear" stands. So does each "outdated" on the last version, which flags that reason.
    standing = VERSIONS + (READERS - 1)
    assert [(row["standing"], row["flags"]) for row in ranked] == [(standing, 1)] * ARTICLES
    [shelf] = Client().call_and_print_time("library/shelves", search=str(VERSIONS))
    assert len(shelf["articles"]) == ARTICLES
    assert len(reader.call_and_print_time("verdicts/mine")) == ARTICLES * VERSIONS
    return ranked[0]["id"]


def check_full_conversations(writer, readers, article):
    """Each complaint about the article gets a writer's message, and its reader sends the rest."""
    count = VERSIONS * READERS
    assert len(start_conversations(writer, article, count)) == count

    def fill(reader):
        for version in range(1, VERSIONS + 1):
            own = {"article_id": article, "version": version}
            for _ in range(MAX_MESSAGES - 1):
                reader.call("own_conversations/reply", text="🛟" * 500, **own)

    with ThreadPoolExecutor(READERS) as pool:
        list(pool.map(fill, readers))
    assert len(writer.query_within_limit("conversations/waiting")) == count
    listed = writer.query_within_limit("conversations/list", id=article)
    assert [row["messages"] for row in listed] == [MAX_MESSAGES] * count
    assert readers[0].query_within_limit("own_conversations/unopened") == VERSIONS
    own = readers[0].query_within_limit("own_conversations/thread", article_id=article, version=1)
    assert own["transcript"]["is_full"]


def try_many_articles(folder):
    """Fills the server from several threads at once, and checks it after a restart."""
    with server(folder) as log, ThreadPoolExecutor(8) as pool:
        admin = signed_in_admin()
        readers = [joined(log, f"reader{number}") for number in range(READERS)]
        list(pool.map(lambda _: add_article(admin, readers), range(ARTICLES)))

    with server(folder):
        article = check_lists(admin, readers[0])
        check_full_conversations(admin, readers, article)


# ## Long histories

LAST_VERSION = 200
PAGE_SIZE = 25

# Each version gets these answers, from the same readers in the same order.
PER_REASON = 10
COMPLAINTS = [{"failed": reason} for reason in REASONS] * PER_REASON
ANSWERS = ["helpful"] * 50 + COMPLAINTS

# What the report says of one tick. `verdicts` counts those that tested it.
Cure = namedtuple("Cure", "set_aside raised_again verdicts")


def expected_cures(versions_before, versions_tested):
    """For a version that ticks every reason. It sets aside the complaints about `versions_before`
    versions, and is tested by the verdicts on `versions_tested`, until the next one to tick."""
    cure = Cure(
        set_aside=PER_REASON * versions_before,
        raised_again=PER_REASON * versions_tested,
        verdicts=len(ANSWERS) * versions_tested,
    )
    return [cure] * len(REASONS)


def rate(readers, article, version):
    def give(reader, answer):
        reader.call("verdicts/give", article_id=article, version=version, answer=answer, comment="")

    with ThreadPoolExecutor(8) as pool:
        list(pool.map(give, readers, ANSWERS))


def add_long_history(writer, readers, ticked):
    """Each version is rated. Those in `ticked` tick every reason."""
    article = writer.call("writing/publish", content=content(1))
    for version in range(1, LAST_VERSION + 1):
        if version > 1:
            rewrite(writer, article, version, REASONS if version in ticked else [])
        rate(readers, article, version)
    return article


def check_conversations(writer, article):
    newest = start_conversations(writer, article, PAGE_SIZE)[0]
    assert len(writer.query_within_limit("conversations/list", id=article)) == PAGE_SIZE
    writer.query_within_limit(
        "conversations/thread", id=article, version=LAST_VERSION, number=newest["number"]
    )
    listed = writer.query_within_limit("complaints/list", id=article, query=first_page(PAGE_SIZE))
    assert [row["has_conversation"] for row in listed["rows"]] == [True] * PAGE_SIZE


def check_other_queries_are_quick(writer, reader, article):
    writer.query_within_limit("ranking/articles")
    writer.query_within_limit("writing/brief", id=article)
    writer.query_within_limit("writing/all_comments", id=article, reason="unclear")
    reader.query_within_limit("library/article", id=article)
    reader.query_within_limit("verdicts/ballot", article_id=article)
    reader.query_within_limit("verdicts/mine")
    reader.query_within_limit("own_conversations/unopened")


def check_report(writer, article, expected):
    """The last version ticked every reason, so just its complaints stand, and flag them all."""
    report = writer.query_within_limit("report/overview", id=article)
    summary = report["summary"]
    assert (summary["standing"], summary["flags"]) == (len(COMPLAINTS), len(REASONS))
    cures = [cure for version in report["versions"] for cure in version["cures"]]
    assert [Cure(it["set_aside"], it["raised_again"], it["verdicts"]) for it in cures] == expected


def standing_on(writer, article):
    return writer.call("report/overview", id=article)["summary"]["standing"]


def check_withdrawal(writer, readers, article):
    said = {"article_id": article, "version": LAST_VERSION, "answer": ANSWERS[-1], "comment": ""}
    readers[-1].call_and_print_time("verdicts/withdraw", seen=said)
    assert standing_on(writer, article) == len(COMPLAINTS) - 1


def check_going_back(writer, readers, article):
    """Version 1 has had every complaint, so going back to it cures none. Going back to a version
    that nobody rated cures them all."""
    assert writer.query_within_limit("going_back/plan", id=article, version=1)["ticks"] == []

    unrated, latest = LAST_VERSION + 1, LAST_VERSION + 2
    rewrite(writer, article, unrated, REASONS)
    rewrite(writer, article, latest, [])
    rate(readers, article, latest)
    plan = writer.query_within_limit("going_back/plan", id=article, version=unrated)
    assert [tick["standing"] for tick in plan["ticks"]] == [PER_REASON] * len(REASONS)
    repeated = REASONS * 2_000  # A caller may name a reason more than once.
    writer.call_and_print_time(
        "going_back/confirm", id=article, version=unrated, latest=latest, ticks=repeated
    )
    assert writer.call("library/article", id=article)["content"] == content(unrated)
    assert standing_on(writer, article) == 0


def try_long_history(writer, readers, ticked, cures):
    """`cures` is what the report should say of each tick, newest first."""
    article = add_long_history(writer, readers, ticked)
    check_conversations(writer, article)
    check_other_queries_are_quick(writer, readers[0], article)
    check_report(writer, article, cures)
    check_withdrawal(writer, readers, article)
    check_going_back(writer, readers, article)


def try_long_histories(folder):
    with server(folder) as log:
        admin = signed_in_admin()
        with ThreadPoolExecutor(4) as pool:
            names = [f"reader{number}" for number in range(len(ANSWERS))]
            readers = list(pool.map(lambda name: joined(log, name), names))

        # If every rewrite ticks, the report has the most cures to work out.
        rewrites = range(2, LAST_VERSION + 1)
        each = expected_cures(versions_before=1, versions_tested=1)
        try_long_history(admin, readers, ticked=rewrites, cures=each * len(rewrites))

        # If only the first and the last do, it's a long way from a verdict to the cures round it.
        between = len(range(2, LAST_VERSION))
        first = expected_cures(versions_before=1, versions_tested=between)
        last = expected_cures(versions_before=between, versions_tested=1)
        try_long_history(admin, readers, ticked=[2, LAST_VERSION], cures=last + first)


for trial in [try_many_articles, try_long_histories]:
    with tempfile.TemporaryDirectory() as folder:
        trial(folder)
