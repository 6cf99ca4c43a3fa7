#!/usr/bin/env python3
"""Fills the built server with the longest articles and comments, from several readers at once.
Then it restarts the server, checks the ranking, and fills some conversations. Last, it times each
query about articles that have long histories, and takes them back to earlier versions."""
import http.client
import json
import os
import re
import subprocess
import tempfile
import time
from concurrent.futures import ThreadPoolExecutor
from contextlib import contextmanager
from pathlib import Path

ARTICLES, VERSIONS, READERS = 200, 3, 5
PASSWORD = "a-password"
REASONS = ["outdated", "unclear", "missing_step", "did_not_work", "off_topic"]


class Client:
    cookie = ""

    def call(self, export, **arguments):
        connection = http.client.HTTPConnection("127.0.0.1", int(os.environ["PORT"]), timeout=60)
        headers = {"content-type": "application/json", "cookie": self.cookie}
        connection.request("POST", f"/_calls/{export}", json.dumps(arguments), headers)
        reply = connection.getresponse()
        body = reply.read()
        connection.close()
        assert reply.status == 200, (export, reply.status, body)
        if cookies := reply.headers.get_all("set-cookie"):
            self.cookie = "; ".join(cookie.split(";")[0] for cookie in cookies)
        return json.loads(body)

    def timed(self, export, **arguments):
        start = time.monotonic()
        result = self.call(export, **arguments)
        print(f"{export}: {1000 * (time.monotonic() - start):.0f} ms")
        return result

    def quick(self, export, **arguments):
        """Goes by the best of three calls, since other tests share the machine."""
        times = []
        for _ in range(3):
            start = time.monotonic()
            result = self.call(export, **arguments)
            times.append(time.monotonic() - start)
        print(f"{export}: {1000 * min(times):.0f} ms")
        assert min(times) < 0.5, f"{export} took {min(times):.1f} s"
        return result


def wait_for(log, pattern):
    for _ in range(600):
        if found := re.search(pattern, log.read_text()):
            return found
        time.sleep(0.1)
    raise TimeoutError(f"{pattern} isn't in the log:\n{log.read_text()[-2000:]}")


@contextmanager
def server(folder):
    log = Path(folder, "log")
    settings = {
        "DATA": f"{folder}/data",
        "SMTP": "log",
        "ADMIN_EMAIL": "admin@example.com",
        "ADMIN_PASSWORD": PASSWORD,
    }
    with log.open("w") as output:
        program = os.environ["PROGRAM"]
        process = subprocess.Popen(program, env=os.environ | settings, stdout=output, stderr=output)
    try:
        wait_for(log, r"ready \d+")
        yield log
    finally:
        process.kill()
        process.wait()


def joined(log, name):
    reader = Client()
    details = {"name": name, "email": f"{name}@example.com", "password": PASSWORD}
    reader.call("account/join", code=None, **details)
    # Another request may log a line between the mail's address and its code.
    code = wait_for(log, rf"(?s){name}@example\.com.*? mail: +(\w+-\w+-\w+)\n")[1]
    reader.call("account/join", code=code, **details)
    return reader


def content(version):
    return {"title": "🛟" * 100, "topic": "é" * 40, "body": str(version).rjust(10_000, "🛟")}


def rewrite(writer, article, version, cures):
    was = {"content": content(version - 1), "cures": [], "note": ""}
    now = {"content": content(version), "cures": cures, "note": ""}
    writer.call("writing/rewrite", id=article, change={"was": was, "now": now})


def add_article(writer, readers):
    """The first reader finds every version unclear, and the rest find it outdated."""
    article = writer.call("writing/publish", content=content(1))
    for version in range(1, VERSIONS + 1):
        if version > 1:
            rewrite(writer, article, version, ["outdated"])
        for reader in readers:
            answer = {"failed": "unclear" if reader is readers[0] else "outdated"}
            verdict = {"version": version, "answer": answer, "comment": "🛟" * 500}
            reader.call("verdicts/give", article_id=article, **verdict)


def start_conversations(writer, article, count):
    """Writes on the article's newest complaints, and returns them."""
    query = {"search": "", "filter": "", "sort": "", "page": 1, "page_size": count}
    complaints = writer.call("complaints/list", id=article, query=query)["rows"]
    for complaint in complaints:
        grounds = {"reason": complaint["reason"], "comment": complaint["comment"]}
        seen = {"id": article, "version": complaint["version"], "number": complaint["number"]}
        writer.call("conversations/start", seen=seen | {"grounds": grounds}, text="🛟" * 500)
    return complaints


def check_full_conversations(writer, readers, article):
    """Each complaint about the article gets 50 of the longest messages."""
    count = len(start_conversations(writer, article, VERSIONS * READERS))

    def fill(reader):
        for version in range(1, VERSIONS + 1):
            own = {"article_id": article, "version": version}
            for _ in range(49):
                reader.call("own_conversations/reply", text="🛟" * 500, **own)

    with ThreadPoolExecutor(READERS) as pool:
        list(pool.map(fill, readers))
    assert len(writer.quick("conversations/waiting")) == count == VERSIONS * READERS
    assert [row["messages"] for row in writer.quick("conversations/list", id=article)] == [50] * count
    assert readers[0].quick("own_conversations/unopened") == VERSIONS
    own = readers[0].quick("own_conversations/thread", article_id=article, version=1)
    assert own["transcript"]["is_full"]


def rate(readers, article, version):
    """The version helps 50 readers, and gets 10 complaints for each reason."""
    answers = ["helpful"] * 50 + [{"failed": reason} for reason in REASONS] * 10

    def give(reader, answer):
        reader.call("verdicts/give", article_id=article, version=version, answer=answer, comment="")

    with ThreadPoolExecutor(8) as pool:
        list(pool.map(give, readers, answers))


def add_long_history(writer, readers, ticked):
    """Each of 200 versions is rated. Those in `ticked` tick every reason."""
    article = writer.call("writing/publish", content=content(1))
    for version in range(1, 201):
        if version > 1:
            rewrite(writer, article, version, REASONS if version in ticked else [])
        rate(readers, article, version)
    return article


def check_going_back(writer, readers, article):
    """Version 1 has had every complaint, so going back to it cures none. Version 201 has had none."""
    assert writer.quick("going_back/plan", id=article, version=1)["ticks"] == []
    rewrite(writer, article, 201, REASONS)
    rewrite(writer, article, 202, [])
    rate(readers, article, 202)
    plan = writer.quick("going_back/plan", id=article, version=201)
    assert [tick["standing"] for tick in plan["ticks"]] == [10] * 5
    repeated = REASONS * 2_000  # A caller may name a reason more than once.
    writer.timed("going_back/confirm", id=article, version=201, latest=202, ticks=repeated)
    assert writer.call("library/article", id=article)["content"] == content(201)
    assert writer.call("report/overview", id=article)["summary"]["standing"] == 0


def check_long_history(writer, readers, ticked):
    """Every query about the article has to be quick. Returns each tick's figures."""
    article = add_long_history(writer, readers, ticked)
    query = {"search": "", "filter": "", "sort": "", "page": 1, "page_size": 25}
    newest = start_conversations(writer, article, 25)[0]
    assert len(writer.quick("conversations/list", id=article)) == 25
    writer.quick("conversations/thread", id=article, version=200, number=newest["number"])
    writer.quick("writing/all_comments", id=article, reason="unclear")
    readers[0].quick("own_conversations/unopened")
    writer.quick("ranking/articles")
    listed = writer.quick("complaints/list", id=article, query=query)
    assert [row["has_conversation"] for row in listed["rows"]] == [True] * 25
    writer.quick("writing/brief", id=article)
    readers[0].quick("library/article", id=article)
    readers[0].quick("verdicts/ballot", article_id=article)
    readers[0].quick("verdicts/mine")
    report = writer.quick("report/overview", id=article)
    assert (report["summary"]["standing"], report["summary"]["flags"]) == (50, 5)
    said = {"article_id": article, "version": 200, "answer": {"failed": REASONS[-1]}, "comment": ""}
    readers[-1].timed("verdicts/withdraw", seen=said)
    assert writer.call("report/overview", id=article)["summary"]["standing"] == 49
    check_going_back(writer, readers, article)
    cures = [cure for version in report["versions"] for cure in version["cures"]]
    return [(cure["set_aside"], cure["raised_again"], cure["verdicts"]) for cure in cures]


with tempfile.TemporaryDirectory() as folder:
    admin = Client()
    with server(folder) as log, ThreadPoolExecutor(8) as pool:
        admin.call("account/sign_in", email="admin@example.com", password=PASSWORD)
        readers = [joined(log, f"reader{number}") for number in range(READERS)]
        list(pool.map(lambda _: add_article(admin, readers), range(ARTICLES)))

    with server(folder):
        ranked = admin.timed("ranking/articles")
        standing = VERSIONS + (READERS - 1)
        assert [(row["standing"], row["flags"]) for row in ranked] == [(standing, 1)] * ARTICLES
        [shelf] = Client().timed("library/shelves", search=str(VERSIONS))
        assert len(shelf["articles"]) == ARTICLES
        assert len(readers[0].timed("verdicts/mine")) == ARTICLES * VERSIONS
        check_full_conversations(admin, readers, ranked[0]["id"])

with tempfile.TemporaryDirectory() as folder, server(folder) as log:
    admin = Client()
    admin.call("account/sign_in", email="admin@example.com", password=PASSWORD)
    with ThreadPoolExecutor(4) as pool:
        readers = list(pool.map(lambda number: joined(log, f"reader{number}"), range(100)))
    assert check_long_history(admin, readers, range(2, 201)) == [(10, 10, 100)] * 199 * 5

    # With few ticks, it's a long way from a verdict to the cures on either side of it.
    figures = [(1_980, 10, 100)] * 5 + [(10, 1_980, 19_800)] * 5
    assert check_long_history(admin, readers, [2, 200]) == figures
