#!/usr/bin/env python3
"""Runs the built server with a very long thread, and checks a client's catch-up on it.

The fewest words are worked out here in another way, from the end of the thread backward.
The client catches up, and every summary that he relied on is corrected or withdrawn.
He's asked many questions, and sees or answers some of them. Those that he answered are edited.
Then he floods the thread, and the staff's screens and his own inbox still have to load.
"""
import http.client
import json
import os
import random
import re
import subprocess
import time

MESSAGES, SUMMARIES, EDITS, QUESTIONS = 3000, 300, 20, 600
PORT = int(os.environ["PORT"])
PASSWORD = "a-long-password"


class Person:
    def __init__(self):
        self.connection = http.client.HTTPConnection("127.0.0.1", PORT, timeout=60)
        self.headers = {"content-type": "application/json"}

    def send(self, export, **arguments):
        self.connection.request("POST", f"/_calls/{export}", json.dumps(arguments), self.headers)
        reply = self.connection.getresponse()
        return reply, reply.read()

    def call(self, export, **arguments):
        reply, body = self.send(export, **arguments)
        assert reply.status == 200, (export, reply.status, body)
        if cookies := reply.headers.get_all("set-cookie"):
            self.headers["cookie"] = "; ".join(cookie.split(";")[0] for cookie in cookies)
        return json.loads(body)


def signed_in(email):
    person = Person()
    person.call("account/sign_in", email=email, password=PASSWORD)
    return person


def wait_for_log(pattern):
    for _ in range(600):
        with open("server.log") as log:
            if found := re.search(pattern, log.read()):
                return found
        time.sleep(0.1)
    raise TimeoutError(pattern)


def invite_client(admin):
    admin.call("people/invite", name="Kenji", email="kenji@example.com", role="client")
    code = wait_for_log(r"/reset#([\w-]+)").group(1)
    Person().call("reset/set_password", code=code, password=PASSWORD)
    return signed_in("kenji@example.com")


def wording(words):
    return {"text": "word " * words}


def fill_thread(admin, project, rng):
    """Returns its id, each message's words, and the (first, last, words) of its current summaries."""
    # The first message is as long as one can be.
    lengths = [2000] + [rng.randint(1, 120) for _ in range(MESSAGES - 1)]
    opening = {"title": "Long", "wording": wording(lengths[0])}
    thread = admin.call("threads/start", project_id=project, opening=opening)
    for words in lengths[1:]:
        admin.call("messages/post", thread_id=thread, wording=wording(words))

    summaries = []
    for _ in range(SUMMARIES):
        first, words = rng.randint(1, MESSAGES), rng.randint(20, 600)
        last = min(MESSAGES, first + rng.randint(0, 50))
        draft = admin.call("drafting/begin", thread_id=thread, first=first, last=last, as_of=MESSAGES)
        admin.call("drafting/publish", thread_id=thread, draft_id=draft, seen=MESSAGES, text="gist " * words)
        summaries.append((first, last, words))

    for number in rng.sample(range(2, MESSAGES + 1), EDITS):
        change = {"was": wording(lengths[number - 1]), "now": wording(lengths[number - 1] + 1)}
        admin.call("messages/reword", thread_id=thread, number=number, change=change)
        lengths[number - 1] += 1
        summaries = [it for it in summaries if not it[0] <= number <= it[1]]

    return thread, lengths, summaries


def fewest_words(lengths, summaries):
    from_here = {len(lengths) + 1: 0}
    for number in range(len(lengths), 0, -1):
        ways = [words + from_here[last + 1] for first, last, words in summaries if first <= number <= last]
        from_here[number] = min(ways + [lengths[number - 1] + from_here[number + 1]])
    return from_here[1]


def timed(person, export, **arguments):
    began = time.monotonic()
    result = person.call(export, **arguments)
    print(f"{export}: {1000 * (time.monotonic() - began):.0f} ms")
    return result


def retract(admin, client, thread, lengths):
    """The client catches up. Every other summary that he had is corrected, and the rest withdrawn."""
    screen = client.call("catch_up/open", thread_id=thread)
    timed(client, "catch_up/finish", thread_id=thread, seen=screen["newest"], noted=screen["noted"])
    relied_on = set(screen["noted"]["summary_ids"])
    published = admin.call("coverage/of_thread", thread_id=thread)["summaries"]
    wrong = [it for it in published if it["id"] in relied_on]
    others = [it for it in published if it["id"] not in relied_on and not it["edited"]]
    assert len(wrong) > 50, len(wrong)

    for summary in wrong[::2]:
        draft = admin.call("drafting/revise", thread_id=thread, summary_id=summary["id"])
        admin.call(
            "drafting/publish",
            thread_id=thread,
            draft_id=draft,
            seen=screen["newest"],
            replaces=summary["id"],
            text="true " * 2000,
            is_wrong=True,
        )
    for summary in wrong[1::2]:
        admin.call("summaries/withdraw", thread_id=thread, summary_id=summary["id"], is_wrong=True)

    corrected, unread = (
        {number for it in part for number in range(it["first"], it["last"] + 1)}
        for part in (wrong[::2], wrong[1::2])
    )
    left = [words if number in unread - corrected else 0 for number, words in enumerate(lengths, 1)]
    rest = fewest_words(left, [(it["first"], it["last"], it["words"]) for it in others])
    backlog = timed(client, "catch_up/open", thread_id=thread)["backlog"]
    assert (backlog["corrections"], backlog["unread"]) == (len(wrong), len(unread)), backlog
    assert backlog["words_to_read"] == 2000 * len(wrong[::2]) + rest, backlog


def ask(admin, client, thread):
    """The client answers every third question, and catches up on the first half of them."""
    question = {"text": "Well?", "asked_id": client.call("account/me")["id"]}
    numbers = range(MESSAGES + 1, MESSAGES + QUESTIONS + 1)
    for _ in numbers:
        admin.call("messages/post", thread_id=thread, wording=question)
    for number in numbers[::3]:
        client.call("messages/mark_answered", thread_id=thread, seen={"number": number, "version": number + EDITS})
    last_seen = MESSAGES + QUESTIONS // 2
    client.call("catch_up/finish", thread_id=thread, seen=last_seen + EDITS)

    left = [number for number in numbers if number not in numbers[::3]]
    expected = [(it, "not_seen") for it in left if it > last_seen] + [(it, "seen") for it in left if it <= last_seen]
    assert [(it["number"], it["status"]) for it in timed(admin, "inbox/open")["waiting_on"]] == expected


def ask_again(admin, client, thread):
    """Edits each question that the client answered, with most of the allowance that is left."""
    was = {"text": "Well?", "asked_id": client.call("account/me")["id"]}
    answered = range(MESSAGES + 1, MESSAGES + QUESTIONS + 1, 3)
    for number in answered:
        change = {"was": was, "now": was | wording(100)}
        admin.call("messages/reword", thread_id=thread, number=number, change=change)

    timed(client, "catch_up/open", thread_id=thread)
    asked = [it["message"] for it in timed(client, "inbox/open")["questions"]]
    assert [it["number"] for it in asked if it.get("text_before") == "Well?"] == list(answered)


def flood(client, thread, asked_id):
    """Asks the largest question that there can be, until it's refused or there are 160 MB of it.

    Returns how many were accepted.
    """
    largest = {"text": "🙂" * 10_000, "asked_id": asked_id}
    for sent in range(4000):
        reply, body = client.send("messages/post", thread_id=thread, wording=largest)
        if reply.status != 200:
            assert reply.status == 400 and b"in one day" in body, (reply.status, body)
            return sent
    return 4000


def check():
    wait_for_log("ready")
    admin = signed_in("admin@example.com")
    client = invite_client(admin)
    project = admin.call("projects/create", name="Website")
    admin.call("projects/add_member", id=project, person_id=client.call("account/me")["id"])
    thread, lengths, summaries = fill_thread(admin, project, random.Random(1))

    backlog = timed(client, "catch_up/open", thread_id=thread)["backlog"]
    assert backlog["unread"] == MESSAGES and backlog["words_in_full"] == sum(lengths), backlog
    assert backlog["words_to_read"] == fewest_words(lengths, summaries), backlog
    assert timed(client, "inbox/open")["threads"][0]["backlog"] == backlog
    assert timed(admin, "coverage/of_thread", thread_id=thread)["readers"][1]["backlog"] == backlog

    retract(admin, client, thread, lengths)
    ask(admin, client, thread)
    ask_again(admin, client, thread)
    sent = flood(client, thread, admin.call("account/me")["id"])
    assert [it["status"] for it in timed(client, "inbox/open")["waiting_on"]] == ["withheld"] * sent
    timed(admin, "inbox/open")
    timed(admin, "inbox/in_project", project_id=project)
    timed(admin, "catch_up/open", thread_id=thread)
    timed(admin, "coverage/of_thread", thread_id=thread)


settings = {"ADMIN_EMAIL": "admin@example.com", "ADMIN_PASSWORD": PASSWORD, "SMTP": "log"}
with open("server.log", "w") as log:
    server = subprocess.Popen([os.environ["PROGRAM"]], env=os.environ | settings, stdout=log, stderr=log)
    try:
        check()
    finally:
        server.terminate()
        server.wait()
