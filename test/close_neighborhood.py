#!/usr/bin/env python3
# Fills the built server with a close neighborhood, and reads it as the page would. A reader ticks
# 149 friends, who each tick 150 others. Each of 500 businesses is reviewed by 10 of those.
import http.client, json, os, re, subprocess, threading, time, uuid
from concurrent.futures import ThreadPoolExecutor

PORT = int(os.environ["PORT"])
FRIENDS = [f"Friend {i:03}" for i in range(149)]
REVIEWERS = [f"Reviewer {i:03}" for i in range(150)]
BUSINESSES = range(500)
this_thread = threading.local()


def post(cookie, export, **arguments):
    if not hasattr(this_thread, "connection"):
        this_thread.connection = http.client.HTTPConnection("127.0.0.1", PORT, timeout=60)
    this_thread.connection.request("POST", f"/_calls/{export}", json.dumps(arguments).encode(), {
        "Content-Type": "application/json",
        "Cookie": cookie,
        "Idempotency-Key": str(uuid.uuid4()),
        "Origin": f"http://127.0.0.1:{PORT}",
    })
    reply = this_thread.connection.getresponse()
    body = reply.read()
    assert reply.status == 200, f"{export} answered {reply.status}: {body[:200]}"
    return body, (reply.getheader("Set-Cookie") or "").split(";")[0]


def call(cookie, export, **arguments):
    return json.loads(post(cookie, export, **arguments)[0])


def wait_for(find):
    deadline = time.monotonic() + 30
    while not (found := find()):
        assert time.monotonic() < deadline, "the server's log never had it"
        time.sleep(0.02)
    return found


def logged(pattern):
    with open("server.log") as log:
        return re.search(pattern, log.read(), re.S)


def join(name):
    email = name.replace(" ", "").lower() + "@example.com"
    form = {"name": name, "email": email, "password": "a-long-password"}
    post("", "account/join", code=None, **form)
    code = wait_for(lambda: logged(re.escape(email) + r".*?\b(\w{4}-\w{4}-\w{4})\b"))[1]
    return post("", "account/join", code=code, **form)[1]


def reviews_of(business):
    return [(REVIEWERS[(business + 15 * i) % 150], 1 + (business + i * i) % 5) for i in range(10)]


def fill(pool):
    everyone = ["Reader"] + FRIENDS + REVIEWERS
    cookies = {name: join(name) for name in everyone}
    ids = {it["chain"]["name"]: it["chain"]["id"] for it in call(cookies["Reader"], "neighbors/list")}

    def tick(truster, names):
        for name in names:
            call(cookies[truster], "neighbors/set_trust", neighbor_id=ids[name], is_trusted=True)

    def list_and_review(business):
        details = {"name": f"Firm {business}", "trade": "plumber", "phone": "", "about": ""}
        id = call(cookies[REVIEWERS[business % 150]], "businesses/add", details=details)
        for name, stars in reviews_of(business):
            opinion = {"stars": stars, "job": "A leak", "comment": ""}
            call(cookies[name], "reviews/write", business_id=id, opinion=opinion)
        return id

    tick("Reader", reversed(FRIENDS))
    list(pool.map(lambda friend: tick(friend, REVIEWERS), FRIENDS))
    return cookies, list(pool.map(list_and_review, BUSINESSES))


def opened(cookie, export, **arguments):
    start = time.monotonic()
    body, _ = post(cookie, export, **arguments)
    seconds = time.monotonic() - start
    print(f"{export}: {len(body) // 1000} KB in {seconds:.2f} s")
    assert seconds < 5 and len(body) < 1_000_000
    return json.loads(body)


def check(cookies, business_ids):
    entries = {entry["id"]: entry for entry in opened(cookies["Reader"], "directory/list")}
    assert len(entries) == 500
    for business, id in enumerate(business_ids):
        verdict, reviews = entries[id]["verdict"], sorted(reviews_of(business))
        assert verdict["tenths"] == sum(stars for _, stars in reviews)
        assert verdict["reviewer_count"] == 10
        assert [(voice["chain"]["name"], voice["stars"]) for voice in verdict["voices"]] == reviews[:3]
        for voice in verdict["voices"]:
            assert [link["name"] for link in voice["chain"]["through"]] == FRIENDS[:3]
            assert voice["more_links"] == 146

    page = opened(cookies["Reader"], "businesses/page", id=business_ids[0])
    chains = [voice["chain"] for voice in page["verdict"]["voices"]]
    chains += [review["author"] for review in page["reviews"]]
    assert [[link["name"] for link in chain["through"]] for chain in chains] == [FRIENDS] * 20


if __name__ == "__main__":
    with open("server.log", "w") as log:
        settings = {**os.environ, "SMTP": "log", "DATA": "data", "STET_BEHIND_PROXY": "none"}
        server = subprocess.Popen([os.environ["PROGRAM"]], env=settings, stdout=log, stderr=log)
    try:
        wait_for(lambda: logged("listening"))
        with ThreadPoolExecutor(16) as pool:
            # This thread's own connection has been idle for so long that it may have been closed.
            pool.submit(check, *fill(pool)).result()
    finally:
        server.terminate()
        server.wait()
