#!/usr/bin/env python3
"""Runs the largest inputs through the built server, and prints how long each request took.

Usage: PROGRAM=path/to/server slow/largest.py
"""
import hashlib, http.client, json, os, subprocess, tempfile, threading, time
from concurrent.futures import ThreadPoolExecutor

MAX_ITEMS = 100_000
MANY_DESTINATIONS = 10_000  # For whole branches. send_and_choose_everything gives one to every item.
MAX_FREEING_SECONDS = 300  # Past this, the server is taken to be stuck.
MAX_FILE_BYTES = 4 << 30
USUAL_FOLDER = "projects/2026/quarterly-reports"
LONGEST_FOLDER = "/".join(["d" * 15] * 61)
PORT = int(os.environ.get("PORT", 8391))
MANAGER = {"name": "meg", "password": "a long password"}
local, headers = threading.local(), {}


def send(method, path, body=None, more_headers={}):
    if not hasattr(local, "connection"):
        local.connection = http.client.HTTPConnection("127.0.0.1", PORT, timeout=300)
    if isinstance(body, dict):
        body, more_headers = json.dumps(body), {"content-type": "application/json"}
    local.connection.request(method, path, body, headers | more_headers)
    return local.connection.getresponse()


def call(status, *request):
    response = send(*request)
    body = response.read()
    assert response.status == status, (request[0], request[1][:80], response.status, body)
    return json.loads(body) if "json" in response.getheader("content-type", "") else body


def timed(label, status, *request):
    local.__dict__.clear()  # The server may have closed an idle connection.
    began = time.time()
    reply = call(status, *request)
    print(f"  {label}: {time.time() - began:.2f} s", flush=True)
    return reply


def fill(tree, paths, contents=None):
    contents = contents or (lambda _: tree)
    call(201, "POST", "/trees", {"name": tree})
    with ThreadPoolExecutor(16) as pool:
        list(pool.map(lambda path: call(201, "PUT", f"/trees/{tree}/files/{path}", contents(path)), paths))
    local.__dict__.clear()


def was_still_freeing(response):
    """Every 503 has the same body, so only the server's log says why this one was sent."""
    request = f"(request {response.getheader('x-request-id')})"
    for _ in range(50):
        with open(freeing_log.name) as lines:
            if request in lines.read():
                return True
        time.sleep(0.1)
    return False


def upload_diary(may_wait):
    """After a merge of identical files, their uploader gets 503 until the source's copies are freed."""
    deadline = time.time() + MAX_FREEING_SECONDS
    while True:
        response = send("PUT", "/trees/bystander/files/diary", "today")
        body = response.read()
        if response.status == 201:
            return
        assert may_wait and response.status == 503 and was_still_freeing(response), (response.status, body)
        assert time.time() < deadline, "the source's copies still haven't been freed"
        print("  an upload got 503 while the source's copies were freed", flush=True)
        local.__dict__.clear()


def wait_until_freed():
    local.__dict__.clear()
    upload_diary(may_wait=True)
    call(204, "DELETE", "/trees/bystander/files/diary")


def write_until_done(applying, frees_files):
    """The store drops a change that keeps another writer waiting for 10 s."""
    while not applying.done():
        call(201, "PUT", "/trees/bystander/folders/new")
        upload_diary(may_wait=frees_files)
        call(204, "DELETE", "/trees/bystander/folders/new")
        call(204, "DELETE", "/trees/bystander/files/diary")
        time.sleep(0.05)


def propose(source, target):
    return "/merges/" + call(201, "POST", "/merges", {"source": source, "target": target})["id"]


def send_branches(address, destinations):
    with ThreadPoolExecutor(16) as pool:
        list(pool.map(lambda at: call(204, "PUT", f"{address}/destinations/{at}", {"to": destinations[at]}), destinations))
    local.__dict__.clear()


def merge(source, target, choice, address=None):
    address = address or propose(source, target)
    call(204, "PUT", f"{address}/choices/", {"choice": choice})
    timed("browse", 200, "GET", f"/trees/{source}/folders/?limit=1000")
    timed("list clashes", 200, "GET", f"{address}/clashes?limit=1000")
    timed("search all clashes", 200, "GET", f"{address}/clashes?undecided=true")
    timed("preview", 201, "POST", f"{address}/previews")
    preview = timed("preview again", 201, "POST", f"{address}/previews")["preview"]
    timed("search the preview", 200, "GET", f"{address}/previews/{preview['id']}/items?outcome=skipped")
    frees_files = preview["source_files"]["identical"] > 0
    with ThreadPoolExecutor(2) as pool:
        applying = pool.submit(timed, "apply", 200, "POST", f"{address}/previews/{preview['id']}/apply")
        writing = pool.submit(write_until_done, applying, frees_files)
        slowest = 0
        while not applying.done():
            local.__dict__.clear()  # A new connection may be given to any core.
            began = time.time()
            call(200, "GET", "/trees")
            slowest = max(slowest, time.time() - began)
            time.sleep(0.05)
        applied_at = time.time()
        applying.result(), writing.result()
    print(f"  slowest read meanwhile: {slowest:.2f} s", flush=True)
    if frees_files:
        wait_until_freed()
        print(f"  wait to upload again: {time.time() - applied_at:.2f} s", flush=True)
    return preview["source_files"]


def names_by_old_path(address):
    """Pages through a folder, with the largest pages, and always by its old address."""
    names, query, began = [], "?limit=1000", time.time()
    while True:
        redirect = send("GET", address + query)
        redirect.read()
        page = call(200, "GET", redirect.getheader("location"))
        names += [item["name"] for item in page["items"]]
        assert len(names) <= MAX_ITEMS
        if "next" not in page:
            print(f"  page through an old path: {time.time() - began:.2f} s", flush=True)
            return names
        query = f"?limit=1000&from={page['next']}"


def merge_full_trees(name, folder):
    """Every file conflicts, and the result is then merged again as one full tree."""
    print(f"{name} paths:", flush=True)
    count = MAX_ITEMS // 2 - 70
    paths = [f"{folder}/{i}.txt" for i in range(count)]
    a, b, c = (f"{name}-{letter}" for letter in "abc")
    fill(a, paths), fill(b, paths), fill(c, [])
    assert merge(a, b, "prefer_source")["moved"] == count
    assert merge(b, c, "keep_both")["moved"] == 2 * count
    response = send("GET", f"/trees/{a}/files/{paths[-1]}")
    response.read()
    assert call(200, "GET", response.getheader("location")) == a.encode()
    assert names_by_old_path(f"/trees/{a}/folders/{folder}") == sorted(f"{i}.txt" for i in range(count))


def merge_identical_trees():
    print("identical trees of the longest paths:", flush=True)
    paths = [f"{LONGEST_FOLDER}/{i}.txt" for i in range(MAX_ITEMS - 70)]
    fill("twin-a", paths, lambda _: "same"), fill("twin-b", paths, lambda _: "same")
    assert merge("twin-a", "twin-b", "keep_both")["identical"] == len(paths)


def merge_onto_old_links():
    """The tree twin-a has been merged away, so each of these files meets a link."""
    print("old links at the longest paths:", flush=True)
    paths = [f"{LONGEST_FOLDER}/{i}.txt" for i in range(MAX_ITEMS - 70)]
    fill("relinked", paths)
    assert merge("relinked", "twin-a", "keep_both")["renamed"] == len(paths)
    response = send("GET", f"/trees/twin-a/files/{paths[-1]}")
    response.read()
    assert call(200, "GET", response.getheader("location")) == b"same"


def count_entries(address, key):
    count, query, began = 0, "?limit=1000", time.time()
    while True:
        page = call(200, "GET", f"{address}/{key}{query}")
        count += len(page[key])
        if "next" not in page:
            print(f"  page through {count} {key}: {time.time() - began:.2f} s", flush=True)
            return count
        query = f"?limit=1000&from={page['next']}"


def send_every_branch():
    """Each of the source's folders has another name in the target, and every file is different."""
    print("full trees of the longest paths, with 10,000 destinations:", flush=True)
    destinations = {f"{LONGEST_FOLDER}/ours-{i}": f"{LONGEST_FOLDER}/theirs-{i}" for i in range(MANY_DESTINATIONS)}
    count = MAX_ITEMS - MANY_DESTINATIONS - 70
    for tree, folders in [("sent-a", list(destinations)), ("sent-b", list(destinations.values()))]:
        paths = [f"{folders[i % MANY_DESTINATIONS]}/{i}.txt" for i in range(count)]
        fill(tree, paths, os.path.basename)
    address = propose("sent-a", "sent-b")
    assert count_entries(address, "copies") == count
    send_branches(address, destinations)
    assert count_entries(address, "destinations") == MANY_DESTINATIONS
    assert timed("search all copies", 200, "GET", f"{address}/copies") == {"copies": []}
    assert merge("sent-a", "sent-b", "keep_both", address)["identical"] == count


def send_to_new_folders():
    """The preview has few items, but their destinations need a full tree of folders."""
    print("few files, each sent to the bottom of its own folders:", flush=True)
    destinations = {f"{i}": f"{i}/{LONGEST_FOLDER}/file" for i in range(MAX_ITEMS // 63)}
    fill("deep-a", destinations), fill("deep-b", [])
    address = propose("deep-a", "deep-b")
    send_branches(address, destinations)
    assert merge("deep-a", "deep-b", "keep_both", address)["moved"] == len(destinations)

    print("10,000 such destinations, which don't fit unless they're skipped:", flush=True)
    destinations = {f"{i}": f"{i}/{LONGEST_FOLDER}/file" for i in range(MANY_DESTINATIONS)}
    fill("deep-c", destinations), fill("deep-d", [])
    address = propose("deep-c", "deep-d")
    send_branches(address, destinations)
    assert timed("refuse a preview", 409, "POST", f"{address}/previews")["error"] == "too_many_items"
    assert merge("deep-c", "deep-d", "skip", address)["skipped"] == len(destinations)


def send_and_choose_everything():
    """The merge's own rows come to more than a request's memory, so a list can't load them."""
    print("a destination and a choice on every item of a full tree of the longest paths:", flush=True)
    ours = "/".join(["s" * 15] * 63)
    files = [f"{ours}/{i:016}" for i in range(MAX_ITEMS - 70)]
    folders = [ours[:end] for end in range(15, len(ours) + 1, 16)]
    fill("every-a", files, lambda _: "x"), fill("every-b", ["x"], lambda _: "x")
    address = propose("every-a", "every-b")
    send_branches(address, {path: path.replace("s", "t") for path in folders + files})
    with ThreadPoolExecutor(16) as pool:
        list(pool.map(lambda at: call(204, "PUT", f"{address}/choices/{at}", {"choice": "keep_both"}), folders + files))
    for limit in [1, 1000]:
        assert timed(f"{limit} of the clashes", 200, "GET", f"{address}/clashes?limit={limit}") == {"clashes": []}
        page = timed(f"{limit} of the copies", 200, "GET", f"{address}/copies?limit={limit}")
        assert page["copies"][0] == {"path": files[0], "copy_at": "x"}
    assert count_entries(address, "copies") == len(files)
    assert merge("every-a", "every-b", "keep_both", address)["moved"] == len(files)


def make_folders():
    """By now the journal is large, and these writes have to help rewrite it."""
    print("two full trees of folders:", flush=True)
    for tree in ["folders-a", "folders-b"]:
        fill(tree, [])
        addresses = (f"/trees/{tree}/folders/{LONGEST_FOLDER}/{i}" for i in range(MAX_ITEMS - 70))
        with ThreadPoolExecutor(16) as pool:
            list(pool.map(lambda address: call(201, "PUT", address), addresses))
        local.__dict__.clear()
    merge("folders-a", "folders-b", "keep_both")


def delete_emptied_trees():
    """Each of the source's old paths has to be looked at, to be sure that it leads nowhere."""
    print("deleting a tree that has a full tree of old paths:", flush=True)
    paths = [f"{LONGEST_FOLDER}/{i}.txt" for i in range(MAX_ITEMS - 70)]
    fill("gone-a", paths), fill("gone-b", [])
    assert timed("refuse a full tree", 409, "DELETE", "/trees/gone-a")["error"] == "not_empty"
    merge("gone-a", "gone-b", "keep_both")
    assert timed("refuse for its links", 409, "DELETE", "/trees/gone-a")["error"] == "in_use"
    with ThreadPoolExecutor(16) as pool:
        list(pool.map(lambda path: call(204, "DELETE", f"/trees/gone-b/files/{path}"), paths))
    local.__dict__.clear()
    folder = LONGEST_FOLDER
    while folder:
        call(204, "DELETE", f"/trees/gone-b/folders/{folder}")
        folder = os.path.dirname(folder)
    timed("delete the target", 204, "DELETE", "/trees/gone-b")
    timed("delete the source", 204, "DELETE", "/trees/gone-a")


def send_largest_file():
    print("largest file:", flush=True)
    chunk, address = os.urandom(1 << 20), "/trees/big/files/big"
    call(201, "POST", "/trees", {"name": "big"})
    body = (chunk for _ in range(MAX_FILE_BYTES >> 20))
    stored = timed("upload", 201, "PUT", address, body, {"content-length": MAX_FILE_BYTES, "if-none-match": "*"})
    digest = hashlib.file_digest(send("GET", address), "sha256").hexdigest()
    assert stored["file"]["size"] == MAX_FILE_BYTES and stored["file"]["sha256"] == digest
    timed("delete", 204, "DELETE", address, None, {"if-match": f'"{digest}"'})


with tempfile.TemporaryDirectory() as data, tempfile.NamedTemporaryFile() as freeing_log:
    settings = {"PORT": str(PORT), "DATA": data}
    settings |= {"MANAGER_NAME": MANAGER["name"], "MANAGER_PASSWORD": MANAGER["password"]}
    server = subprocess.Popen(
        os.environ["PROGRAM"], env=os.environ | settings, stdout=subprocess.PIPE, stderr=subprocess.PIPE
    )
    # The whole log would have millions of lines. This ends when the server does.
    log_filter = subprocess.Popen(
        ["grep", "--text", "--line-buffered", "old files are still being freed"], stdin=server.stderr, stdout=freeing_log
    )
    try:
        server.stdout.readline()
        headers["authorization"] = "Bearer " + call(200, "POST", "/login", MANAGER)["token"]
        fill("bystander", [])
        merge_full_trees("usual", USUAL_FOLDER)
        merge_full_trees("longest", LONGEST_FOLDER)
        make_folders()
        merge_identical_trees()
        merge_onto_old_links()
        send_every_branch()
        send_to_new_folders()
        send_and_choose_everything()
        delete_emptied_trees()
        send_largest_file()
        print(next(line for line in open(f"/proc/{server.pid}/status") if "VmHWM" in line), end="")
    finally:
        server.terminate()
        server.wait()
        log_filter.wait()
