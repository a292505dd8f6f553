"""Runs the built server for the scripts in this folder, and records its catalog and asks it questions as staff."""
import contextlib, json, os, subprocess, time, urllib.error, urllib.request
from concurrent.futures import ThreadPoolExecutor

TOKEN = "the-admin-token-for-scripts"


def call(method, path, body=None):
    data = None if body is None else json.dumps(body, ensure_ascii=False, separators=(",", ":")).encode()
    headers = {"authorization": "Bearer " + TOKEN, "content-type": "application/json"}
    request = urllib.request.Request(os.environ["URL"] + path, data, headers, method=method)
    try:
        with urllib.request.urlopen(request, timeout=120) as reply:
            return reply.status, json.loads(reply.read() or "null")
    except urllib.error.HTTPError as refusal:
        return refusal.code, json.loads(refusal.read())


def change(method, path, body=None):
    status, answer = call(method, path, body)
    assert status == 204, (method, path, status, answer)


def put_font(family, style, characters, attachments=()):
    """Each of the attachments is a list of bases and a list of marks."""
    groups = [{"bases": bases, "marks": marks} for bases, marks in attachments]
    change("PUT", f"/families/{family}/fonts/{style}", {"characters": characters, "attachments": groups})


def delete_font(family, style):
    change("DELETE", f"/families/{family}/fonts/{style}")


def put_language(tag, letters, equivalents=(), name=None):
    change("PUT", f"/languages/{tag}", {"name": name or tag, "letters": letters, "equivalents": equivalents})


def delete_language(tag):
    change("DELETE", f"/languages/{tag}")


def in_parallel(action, items):
    """Runs the action on each item, from four clients at once, and returns the results in order."""
    with ThreadPoolExecutor(4) as clients:
        return list(clients.map(action, items))


def ask(what, method, path, body=None):
    began = time.time()
    status, answer = call(method, path, body)
    print(f"{what}: {status} in {time.time() - began:.1f} s", flush=True)
    assert status == 200, answer
    return answer


def wait_until_up():
    for _ in range(600):
        try:
            return urllib.request.urlopen(os.environ["URL"] + "/healthz").close()
        except OSError:
            time.sleep(0.1)
    raise SystemExit("the server didn't start")


@contextlib.contextmanager
def running():
    with open("server.log", "w") as log:
        server = subprocess.Popen([os.environ["PROGRAM"]], env={**os.environ, "ADMIN_TOKEN": TOKEN}, stderr=log)
    try:
        wait_until_up()
        yield server
    finally:
        server.terminate()
        server.wait()
