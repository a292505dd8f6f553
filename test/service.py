"""Runs the built server for the scripts in this folder, and calls it as staff."""
import contextlib, json, os, subprocess, time, urllib.error, urllib.request

TOKEN = "the-admin-token-for-scripts"


def call(method, path, body=None):
    data = None if body is None else json.dumps(body, ensure_ascii=False, separators=(",", ":")).encode()
    headers = {"authorization": "Bearer " + TOKEN, "content-type": "application/json"}
    request = urllib.request.Request(os.environ["URL"] + path, data, headers, method=method)
    try:
        with urllib.request.urlopen(request, timeout=120) as reply:
            return reply.status, json.loads(reply.read() or "null")
    except urllib.error.HTTPError as refusal:
        return refusal.code, json.loads(refusal.read())


def ask(what, method, path, body=None):
    began = time.time()
    status, answer = call(method, path, body)
    print(f"{what}: {status} in {time.time() - began:.1f} s", flush=True)
    assert status == 200, answer
    return answer


def wait_until_up():
    for _ in range(600):
        try:
            return urllib.request.urlopen(os.environ["URL"] + "/healthz").close()
        except OSError:
            time.sleep(0.1)
    raise SystemExit("the server didn't start")


@contextlib.contextmanager
def running():
    with open("server.log", "w") as log:
        server = subprocess.Popen([os.environ["PROGRAM"]], env={**os.environ, "ADMIN_TOKEN": TOKEN}, stderr=log)
    try:
        wait_until_up()
        yield server
    finally:
        server.terminate()
        server.wait()
