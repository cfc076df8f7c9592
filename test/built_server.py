"""Starts the built server and calls it, for the scripts here and in slow/.

PROGRAM is the built server's full path, and PORT a free port.
"""
import http.client, json, os, subprocess, sys, tempfile, time


class Server:
    """Runs the server for the length of a `with` block, on an empty data folder."""

    def __init__(self, **settings):
        self.environment = os.environ | settings

    def __enter__(self):
        self.folder = tempfile.TemporaryDirectory()
        self.log = open(os.path.join(self.folder.name, "log"), "a+")
        self.start()
        return self

    def __exit__(self, failure, *_):
        self.kill()
        if failure:
            sys.stderr.write(self.end_of_log())
        self.log.close()
        self.folder.cleanup()

    def start(self):
        began = time.monotonic()
        self.process = subprocess.Popen(
            [os.environ["PROGRAM"]],
            cwd=self.folder.name,
            env=self.environment,
            stdout=subprocess.PIPE,
            stderr=self.log,
        )
        assert self.process.stdout.readline(), "the server didn't start\n" + self.end_of_log()
        self.startup_seconds = time.monotonic() - began

    def kill(self):
        self.process.kill()
        self.process.wait()

    def stop(self):
        self.process.terminate()
        assert self.process.wait(20) == 0, "the server didn't stop cleanly"

    def end_of_log(self):
        self.log.seek(0)
        return "".join(self.log.readlines()[-20:])


class Client:
    """One connection, so each thread needs its own. After `close`, the next request reopens it."""

    def __init__(self):
        self.connection = http.client.HTTPConnection("127.0.0.1", int(os.environ["PORT"]), timeout=60)
        self.slowest = {}  # the seconds that each route has taken at worst

    def send(self, token, method, path, body=None, headers=None):
        """Returns the response's status, and its JSON or None."""
        headers = {"content-type": "application/json"} | (headers or {})
        if token:
            headers["authorization"] = f"Bearer {token}"
        sent = None if body is None else json.dumps(body, ensure_ascii=False).encode()
        began = time.monotonic()
        self.connection.request(method, path, sent, headers)
        response = self.connection.getresponse()
        text = response.read()
        route = method + " " + "/".join(":id" if len(part) > 20 else part for part in path.split("/"))
        self.slowest[route] = max(self.slowest.get(route, 0), time.monotonic() - began)
        return response.status, json.loads(text) if text else None

    def call(self, token, method, path, body=None, refusal=None):
        """Returns the JSON of a request that has to succeed, or else to get the given refusal."""
        status, reply = self.send(token, method, path, body)
        if refusal:
            assert status >= 400 and reply["error"] == refusal, (method, path, status, reply)
        else:
            assert status < 300, (method, path, status, reply)
        return reply

    def close(self):
        self.connection.close()
