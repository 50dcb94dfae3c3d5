"""Stands in for both services of SERVICES.md, on the loopback address.

usage: python3 demo/services.py PORT SECONDS

Editing puts the text in capitals, and text with "typo" in it fails its proof.
"""
import http.server
import json
import sys
import threading
import time


class Services(http.server.ThreadingHTTPServer):
    request_queue_size = 128

    def __init__(self, port):
        super().__init__(("127.0.0.1", port), Handler)
        self.lock = threading.Lock()
        self.print_runs = {}
        threading.Thread(target=self.serve_forever, daemon=True).start()

    def answer(self, path, sent):
        """Returns the status and the body, or None to hang up without answering."""
        if path == "/copy":
            return 200, {"text": sent["text"].upper()}
        if path == "/picture":
            return 200, {"pictures": [f"{picture}-cmyk" for picture in sent["pictures"]]}
        if path == "/proof" and "TYPO" in sent["text"]:
            return 422, {"reason": "there's a typo"}
        if path == "/proof":
            return 200, {"text": sent["text"], "pictures": sent["pictures"]}

        name = path.removeprefix("/editions/")
        if self.print_runs.setdefault(name, sent["pages"]) != sent["pages"]:
            return 409, {"reason": "that edition was printed with other pages"}
        return 200, {"edition": name}


class Handler(http.server.BaseHTTPRequestHandler):
    def do_POST(self):
        size = int(self.headers["Content-Length"])
        body = self.rfile.read(size)
        if len(body) < size:
            return
        with self.server.lock:
            answer = self.server.answer(self.path, json.loads(body))
        if answer is None:
            return

        body = json.dumps(answer[1]).encode()
        self.send_response(answer[0])
        self.send_header("Content-Length", str(len(body)))
        self.end_headers()
        self.wfile.write(body)

    do_PUT = do_POST

    def log_message(self, *_):
        pass


if __name__ == "__main__":
    Services(int(sys.argv[1]))
    time.sleep(float(sys.argv[2]))
