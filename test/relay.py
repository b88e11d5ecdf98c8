"""A mail relay that offers TLS, for the scripts beside this file."""
import contextlib
import socketserver
import ssl
import subprocess
import tempfile
import threading
import time


class Session(socketserver.StreamRequestHandler):
    timeout = 60

    def say(self, reply):
        self.request.sendall(f"{reply}\r\n".encode())

    def handle(self):
        relay = self.server
        if relay.is_down:
            return
        self.say("220 relay")
        while line := self.rfile.readline().decode():
            verb = line.split()[0].upper()
            if verb == "EHLO":
                self.say("250-relay\r\n250-ENHANCEDSTATUSCODES\r\n250 STARTTLS")
            elif verb == "STARTTLS":
                self.say("220 go on")
                self.request = relay.tls.wrap_socket(self.request, server_side=True)
                self.rfile = self.request.makefile("rb")
            elif verb == "RCPT":
                address = line.partition("<")[2].partition(">")[0]
                refusal = relay.refused_addresses.get(address)
                self.say(refusal or "250 ok")
            elif verb == "DATA" and refusal:
                self.say("554 5.5.1 no recipients")
            elif verb == "DATA":
                self.say("354 go on")
                if b".\r\n" not in self.rfile:
                    return
                time.sleep(relay.seconds_per_mail)
                refusal = relay.refused_mails.get(address)
                if not refusal:
                    relay.taken.append(address)
                self.say(refusal or "250 ok")
            elif verb == "QUIT":
                return
            else:
                self.say("250 ok")


class Relay(socketserver.ThreadingTCPServer):
    daemon_threads = True
    request_queue_size = 64
    is_down = False
    seconds_per_mail = 0

    def __init__(self, folder):
        super().__init__(("127.0.0.1", 0), Session)
        subprocess.run(
            "openssl req -x509 -newkey ec -pkeyopt ec_paramgen_curve:P-256 -nodes -subj /CN=localhost"
            " -addext subjectAltName=DNS:localhost -addext basicConstraints=CA:false"
            " -keyout relay.key -out relay.pem".split(),
            cwd=folder,
            check=True,
            capture_output=True,
        )
        self.tls = ssl.SSLContext(ssl.PROTOCOL_TLS_SERVER)
        self.tls.load_cert_chain(f"{folder}/relay.pem", f"{folder}/relay.key")
        # For each address that it won't take, its answer.
        self.refused_addresses = {}
        # The same, for those that it only refuses once it has read the mail.
        self.refused_mails = {}
        # The address of each mail that it has accepted.
        self.taken = []
        # What the service needs in order to find it and trust it.
        self.settings = {
            "SMTP": f"localhost:{self.server_address[1]}",
            "SSL_CERT_FILE": f"{folder}/relay.pem",
        }


@contextlib.contextmanager
def relaying():
    with tempfile.TemporaryDirectory() as folder, Relay(folder) as relay:
        threading.Thread(target=relay.serve_forever).start()
        try:
            yield relay
        finally:
            relay.shutdown()
