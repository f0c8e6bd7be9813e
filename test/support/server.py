"""Starts the built server, and gives it residents."""
import contextlib
import os
import re
import subprocess
import tempfile
import urllib.request

from .client import PASSWORD, URL, Client, signed_in, wait_for

ADMIN_EMAIL = "admin@example.com"


@contextlib.contextmanager
def running_server(mail_settings, output=None):
    """Starts it with no data, and gives a client for its admin."""
    with tempfile.TemporaryDirectory() as folder:
        settings = {"DATA": f"{folder}/data", "ADMIN_EMAIL": ADMIN_EMAIL, "ADMIN_PASSWORD": PASSWORD}
        environment = os.environ | settings | mail_settings
        server = subprocess.Popen([os.environ["PROGRAM"]], env=environment, stdout=output, stderr=output)
        try:
            wait_for("the server", is_serving)
            yield signed_in(ADMIN_EMAIL)
        finally:
            server.kill()
            server.wait()


def is_serving():
    try:
        return urllib.request.urlopen(f"{URL}/healthz", timeout=5).status == 200
    except OSError:
        return False


def resident(admin, read_mail, name, age="from_30", district="renca"):
    """Invites someone, and gives their details. `read_mail` returns the text of all mail so far."""
    email = f"{name}@example.com"
    earlier = len(read_mail())
    admin.call("people/invite", name=name, email=email, role="resident")
    link = wait_for("an invitation", lambda: re.search(r"/reset#([\w.-]+)", read_mail()[earlier:]))
    Client().call("reset/set_password", code=link[1], password=PASSWORD)
    client = signed_in(email)
    client.call("seats/set_background", background={"age": age, "district": district})
    return client
