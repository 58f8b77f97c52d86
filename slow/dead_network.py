#!/usr/bin/env python3
"""Times how long the built server takes to notice a player whose network has gone.

Run it as `slow/dead_network.py tmp/main`. It takes three minutes, and needs Linux, where a filter
can make a client's own socket drop every packet. Neither a scene nor a Stet script can do that.
"""
import ctypes
import re
import socket
import struct
import subprocess
import sys
import time
from concurrent.futures import ThreadPoolExecutor

SO_ATTACH_FILTER, SO_DETACH_FILTER = 26, 27
STILL_CONNECTED = "No: bo is still connected.\n"


class Player:
    def __init__(self, port):
        self.socket = socket.create_connection(("127.0.0.1", port), timeout=2)

    def ask(self, line, reply):
        """Returns all that was heard, up to the reply."""
        self.socket.sendall(f"{line}\n".encode())
        heard = ""
        while reply not in heard:
            assert "No: " not in heard, f"wanted {reply!r}, but heard {heard!r}"
            more = self.socket.recv(65536)
            assert more, f"the connection closed after {heard!r}"
            heard += more.decode()
        return heard

    def lose_network(self):
        keep_nothing = ctypes.create_string_buffer(struct.pack("HBBI", 0x06, 0, 0, 0))
        program = struct.pack("HP", 1, ctypes.addressof(keep_nothing))
        self.socket.setsockopt(socket.SOL_SOCKET, SO_ATTACH_FILTER, program)

    def regain_network(self):
        self.socket.setsockopt(socket.SOL_SOCKET, SO_DETACH_FILTER, 0)


class Game:
    def __init__(self, port, room):
        self.port, self.ann, self.bo = port, Player(port), Player(port)
        self.ann.ask(f"join {room} ann", "ann joins")
        self.bo_key = re.search("rejoin .*", self.bo.ask(f"join {room} bo", "Type start"))[0]
        self.began = time.monotonic()
        self.ann.ask("start 7", "Your turn")

    def wait_until(self, seconds):
        time.sleep(self.began + seconds - time.monotonic())

    def ann_asks_at(self, seconds, line, reply):
        self.wait_until(seconds)
        return self.ann.ask(line, reply)


def sent_to(game):
    game.wait_until(4)
    game.bo.lose_network()
    game.ann_asks_at(5, "plant e3 g5 h1", "Waiting for bo.")
    for seconds in [50, 64]:
        game.ann_asks_at(seconds, "skip", STILL_CONNECTED)
    assert game.ann_asks_at(80, "skip", "ann skips bo.\nbo passes.\n").startswith("bo is cut off")
    Player(game.port).ask(game.bo_key, "bo is back.")


def thinking(game):
    game.ann_asks_at(5, "plant e3 g5 h1", "Waiting for bo.")
    game.ann_asks_at(180, "skip", STILL_CONNECTED)


def not_sent_to(game):
    game.ann_asks_at(1, "pass", "Waiting for bo.")
    game.wait_until(2)
    game.bo.lose_network()
    game.ann_asks_at(61, "skip", STILL_CONNECTED)
    game.ann_asks_at(77, "skip", "ann skips bo.")


def sent_to_late(game):
    """The longest that it can take, since sending starts the count again."""
    game.wait_until(1)
    game.bo.lose_network()
    game.ann_asks_at(60, "pass", "Waiting for bo.")
    game.ann_asks_at(135, "skip", "ann skips bo.")


def patchy(game):
    game.ann_asks_at(1, "pass", "Waiting for bo.")
    for lost, regained in [(4, 59), (70, 125), (135, 175)]:
        game.wait_until(lost)
        game.bo.lose_network()
        game.wait_until(regained)
        game.bo.regain_network()
    game.ann_asks_at(180, "skip", STILL_CONNECTED)


def main():
    trials = [sent_to, thinking, not_sent_to, sent_to_late, patchy]
    server = subprocess.Popen([sys.argv[1], "--listen", "127.0.0.1:0"], stdout=subprocess.PIPE)
    try:
        port = int(server.stdout.readline().split(b":")[-1])
        with ThreadPoolExecutor(len(trials)) as pool:
            runs = [pool.submit(trial, Game(port, trial.__name__)) for trial in trials]
    finally:
        server.terminate()
        server.wait()
    for trial, run in zip(trials, runs):
        print(f"{trial.__name__}: {repr(run.exception()) if run.exception() else 'passed'}")
    return any(run.exception() for run in runs)


if __name__ == "__main__":
    sys.exit(main())
