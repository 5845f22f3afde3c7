#!/usr/bin/env python3
# Tests how much the built server lets pile up for a player, and what reaches them when they read.
# It's in Python so as to give clients small receive buffers, or to close half of a socket. Its
# floods are only there to put a player behind. Load from ordinary clients goes in run.stet.
import os
import socket
import subprocess
import time

KB = 1024
PORT = int(os.environ["PORT"])
PASTE = f"say {'x' * 490}\n" * 58
SKIPPED = b"Some talk was skipped, because you fell behind.\r\n"


class Player:
    def __init__(self, name, caravan, receive_buffer=None):
        self.socket = socket.socket()
        if receive_buffer:
            self.socket.setsockopt(socket.SOL_SOCKET, socket.SO_RCVBUF, receive_buffer)
        self.socket.settimeout(30)
        self.socket.connect(("127.0.0.1", PORT))
        self.unread = b""
        self.send(f"join {name} {caravan}\n")
        self.read_through(f"{name} joins")

    def send(self, text):
        self.socket.sendall(text.encode())

    def read_through(self, text, bytes_per_second=None):
        while text.encode() not in self.unread:
            piece = self.socket.recv(KB if bytes_per_second else 64 * KB)
            assert piece, f"the connection closed before {text!r}"
            self.unread += piece
            if bytes_per_second:
                time.sleep(len(piece) / bytes_per_second)
        heard, end, self.unread = self.unread.partition(text.encode())
        return heard + end


def flood(caravan):
    for _ in range(300):
        eve = Player("eve", caravan)
        eve.send(PASTE + "quit\n")
        eve.read_through("Goodbye.")
        eve.socket.close()


def a_slow_reader_packs_in_time():
    ann = Player("ann", "oasis", receive_buffer=4 * KB)
    flood("oasis")
    bob = Player("bob", "oasis")
    bob.send("hire 2\nstart\n")
    heard = ann.read_through("> Pack", bytes_per_second=16 * KB)
    assert len(heard) < 80 * KB, f"ann had {len(heard) // KB} KB to read before the news"
    assert SKIPPED in heard
    ann.send("pack 6 wool\n")
    assert b"Time is up" not in ann.read_through("You pack 6 wool.")


def a_fast_reader_hears_a_whole_paste():
    cy, di = Player("cy", "dune"), Player("di", "dune")
    di.send(PASTE + "say done\n")
    assert cy.read_through("di says: done").count(b"x") == 58 * 490


def a_player_who_is_behind_is_heard_and_survives_their_own_answers():
    hal = Player("hal", "well", receive_buffer=4 * KB)
    flood("well")
    ida = Player("ida", "well")
    hal.send("say wait for me\n")
    ida.read_through("hal says: wait for me")
    hal.send("rules\n" * 55 + "say done\n")
    time.sleep(0.5)
    assert hal.read_through("hal says: done").count(b"the richest trader wins.") == 55


def a_slow_reader_who_has_finished_typing_gets_every_answer():
    fay = Player("fay", "mesa", receive_buffer=2 * KB)
    fay.send("rules\n" * 58)
    fay.socket.shutdown(socket.SHUT_WR)
    time.sleep(0.5)
    for _ in range(58):
        fay.read_through("the richest trader wins.")


def a_shutdown_says_goodbye_to_a_player_who_is_behind(server):
    gil = Player("gil", "wadi", receive_buffer=4 * KB)
    flood("wadi")
    server.terminate()
    time.sleep(0.5)
    assert SKIPPED in gil.read_through("The server is shutting down. Goodbye.")
    assert server.wait(10) == 0


command = [os.environ["PROGRAM"], "--listen", f"127.0.0.1:{PORT}", "--turn-seconds", "15"]
with subprocess.Popen(command, stdout=subprocess.PIPE) as server:
    try:
        assert server.stdout.readline(), "the server didn't start"
        a_slow_reader_packs_in_time()
        a_fast_reader_hears_a_whole_paste()
        a_player_who_is_behind_is_heard_and_survives_their_own_answers()
        a_slow_reader_who_has_finished_typing_gets_every_answer()
        a_shutdown_says_goodbye_to_a_player_who_is_behind(server)
    finally:
        server.kill()
