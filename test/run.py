#!/usr/bin/env python3
"""Runs the built server over real sockets: with live clocks, junk, and its largest size."""
import contextlib
import os
import random
import socket
import subprocess
import time

PORT = int(os.environ["PORT"])


@contextlib.contextmanager
def server(max_delay):
    """Starts the server, and yields a function that sends a request and returns the reply."""
    command = [os.environ["PROGRAM"], "--listen", f"127.0.0.1:{PORT}", "--max-delay", max_delay]
    with subprocess.Popen(command, stdout=subprocess.PIPE) as process:
        try:
            assert process.stdout.readline().startswith(b"listening on")
            with socket.socket(socket.AF_INET, socket.SOCK_DGRAM) as tool:
                tool.settimeout(20)
                tool.connect(("127.0.0.1", PORT))

                def ask(request):
                    tool.send(f"id {request}".encode())
                    return tool.recv(512).decode().removeprefix("id ").strip()

                tool.send(b"x" * 65_000)  # It's dropped without a reply.
                yield ask
        finally:
            process.terminate()
    assert process.returncode == 0


def fields(reply):
    assert reply.startswith("ok"), reply
    return dict(word.split("=") for word in reply.split()[1:])


class Device:
    def __init__(self, name, hertz, bits, ppm, start):
        self.name, self.hertz, self.bits, self.ppm = name, hertz, bits, ppm
        self.start, self.booted = start, time.monotonic_ns()

    def tick(self, now):
        ticks = (now - self.booted) * self.hertz * (10**6 + self.ppm) // 10**15
        return (self.start + ticks) % 2**self.bits


def live_clocks():
    cam = Device("cam", 10**6, 32, 45, 2**32 - 10**6)  # It wraps after a second.
    imu = Device("imu", 32768, 24, -120, 5_000_000)
    host = Device("host", 10**9, 64, 0, 2**63)
    rng = random.Random(1)

    def feed(seconds):
        replies, end = [], time.monotonic() + seconds
        while time.monotonic() < end:
            for device in (cam, imu):
                now = time.monotonic_ns()
                sent = now - rng.choice([0, rng.randrange(30_000_000)])
                replies.append(ask(f"sample {device.name} {device.tick(sent)} host {host.tick(now)}"))
            time.sleep(0.01)
        return sum("=reset" in reply for reply in replies)

    def check():
        now = time.monotonic_ns()
        found = fields(ask(f"translate imu {imu.tick(now)} cam"))
        assert abs(int(found["tick"]) - cam.tick(now)) <= int(found["error"]) < 1000, found
        assert (found["wraps"], found["hops"]) == ("1", "2"), found

    with server("2s") as ask:
        for device in (cam, imu, host):
            assert ask(f"clock {device.name} {device.hertz} {device.bits}") == "ok"
        assert feed(4) == 0
        check()
        imu.start, imu.booted = 0, time.monotonic_ns()
        assert feed(6) == 1
        check()


def live_trips():
    cam = Device("cam", 10**6, 32, 45, 2**32 - 10**6)
    host = Device("host", 10**9, 64, 0, 2**63)
    with server("2s") as ask:
        for device in (cam, host):
            assert ask(f"clock {device.name} {device.hertz} {device.bits}") == "ok"
        for n in range(60):
            now = time.monotonic_ns()  # The way out takes 1 ms, and the way back 3 ms.
            sent, received = host.tick(now - 10**6), host.tick(now + 3 * 10**6)
            fields(ask(f"trip cam {cam.tick(now)} host {sent} {received}"))
            if n == 6:
                assert ask(f"translate cam {cam.tick(now)} host bounded") == "error unbounded"
            time.sleep(0.05)
        found = fields(ask(f"translate cam {cam.tick(now)} host bounded"))
        assert abs(int(found["tick"]) - host.tick(now) - 10**6) < 10_000, found
        assert 2 * 10**6 <= int(found["error"]) < 3 * 10**6, found


def hostile_datagrams():
    rng = random.Random(2)
    junk = [b"", b"\0", b"\xff" * 512, b" " * 512, b"1 " * 256, b"1 sample " + b"9" * 503]
    junk += [b"1 translate " + rng.randbytes(rng.randrange(600)) for _ in range(500)]
    with server("250ms") as ask:
        assert ask("clock a 1000 32") == "ok"
        for datagram in junk + [b"1 translate a 7 a"]:
            # The sender has gone by the time that any reply comes.
            with socket.socket(socket.AF_INET, socket.SOCK_DGRAM) as stranger:
                stranger.sendto(datagram, ("127.0.0.1", PORT))
            assert ask("translate a 7 a").startswith("ok tick=7 "), datagram


def most_links():
    """A line of 256 clocks, and enough other links to make 1,024."""
    links = [(n, n + 1) for n in range(255)]
    links += [(n, 255 - n % 7) for n in range(240)] + [(n, (n + 50) % 256) for n in range(256)]
    links += [(n + 1, n) for n in range(255)] + [(n, n + 2) for n in range(30)]
    links = list(dict.fromkeys(links))[:1024]
    assert len(links) == 1024
    return links


def largest_size():
    links = most_links()  # Each gets a full window.
    with server("60s") as ask:
        for n in range(256):
            assert ask(f"clock c{n} 1000000 32") == "ok"
        assert ask("clock c0 1000000 32".ljust(509)) == "ok"  # With its id, that's 512 bytes.
        assert ask("clock extra 1000000 32") == "error full"

        for a, b in links[:255]:
            fields(ask(f"sample c{a} {a} c{b} {b}"))
        found = fields(ask("translate c0 7 c255"))
        assert (found["tick"], found["hops"]) == ("262", "255"), found

        started = time.monotonic()
        for slot in range(1, 131):
            for a, b in links:
                reply = ask(f"sample c{a} {slot * 250_000 + a} c{b} {slot * 250_000 + b}")
                assert reply == "ok sample=kept source=steady target=steady", reply
        print(f"{130 * 1024 / (time.monotonic() - started):.0f} samples a second")
        assert ask("sample c200 0 c3 0") == "error full"

        started = time.monotonic()
        for n in range(1024):
            found = fields(ask(f"translate c0 32000000 c{n % 256}"))
            assert int(found["tick"]) == 32_000_000 + n % 256, found
        print(f"{1024 / (time.monotonic() - started):.0f} translations a second")

        # Every link gets a stated delay, which moves its target by 3 ticks, and then loses it again.
        before = ask("translate c0 32000000 c128")
        for a, b in links:
            assert ask(f"delay c{a} c{b} 3000") == "ok"
        assert ask("delay c200 c3 1") == "error full"
        started = time.monotonic()
        for n in range(1024):
            found = fields(ask(f"translate c0 32000000 c{n % 256}"))
            hops, moved = int(found["hops"]), int(found["tick"]) - 32_000_000 - n % 256
            assert moved in range(-3 * hops, 3 * hops + 1, 6), found
        print(f"{1024 / (time.monotonic() - started):.0f} translations a second with stated delays")
        assert fields(ask("translate c0 32000000 c50"))["tick"] == "32000047"
        for a, b in links:
            assert ask(f"delay c{a} c{b} 0") == "ok"
        assert ask("translate c0 32000000 c128") == before

        # Every link turns late. The one that's latest by far widens the others at its two clocks.
        for slot in range(131, 146):
            for a, b in links:
                delay = 900_000 if (a, b) == (0, 1) else 20_000
                reply = ask(f"sample c{a} {slot * 250_000 + a} c{b} {slot * 250_000 + b + delay}")
                assert reply.startswith("ok sample=late "), reply
        for start, end, error_ms in [(0, 50, 900), (100, 101, 20)]:
            found = fields(ask(f"translate c{start} 32000000 c{end}"))
            assert (int(found["error"]) // 1000, found["hops"]) == (error_ms, "1"), found


def largest_size_with_a_new_rate():
    links = most_links()

    def send(slot, delay):
        tick = slot * 250_000
        return [fields(ask(f"sample c{a} {tick} c{b} {tick + delay}"))["sample"] for a, b in links]

    with server("60s") as ask:
        for n in range(256):
            assert ask(f"clock c{n} 1000000 32") == "ok"
        for slot in range(8):
            assert set(send(slot, 0)) == {"kept"}

        # Uneven congestion stays late, with every link's lateness at its longest.
        started = time.monotonic()
        for slot in range(8, 72):
            assert set(send(slot, 100_000 + slot % 4 * 30_000)) == {"late"}
        print(f"{64 * 1024 / (time.monotonic() - started):.0f} late samples a second")
        assert int(fields(ask("translate c0 18000000 c1"))["error"]) >= 100_000

        # Then every target runs 1,000 ppm fast, and every link has one jump.
        rounds = [send(slot, slot * 250) for slot in range(72, 88)]
        assert all(fates.count("jump") == 1 for fates in zip(*rounds))


def largest_size_with_trips():
    links = most_links()
    with server("60s") as ask:
        for n in range(256):
            assert ask(f"clock c{n} 1000000 32") == "ok"

        # Both legs follow a parabola, so every reading is on a hull, which costs the most.
        started = time.monotonic()
        for slot in range(130):
            tick, leg = (slot + 1) * 250_000, 1000 + (slot - 66) ** 2
            for a, b in links:
                reply = ask(f"trip c{a} {tick} c{b} {tick - leg} {tick + leg}")
                assert reply == "ok sample=kept source=steady target=steady", reply
            if slot == 6:
                assert ask("translate c0 0 c255 bounded") == "error unbounded"
        print(f"{130 * 1024 / (time.monotonic() - started):.0f} trips a second")
        assert ask("trip c200 0 c3 1 0") == "error full"

        for stated in [0, 60 * 10**9]:
            for a, b in links:
                assert ask(f"delay c{a} c{b} {stated}") == "ok"
            for n in range(1024):
                found = fields(ask(f"translate c0 32000000 c{n % 256} bounded"))
                count = int(found["wraps"]) * 2**32 + int(found["tick"])
                assert abs(count - 32_000_000) <= int(found["error"]), found


live_clocks()
live_trips()
hostile_datagrams()
largest_size()
largest_size_with_a_new_rate()
largest_size_with_trips()
