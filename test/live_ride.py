#!/usr/bin/env python3
"""Takes a ride with the built program, $PROGRAM, on a pseudo-terminal, while its file grows."""
import fcntl
import json
import os
import pty
import select
import struct
import subprocess
import termios

rates = {"per_km": 2, "per_minute": 0.6}
with open("tariff.json", "w") as file:
    json.dump({
        "name": "Test Cabs", "currency": "EUR", "time_zone": "UTC", "base_fare": 3,
        "evening": {"from": "20:00", "until": "06:00"},
        "elsewhere": {"name": "Town", "day": rates, "evening": rates},
    }, file)


def reports(seconds):
    """The car drives north at 0.0001 degrees, or 11.12 m, a second."""
    return "".join(f"2027-01-07T12:00:{second:02}Z,{second / 10000},0\n" for second in seconds)


def write(name, mode, text):
    with open(name, mode) as file:
        file.write(text)


write("gps.csv", "w", reports(range(0, 10)))
command = [os.environ["PROGRAM"], "tariff.json", "gps.csv"]
keyboard, terminal = pty.openpty()
fcntl.ioctl(terminal, termios.TIOCSWINSZ, struct.pack("4H", 24, 80, 0, 0))
meter = subprocess.Popen(command, stdin=terminal, stdout=terminal)
os.close(terminal)


def wait_for(text):
    output = b""
    while text.encode() not in output:
        assert select.select([keyboard], [], [], 30)[0], f"it didn't show {text}: {output}"
        output += os.read(keyboard, 4096)


try:
    wait_for("For hire")
    os.write(keyboard, b"s")
    wait_for("Base fare")
    write("gps.csv", "a", reports(range(10, 32)))
    wait_for("0.222 km")

    # The logger moves on to a new file.
    os.rename("gps.csv", "gps.old")
    write("gps.csv", "w", reports(range(32, 52)))
    wait_for("0.444 km")

    os.write(keyboard, b"f")
    wait_for("Receipt")
    os.write(keyboard, b"q")
    wait_for("--check 10,52\r\n")
    assert meter.wait(30) == 0
finally:
    meter.kill()

write("gps.csv", "w", reports(range(0, 52)))
receipt = subprocess.check_output(command + ["--check", "10,52"], text=True)
assert ["Total", "EUR", "3.88"] in [line.split() for line in receipt.splitlines()], receipt
