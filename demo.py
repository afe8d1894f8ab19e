#!/usr/bin/env python3
"""Plays a controller and a tool against a relay that was started as README.md shows."""
import socket
import struct
import threading

RELAY = ("127.0.0.1", 5020)


def words(*values):
    return struct.pack(f">{len(values)}H", *values)


def values_of(data):
    return list(struct.unpack(f">{len(data) // 2}H", data))


def send(stream, *bodies):
    stream.write(b"".join(words(len(body)) + body for body in bodies))
    stream.flush()


def receive(stream):
    size = stream.read(2)
    return stream.read(values_of(size)[0]) if size else b""


def sign_in(*bodies):
    stream = socket.create_connection(RELAY).makefile("rwb")
    send(stream, *bodies)
    reply = receive(stream)
    if reply != b"\x80":
        raise SystemExit(f"the relay said {reply.hex()}")
    return stream


def answer_trips(stream):
    cells = list(range(100, 200))
    while body := receive(stream):
        kind, trip, (start, *rest) = body[0], body[1:5], values_of(body[5:])
        if kind == 0xA0:
            send(stream, b"\x20" + trip + words(*cells[start : start + rest[0]]))
        else:
            cells[start : start + len(rest)] = rest
            send(stream, b"\x21" + trip)


def request(kind, tag, *fields):
    return struct.pack(">BI", kind, tag) + b"\x05press" + words(*fields)


# The press reads at most 16 cells, forbids cells 20 to 29, and has a pair at cells 6 and 7.
press = sign_in(b"\x02press-token-0123456789", b"\x03" + words(16, 1, 20, 29, 6))
threading.Thread(target=answer_trips, args=[press], daemon=True).start()

# The first two reads share a trip. The last has to wait for the write.
tool = sign_in(b"\x01tool-token-0123456789")
READ, WRITE, STATS = 0x10, 0x11, 0x12
send(tool, request(READ, 1, 0, 2), request(READ, 2, 5, 3), request(WRITE, 3, 0, 999), request(READ, 4, 0, 2))
for _ in range(4):
    body = receive(tool)
    kind, tag = struct.unpack(">BI", body[:5])
    if kind == 0x90:
        print(f"read {tag}: {values_of(body[5:])}")
    elif kind == 0x91:
        print(f"write {tag}: done")
    else:
        print(f"request {tag} failed: {body.hex()}")

send(tool, request(STATS, 5))
print("%d trips, %d saved" % struct.unpack(">Qq", receive(tool)[5:]))
