#!/usr/bin/env python3
"""Pastes a very long announcement into the built program, with a very large library, and checks
that it still answers keys and exports the best playlist. Then saves it with blanks in a very long
list, opens it again, and checks that filling them exports the same. Last, it adds many unrecorded
names, each twice, and checks that they're listed once."""
import fcntl
import json
import os
import pty
import random
import select
import struct
import subprocess
import termios
import time

CLIPS, PHRASES, SAVED, NAMES, DEADLINE = 100_000, 2_000, 100_000, 2_000, 60

rng = random.Random(1)
vocabulary = ["".join(rng.choices("bcdghjkqvwxz", k=6)) for _ in range(500)]
clips = [(tuple(rng.choices(vocabulary, k=rng.randint(1, 6))), rng.random() < 0.2) for _ in range(CLIPS)]
with open("clips.csv", "w") as file:
    file.write("file,length_ms,ends_sentence,words\n")
    for at, (words, is_ending) in enumerate(clips):
        file.write(f"{at}.wav,{at + 1},{'yes' if is_ending else 'no'},{' '.join(words)}\n")

chosen = rng.choices(clips, k=PHRASES)
sentences = " ".join(" ".join(words) + ("." if is_ending else "") for words, is_ending in chosen)

values = list(dict.fromkeys(sentences.replace(".", "").split()))[:50]
with_blanks = sentences
for at, value in enumerate(values):
    with_blanks = with_blanks.replace(value, f"{{blank{at}}}")

# Each name ends a sentence, and then begins one.
names = [f"name{at}" for at in range(NAMES)]
repeats = "".join(f". {name}. {name.upper()} {' '.join(chosen[0][0])}" for name in names)

saved = "name,text\n" + "".join(f"Notice {at},{{gate}} {' '.join(clips[at][0])}\n" for at in range(SAVED))
with open("saved.csv", "w") as file:
    file.write(saved)


def fewest_clips(words, anywhere, at_the_end):
    fewest = [0]
    for end in range(1, len(words) + 1):
        usable = at_the_end if end == len(words) else anywhere
        starts = [at for at in range(max(end - 6, 0), end) if tuple(words[at:end]) in usable]
        fewest.append(min((fewest[at] + 1 for at in starts), default=float("inf")))
    return fewest[-1]


keyboard, terminal = pty.openpty()
fcntl.ioctl(terminal, termios.TIOCSWINSZ, struct.pack("4H", 24, 100, 0, 0))
command = [os.environ["PROGRAM"], "clips.csv", "out.json", "--saved", "saved.csv"]
program = subprocess.Popen(command, stdin=terminal, stdout=terminal)
os.set_blocking(keyboard, False)


def type_and_wait(title, keys, expected):
    started, screen = time.monotonic(), b""
    while keys or expected not in screen:
        assert time.monotonic() - started < DEADLINE, f"{title}: {screen[-2000:]}"
        readable, writable, _ = select.select([keyboard], [keyboard] if keys else [], [], 1)
        if readable:
            screen += os.read(keyboard, 65536)
        if writable:
            keys = keys[os.write(keyboard, keys[:1024]):]
    print(f"{title}: {time.monotonic() - started:.2f} s")


try:
    type_and_wait("start", b"", b"Type an announcement")
    type_and_wait("paste", b"\x1b[200~" + sentences.encode() + b"\x1b[201~", b"Ready")
    type_and_wait("one key", b"x", b"To record")
    type_and_wait("export", b"\x7f\x13", b"Exported")
    os.rename("out.json", "typed.json")
    type_and_wait("paste blanks", b"\x15\x1b[200~" + with_blanks.encode() + b"\x1b[201~", b"needs values")
    type_and_wait("save", b"\x0eLong\r", b"Saved the")
    type_and_wait("list", b"\x15\x0f", b"Notice 9")
    type_and_wait("open", b"long\r", b"Fill in")
    type_and_wait("fill and export", "\t".join(values).encode() + b"\r\x13", b"Exported")
    os.rename("out.json", "filled.json")
    type_and_wait("paste repeats", b"\x1b[200~" + repeats.encode() + b"\x1b[201~", b"To record")
    type_and_wait("export repeats", b"\x13", b"Exported")
    os.write(keyboard, b"\x11")
    assert program.wait(DEADLINE) == 0
finally:
    program.kill()

with open("out.json") as file:
    assert json.load(file)["missing"] == [{"words": name, "ends_sentence": False} for name in names]
with open("filled.json") as file:
    exported = json.load(file)
with open("typed.json") as file:
    assert exported == json.load(file)
with open("saved.csv") as file:
    assert file.read() == f"{saved}Long,{with_blanks}\n"

played = [int(entry["file"].removesuffix(".wav")) for entry in exported["playlist"]]
assert exported["status"] == "ready"
assert [word for at in played for word in clips[at][0]] == sentences.replace(".", "").split()
assert exported["duration_ms"] == sum(at + 1 for at in played)

anywhere = {words for words, is_ending in clips if not is_ending}
at_the_end = {words for words, _ in clips}
assert len(played) == sum(fewest_clips(s.split(), anywhere, at_the_end) for s in sentences.split("."))
