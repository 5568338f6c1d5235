#!/usr/bin/env python3
# Rebuilds many messages and one large one from three archives, each of which has a third of them
# whole and the rest cut at random. Then does it again by body, as if three different programs had
# stored them, and replaces the first result. The arguments can set the count, and the large one's
# megabytes.
import base64
import os
import random
import subprocess
import sys

count, megabytes = map(int, sys.argv[1:] or [30_000, 40])
rng = random.Random(1)
separator = b"From ann@example.com Mon Jan  6 09:00:00 2020\n"


def message(number):
    lines = megabytes * 13_000 if number == 0 else rng.randrange(40)
    return (
        b"Message-ID: <%09d@example.com>\n" % number
        + b"Content-Type: multipart/mixed; boundary=b\n\n--b\n\nSee the file.\n--b\n"
        + b"Content-Type: application/pdf\nContent-Transfer-Encoding: base64\n\n"
        + base64.encodebytes(rng.randbytes(57)) * lines
        + b"--b--\n"
    )


def stored_by(program, text):
    text = b"".join(b"Received: by %d.%d\n" % (program, hop) for hop in range(3)) + text
    return text.replace(b"\n", b"\r\n") if program == 0 else text


# A cut copy lacks more than its last `spare` bytes.
def check(store, spare, *options):
    with open("a", "wb") as a, open("b", "wb") as b, open("c", "wb") as c, open("all", "wb") as whole:
        for number in range(count):
            original = message(number)
            for index, archive in enumerate([a, b, c]):
                text = store(index, original)
                if index == number % 3:
                    whole.write(separator + text + b"\n")
                else:
                    text = text[: rng.randrange(text.index(b">") + 1, len(text) - spare)]
                archive.write(separator + text.removesuffix(b"\n") + b"\n\n")

    command = [os.environ["PROGRAM"], "c", "a", "b", "-o", "new", *options]
    report = subprocess.run(command, stdout=subprocess.PIPE, check=True, text=True).stdout
    assert report.endswith(f"{count:,} messages: {count:,} complete, 0 incomplete\n")
    subprocess.run(["cmp", "all", "new"], check=True)


check(lambda _, text: text, 0)

# A copy that only lacks its line ending is as long as the whole one, so it could be the lead.
check(stored_by, len(b"\r\n"), "--by-body", "--replace")
