#!/usr/bin/env python3
# Times how long the built program, PROGRAM, takes to open a busy week from a book of five years,
# and then takes its arrangements back.
# It's in Python because a Stet script can't pass an option, such as --book, to PROGRAM.
import datetime, fcntl, json, os, pathlib, pty, select, struct, termios, time, zlib

ANAS_DAYS = """
work Mon-Fri 8:00-17:30 Office
meeting Mon-Fri 19:00-21:00 Office Shift
meeting Mon-Fri 5:00-6:00 Home Call
"""

WEEK = f"""
week 2027-01-11
travel Home School 10
travel Home Nursery 15
travel Home Office 30
travel Home Cottage 20
travel School Nursery 10
parent Ana
{ANAS_DAYS}
parent Ben
work Mon-Fri 5:30-6:30 Home
work Mon-Fri 8:00-17:30 Office
meeting Mon-Fri 19:30-20:30 Home Class
moves Mon-Fri 19:30-23:00
child Mia
attends Mon-Fri 8:45-15:15 School
extends Mon-Fri 8:00-18:30
child Leo
attends Mon-Fri 8:30-16:30 Nursery
extends Mon-Fri 8:00-18:30
child Sam
attends Mon-Fri 8:45-14:00 School
helper Gran Cottage
offers Mon-Fri 6:30-16:00
"""


def read_until(terminal, text):
    """With no text, reads until the program closes its terminal."""
    output = b""
    while text is None or text not in output:
        assert select.select([terminal], [], [], 60)[0], f"it's stuck after {output}"
        try:
            more = os.read(terminal, 65536)
        except OSError:
            more = b""
        if not more:
            assert text is None, f"it ended after {output}"
            break
        output += more
    return output


def sit(week, keys):
    """Returns the seconds until the screen had a verdict, and the printed plan."""
    pathlib.Path("week").write_text(week)
    started = time.monotonic()
    child, terminal = pty.fork()
    if child == 0:
        fcntl.ioctl(0, termios.TIOCSWINSZ, struct.pack("HHHH", 24, 80, 0, 0))
        os.environ["TERM"] = "xterm"
        os.execv(os.environ["PROGRAM"], ["kids", "week", "--book", "book"])

    read_until(terminal, b"covered")
    seconds = time.monotonic() - started
    os.write(terminal, keys)
    plan = read_until(terminal, None)
    os.close(terminal)
    assert os.waitpid(child, 0)[1] == 0, plan
    return seconds, plan.decode(errors="replace").replace("\r", "")


sit(WEEK, b"1" * 60 + b"q")
book = pathlib.Path("book")
entry = json.loads(book.read_bytes().split(b"\n", 1)[1])["weeks"]["2027-01-11"]
assert len(entry["bookings"]) >= 20, entry

mondays = [datetime.date(2027, 1, 11) - datetime.timedelta(weeks=n) for n in range(262)]
body = json.dumps({"weeks": {str(monday): entry for monday in mondays}}, indent=2).encode()
book.write_bytes(b"kids book %08x\n" % zlib.crc32(body) + body)

# Taking every arrangement back leaves them all to cancel. The book is then put back as it was.
saved = book.read_bytes()
lines = "".join(f"  {booking['sentence']}\n" for booking in entry["bookings"])
_, plan = sit(WEEK, b"x\r" * len(entry["bookings"]) + b"q")
assert f"\nTo cancel\n{lines}\nMonday" in plan, plan
book.write_bytes(saved)

# It's slowest if Ana is free, as every arrangement is then dropped in turn.
for week, title in [(WEEK, "Already arranged"), (WEEK.replace(ANAS_DAYS, ""), "To cancel")]:
    seconds, plan = sit(week, b"q")
    assert "In all, with 261 earlier weeks" in plan and f"\n{title}\n{lines}\n" in plan, plan
    assert seconds < 1, f"opening took {seconds:.2f} s"
    print(f"opened {len(entry['bookings'])} arrangements in {seconds:.2f} s")
