#!/usr/bin/env python3
"""Runs the built program on a real pseudo-terminal, with shell commands for ledgers."""
import fcntl
import os
import pathlib
import select
import signal
import struct
import subprocess
import tempfile
import termios
import time
import unittest

PROGRAM = os.environ["PROGRAM"]
ON, OFF = r"\033[5i", r"\033[4i"
PATIENCE = 60
FIRST_PAGE = rf"printf '{ON}DAY BOOK   PAGE 1\nPens 1.00\n\f{OFF}ready'"
LAST_PAGE = rf"printf '{ON}DAY BOOK   PAGE 2\nInk 2.00\nEND OF REPORT\n\f{OFF}'"
LONE_PAGE = rf"printf '{ON}DAY BOOK   PAGE 2 OF 2\nInk 2.00\n\f{OFF}'"
ALERT = b"\033[22;2t\a\033]2;Reprint day-book/0001-INCOMPLETE\a"
RESTORE_TITLE = b"\033[23;2t"


class Session:
    """A clerk's terminal, with the relay running on it."""

    def __init__(self, script, folder, options):
        self.master, self.slave = os.openpty()
        self.resize(30, 100)
        self.modes = termios.tcgetattr(self.slave)
        self.screen = b""
        self.process = subprocess.Popen(
            [PROGRAM, "--reports", folder, *options, "sh", "-c", script],
            stdin=self.slave,
            stdout=self.slave,
            stderr=subprocess.PIPE,
            start_new_session=True,
            preexec_fn=lambda: fcntl.ioctl(0, termios.TIOCSCTTY, 0),
        )

    def resize(self, rows, columns):
        fcntl.ioctl(self.master, termios.TIOCSWINSZ, struct.pack("4H", rows, columns, 0, 0))

    def type(self, keys):
        os.write(self.master, keys)

    def watch(self, is_done, patience=PATIENCE):
        deadline = time.monotonic() + patience
        while not is_done():
            assert time.monotonic() < deadline, f"timed out, with {self.screen[-300:]!r} shown"
            if select.select([self.master], [], [], 0.02)[0]:
                self.screen += os.read(self.master, 65536)

    def see(self, text, patience=PATIENCE):
        self.watch(lambda: text in self.screen, patience)

    def end(self):
        self.watch(lambda: self.process.poll() is not None)
        self.watch(lambda: not select.select([self.master], [], [], 0.1)[0])
        return self.process.returncode

    def close(self):
        self.process.kill()
        self.process.communicate()
        os.close(self.slave)


class RelayTest(unittest.TestCase):
    def setUp(self):
        self.folder = pathlib.Path(tempfile.mkdtemp(dir="."))

    def start(self, script, *options):
        session = Session(script, self.folder, options)
        self.addCleanup(session.close)
        return session

    def reports(self):
        files = self.folder.glob("[a-z]*/*/printed.prn")
        return {str(file.parent.relative_to(self.folder)): file.read_bytes() for file in files}

    def test_codes_in_pieces(self):
        clerk = self.start(
            r"printf 'menu\n\033'; sleep .1; printf '[5'; sleep .1; printf 'iTAX  Page 1\n\033[';"
            r"sleep .1; printf '4idone\n'"
        )
        self.assertEqual(clerk.end(), 0)
        self.assertEqual(clerk.screen, b"menu\r\ndone\r\n")
        self.assertEqual(self.reports(), {"tax/0001": b"TAX  Page 1\r\n"})
        self.assertEqual(termios.tcgetattr(clerk.slave), clerk.modes)

    def test_a_setting_of_ten_ends_no_line(self):
        # Unless it's raw, the ledger's terminal puts a carriage return before that byte.
        pages = r"BOOK  PAGE 1\nC/F \033l\0121.00\n\fBOOK  PAGE 2\nB/F 1.00\nEND OF REPORT\n\f"
        for modes in "opost onlcr", "-opost":
            self.assertEqual(self.start(f"stty {modes}; printf '{ON}{pages}{OFF}'").end(), 0)
        self.assertEqual(sorted(self.reports()), ["book/0001", "book/0002"])

    def test_every_byte_passes_both_ways(self):
        clerk = self.start("stty raw -echo; printf 'ready\\n'; head -c 256")
        clerk.see(b"ready")
        clerk.type(bytes(range(256)))
        self.assertEqual(clerk.end(), 0)
        self.assertEqual(clerk.screen, b"ready\n" + bytes(range(256)))

    def test_size_follows_the_window(self):
        clerk = self.start("trap 'stty size; exit' WINCH; stty size; while :; do sleep .1; done")
        clerk.see(b"30 100")
        clerk.resize(40, 132)
        clerk.see(b"40 132")

    def test_ctrl_c_goes_to_the_ledger(self):
        clerk = self.start("trap 'exit 7' INT; echo ready; while :; do sleep .1; done")
        clerk.see(b"ready")
        clerk.type(b"\x03")
        self.assertEqual(clerk.end(), 7)

    def test_typing_ahead_stays_out_of_the_report(self):
        clerk = self.start(
            f"printf 'ready{ON}TAX  Page 1\\n'; for n in 1 2 3 4 5 6 7 8; do sleep .3; printf .; done;"
            f"printf '{OFF}'; read key; echo got $key"
        )
        clerk.see(b"ready")
        clerk.type(b"42\r")
        self.assertEqual(clerk.end(), 0)
        self.assertEqual(clerk.screen, b"ready42\r\ngot 42\r\n")
        self.assertEqual(self.reports(), {"tax/0001": b"TAX  Page 1\r\n........"})

    def test_work_goes_on_while_filing_waits(self):
        clerk = self.start(
            f"echo ready; read key; printf '{ON}TAX  Page 1 of 1\\f{OFF}printed';"
            "read key; echo got $key"
        )
        clerk.see(b"ready")
        other_clerk = os.open(self.folder, os.O_RDONLY)
        fcntl.flock(other_clerk, fcntl.LOCK_EX)
        clerk.type(b"\r")
        clerk.see(b"printed")
        time.sleep(0.5)
        clerk.type(b"42\r")
        clerk.see(b"got 42", patience=20)  # Filing waits for a minute.
        self.assertEqual(self.reports(), {})
        os.close(other_clerk)
        self.assertEqual(clerk.end(), 0)
        self.assertEqual(self.reports(), {"tax/0001": b"TAX  Page 1 of 1\f"})

    def test_ctrl_c_stops_a_report(self):
        clerk = self.start(f"printf 'ready{ON}TAX  Page 1\\n'; while :; do sleep .1; echo; done")
        clerk.see(b"ready")
        clerk.type(b"\x03")
        self.assertEqual(clerk.end(), 128 + signal.SIGINT)

    def test_a_ledger_that_waits_with_the_printer_on_gets_its_key(self):
        clerk = self.start(f"printf 'ready{ON}'; read key; printf '{OFF}got %s' $key")
        clerk.see(b"ready")
        clerk.type(b"y\r")
        clerk.see(b"got y")

    def test_a_signal_keeps_the_last_words(self):
        clerk = self.start(
            f"trap \"printf '{ON}bye'; exit\" HUP; printf '{ON}TAX  Page 1\\n{OFF}ready';"
            "while :; do sleep .1; done 2>/dev/null"
        )
        clerk.see(b"ready")
        clerk.process.terminate()
        self.assertEqual(clerk.end(), 128 + signal.SIGTERM)
        self.assertEqual(self.reports(), {"tax/0001-INCOMPLETE": b"TAX  Page 1\r\nbye"})
        self.assertEqual(termios.tcgetattr(clerk.slave), clerk.modes)

    def test_a_signal_repeats_nothing_on_a_stalled_screen(self):
        clerk = self.start("seq 1000000")
        clerk.see(b"1\r\n")
        time.sleep(1)  # The screen fills up, partway through a write.
        clerk.process.terminate()
        time.sleep(2.5)  # That write is given up after 2 seconds.
        self.assertEqual(clerk.end(), 128 + signal.SIGTERM)
        sent = b"".join(b"%d\r\n" % number for number in range(1, 1_000_001))
        self.assertTrue(sent.startswith(clerk.screen))

    def test_a_stalled_screen_ends_no_report(self):
        pathlib.Path("menu").write_bytes(b"x" * 400_000)
        clerk = self.start(f"{FIRST_PAGE}; cat menu; {LAST_PAGE}", "--wait", "1s")
        clerk.see(b"ready")
        time.sleep(3)
        self.assertEqual(clerk.end(), 0)
        self.assertEqual(clerk.screen, b"ready" + b"x" * 400_000)
        self.assertEqual(list(self.reports()), ["day-book/0001"])

    def test_ctrl_s_ends_no_report(self):
        script = f"stty -echo; {FIRST_PAGE}; read key; {LAST_PAGE}"
        clerk = self.start(script, "--wait", "2s")
        clerk.see(b"ready")
        clerk.type(b"\x13\r")
        time.sleep(4)
        clerk.type(b"\x11")
        self.assertEqual(clerk.end(), 0)
        self.assertEqual(list(self.reports()), ["day-book/0001"])

    def test_a_pause_is_timed_whenever_the_screen_is_not_stopped(self):
        cases = ("ixon", b"\x13\x11"), ("ixon", b"\x13\x03"), ("ixany", b"\x13x"), ("-ixon", b"\x13")
        for count, (modes, keys) in enumerate(cases, start=1):
            script = f"trap '' INT; stty {modes}; {FIRST_PAGE}; sleep 100"
            clerk = self.start(script, "--wait", "1s")
            clerk.see(b"ready")
            clerk.type(keys)
            clerk.watch(lambda: len(self.reports()) == count)

    def test_an_alert_needs_no_key(self):
        clerk = self.start(f"stty -echo; printf Menu; {LONE_PAGE}; read key", "--alert")
        clerk.see(ALERT)
        self.assertEqual(list(self.reports()), ["day-book/0001-INCOMPLETE"])
        clerk.type(b"\r")
        self.assertEqual(clerk.end(), 0)
        self.assertEqual(clerk.screen, b"Menu" + ALERT + RESTORE_TITLE)
        self.assertEqual(termios.tcgetattr(clerk.slave), clerk.modes)

    def test_an_alert_splits_no_character(self):
        script = rf"stty -echo; printf '\342\202'; {LONE_PAGE}; read key; printf '\254'; read key"
        clerk = self.start(script, "--alert")
        clerk.watch(self.reports)
        time.sleep(1)
        clerk.type(b"\r")
        clerk.see(ALERT)
        self.assertEqual(clerk.screen, "€".encode() + ALERT)

    def test_a_stalled_alert_changes_nothing_that_is_filed(self):
        script = f"stty -echo; printf go; read key; {LONE_PAGE}; {FIRST_PAGE.replace('ready', '')}"
        clerk = self.start(f"{script}; read key", "--alert", "--wait", "1s")
        clerk.see(b"go")
        termios.tcflow(clerk.slave, termios.TCOOFF)
        clerk.type(b"\r")
        clerk.watch(lambda: len(self.reports()) == 2)
        self.assertEqual(clerk.screen, b"go")
        termios.tcflow(clerk.slave, termios.TCOON)
        clerk.see(ALERT)
        clerk.type(b"\r")
        self.assertEqual(clerk.end(), 0)
        self.assertEqual(clerk.screen, b"go" + ALERT + RESTORE_TITLE)

    def test_an_alert_to_a_closed_pipe_changes_nothing_that_is_filed(self):
        script = f"{LONE_PAGE}; sleep 1; {FIRST_PAGE.replace('ready', '')}; sleep 1; {LAST_PAGE}"
        reader, writer = os.pipe()
        os.close(reader)
        command = [PROGRAM, "--reports", self.folder, "--alert", "sh", "-c", script]
        subprocess.run(command, input=b"", stdout=writer, timeout=PATIENCE, check=True)
        os.close(writer)
        self.assertEqual(sorted(self.reports()), ["day-book/0001-INCOMPLETE", "day-book/0002"])

    def test_closing_the_window(self):
        clerk = self.start(f"trap '' HUP; printf '{ON}TAX  Page 1\\n{OFF}ready'; sleep 100")
        clerk.see(b"ready")
        os.close(clerk.master)
        self.assertEqual(clerk.process.wait(PATIENCE), 128 + signal.SIGHUP)
        self.assertEqual(self.reports(), {"tax/0001-INCOMPLETE": b"TAX  Page 1\r\n"})

    def test_a_process_left_behind_does_not_hold_the_terminal(self):
        clerk = self.start("trap '' HUP; sleep 100 & echo bye")
        self.assertEqual(clerk.end(), 0)
        self.assertEqual(clerk.screen, b"bye\r\n")

    def test_input_from_a_pipe(self):
        # Far more than a terminal buffers, to a ledger that writes as it reads.
        keys = b"entry\n" * 100_000 + b"last"
        command = [PROGRAM, "--reports", self.folder, "sh", "-c", "tee typed"]
        subprocess.run(command, input=keys, stdout=subprocess.DEVNULL, timeout=PATIENCE, check=True)
        self.assertEqual(pathlib.Path("typed").read_bytes(), keys)


if __name__ == "__main__":
    unittest.main()
