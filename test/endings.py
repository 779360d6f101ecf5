#!/usr/bin/env python3
"""Saves a sheet on a real terminal, and checks that each way of ending the program removes it,
or warns of it if the folder has moved."""
import os
import signal
import termios

SHEET = "circle/take-home-sheet.txt"


def wait_for(terminal, word):
    shown = b""
    while word not in shown:
        shown += os.read(terminal, 4096)


def check(end, exit_code, stalls=False, moves=False):
    terminal, far_end = os.openpty()
    termios.tcsetwinsize(far_end, (24, 80))
    program = os.fork()
    if program == 0:
        os.login_tty(far_end)
        os.execve(os.environ["PROGRAM"], ["prayers", "circle"], {**os.environ, "TERM": "xterm"})

    wait_for(terminal, b"Forgotten")
    os.write(terminal, b"tp")
    wait_for(terminal, b"Ready")
    assert os.path.exists(SHEET)

    if stalls:
        termios.tcflow(far_end, termios.TCOOFF)
    if moves:
        os.rename("circle", f"moved-{program}")
    end(program, terminal)
    if moves:
        wait_for(terminal, b"may be left in the moved folder")
    _, status = os.waitpid(program, 0)
    assert not os.path.exists(SHEET)
    assert os.waitstatus_to_exitcode(status) == exit_code, status


signal.alarm(60)
check(lambda _, terminal: os.write(terminal, b"\x03"), 130)
check(lambda program, _: os.kill(program, signal.SIGTERM), -signal.SIGTERM)
check(lambda program, _: os.kill(program, signal.SIGHUP), -signal.SIGHUP)
check(lambda _, terminal: os.close(terminal), -signal.SIGHUP)  # as closing the window does
check(lambda program, _: os.kill(program, signal.SIGTERM), -signal.SIGTERM, stalls=True)
check(lambda _, terminal: os.write(terminal, b"\x03"), 130, moves=True)
check(lambda program, _: os.kill(program, signal.SIGTERM), -signal.SIGTERM, moves=True)
