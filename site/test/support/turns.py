"""`stet test` runs the scripts side by side, which would slow down the one that times the page."""
import fcntl
import os
import signal
import sys


def take_turn(alone=False):
    """Waits until this script may run, and then gives it three minutes."""
    fcntl.flock(os.open(__file__, os.O_RDONLY), fcntl.LOCK_EX if alone else fcntl.LOCK_SH)
    signal.signal(signal.SIGALRM, lambda *_: sys.exit("It took over three minutes."))
    signal.alarm(180)
