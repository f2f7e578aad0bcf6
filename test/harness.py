"""How the scripts run the built program and check its output. It knows nothing about scoring."""
import os
import subprocess
from pathlib import Path

STANDARD_TABLE = Path(__file__).resolve().parent.parent / "tables" / "standard.csv"
DELIVERIES_HEADING = "innings,bowler,batter,delivery,runs,dismissal,out"
MATCHES_HEADING = "match,overs,wickets,first_side,first_innings,second_side,second_innings"


def file_text(heading, rows):
    return "\n".join([heading, *rows, ""])


def attempt(*arguments, timeout=None):
    """Returns the program's exit code, its output and its messages."""
    done = subprocess.run([os.environ["PROGRAM"], *arguments], capture_output=True, text=True, timeout=timeout)
    return done.returncode, done.stdout, done.stderr


def run(*arguments, timeout=None):
    """Returns the program's output, and expects it to succeed."""
    code, output, messages = attempt(*arguments, timeout=timeout)
    assert code == 0, f"{arguments} exited with {code}: {messages}"
    return output


def expect_lines(label, printed, expected):
    for printed_line, expected_line in zip(printed, expected):
        assert printed_line == expected_line, f"{label}: {printed_line!r} should be {expected_line!r}"
    assert len(printed) == len(expected), label
