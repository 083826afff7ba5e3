"""What the scripts share. Each runs in an empty folder, and tries the built program, $PROGRAM."""
import collections
import os
import subprocess

PROGRAM = os.environ["PROGRAM"]
Result = collections.namedtuple("Result", "code stdout stderr")


def start(*arguments):
    pipe = subprocess.PIPE
    return subprocess.Popen([PROGRAM, *arguments], stdin=pipe, stdout=pipe, stderr=pipe)


def finish(command, lines=(), timeout=None):
    """Gives a started command its input, and waits for it."""
    stdout, stderr = command.communicate("".join(line + "\n" for line in lines).encode(), timeout)
    return Result(command.returncode, stdout.decode(), stderr.decode())


def attempt(*arguments, **options):
    """Runs a command that may fail."""
    return finish(start(*arguments), **options)


def run(*arguments, code=0, **options):
    """Runs a command that has to exit with this code, and returns what it printed."""
    result = attempt(*arguments, **options)
    assert result.code == code, (arguments, result.code, result.stderr)
    return result.stdout


def shell(command):
    subprocess.run(["sh", "-ec", command], check=True)
