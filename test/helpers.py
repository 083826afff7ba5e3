"""What the scripts share. Each runs in an empty folder, and tries the built program, $PROGRAM."""
import collections
import os
import random
import signal
import subprocess

PROGRAM = os.environ["PROGRAM"]
Result = collections.namedtuple("Result", "code stdout stderr")


def start(*arguments):
    pipe = subprocess.PIPE
    return subprocess.Popen([PROGRAM, *arguments], stdin=pipe, stdout=pipe, stderr=pipe)


def finish(command, lines=(), timeout=None):
    """Gives a started command its input, and waits for it."""
    stdout, stderr = command.communicate("".join(line + "\n" for line in lines).encode(), timeout)
    return Result(command.returncode, stdout.decode(), stderr.decode())


def attempt(*arguments, **options):
    """Runs a command that may fail."""
    return finish(start(*arguments), **options)


def run(*arguments, code=0, **options):
    """Runs a command that has to exit with this code, and returns what it printed."""
    result = attempt(*arguments, **options)
    assert result.code == code, (arguments, result.code, result.stderr)
    return result.stdout


def shell(command):
    subprocess.run(["sh", "-ec", command], check=True)


def create(name, *words):
    run(name, "create")
    run(name, "add", *words)


def write_random_words(name, count):
    rng = random.Random(1)
    with open(name, "w") as file:
        file.writelines(rng.randbytes(6).hex() + "\n" for _ in range(count))


def pause_while_saving(original, name, *arguments):
    """Runs a command on `name`, a new copy of the list `original`, and pauses it between its first
    write to the graph file and the removal of its journal."""
    for _ in range(20):
        shell(f"rm -rf {name}; cp -r {original} {name}")
        os.utime(f"{name}/graph", (0, 0))
        command = start(name, *arguments)
        while command.poll() is None and os.stat(f"{name}/graph").st_mtime == 0:
            pass
        command.send_signal(signal.SIGSTOP)
        if command.returncode is None:
            os.waitid(os.P_PID, command.pid, os.WSTOPPED | os.WEXITED | os.WNOWAIT)
        if os.path.exists(f"{name}/journal"):
            return command
        command.kill()
        finish(command)
    raise AssertionError(f"{arguments} was never caught saving")


def create_large_and_stopped():
    """Makes the list `large`, of "old" and the words in big.txt, and the list `stopped`, which is a
    copy of that whose `compact` was killed as it saved."""
    write_random_words("big.txt", 300_000)
    create("large", "old", "--from", "big.txt")
    command = pause_while_saving("large", "stopped", "compact")
    command.kill()
    finish(command)
