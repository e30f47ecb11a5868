# What the scripts share: running the built program, $PROGRAM, and making its files.
import os
import subprocess
import zlib


def attempt(*arguments, cores=None):
    """Returns the exit code, the output and the message."""
    settings = {**os.environ, "STET_CORES": str(cores)} if cores else None
    command = [os.environ["PROGRAM"], *arguments]
    result = subprocess.run(command, capture_output=True, timeout=60, env=settings)
    return result.returncode, result.stdout, result.stderr


def run(*arguments):
    """Returns the text that's printed by a command that has to succeed."""
    code, output, message = attempt(*arguments)
    assert code == 0, (arguments, code, message)
    return output.decode()


def read(name):
    with open(name, "rb") as file:
        return file.read()


def write(name, contents):
    with open(name, "wb") as file:
        file.write(contents)


def write_forged(name, body):
    """Saves a packed file's body with a good checksum, so that any damage reaches the decoder."""
    write(name, body + zlib.crc32(body).to_bytes(4, "little"))
