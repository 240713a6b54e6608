"""What the scripts share to have gcc confirm what the tutor prints."""
import os
import platform
import re
import shutil
import subprocess
import sys


def skip_unless_available():
    if not shutil.which("gcc") or (sys.platform, platform.machine()) != ("linux", "x86_64"):
        with open(os.environ["SKIP_FILE"], "w") as reason:
            reason.write("it needs gcc on x86-64 Linux")
        sys.exit(0)


def expect_to_compile(source):
    command = ["gcc", "-fsyntax-only", "-w", "-x", "c", "-"]
    result = subprocess.run(command, input=source.encode(), capture_output=True)
    assert result.returncode == 0 and not result.stderr, source + result.stderr.decode()


def facts_in_drawing(page, record):
    """Returns a C condition on the type `record` for each row of the page's drawing that's a part."""
    facts = []
    for name, offset, size, alignment in re.findall(r"^ +(\S+) +(\d+) +(\d+) +(\d)\b", page, re.M):
        part = f"(({record} *)0)->{name}"
        facts.append(f"offsetof({record}, {name}) == {offset} && sizeof {part} == {size}"
                     f" && _Alignof({part}) == {alignment}")
    return facts


def assertions(facts):
    """Returns C that only compiles if all the conditions are true."""
    return "".join(f'_Static_assert({fact}, "{fact}");\n' for fact in facts)
