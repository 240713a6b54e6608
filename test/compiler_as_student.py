#!/usr/bin/env python3
"""Has gcc take the built tutor's lessons, by compiling the C that the tutor prints."""
import os
import pathlib
import platform
import re
import shutil
import subprocess
import sys


def declaration_in(exercise):
    return re.search(r"struct \{.*?\} v;", exercise, re.S).group()


def compiler_answer(exercise, flags=()):
    """Answers the question at the end of the text by compiling and running a program."""
    declaration = declaration_in(exercise)
    question = exercise.splitlines()[-1]
    if match := re.match(r"Offset of v\.(\S+) in v\?", question):
        body = f'printf("%zu", offsetof(__typeof__(v), {match[1]}));'
    elif match := re.match(r"Size of (\S+)\?", question):
        body = f'printf("%zu", sizeof {match[1]});'
    else:
        body = "".join(re.findall(r"^    v\..*;$", exercise, re.M))
        body += 'for (size_t i = 0; i < sizeof v; i++) printf("%02x ", ((unsigned char *)&v)[i]);'
    source = f"#include <stddef.h>\nint printf(const char *, ...);\n{declaration}\nint main() {{ {body} }}"
    command = ["gcc", "-Werror=overflow", *flags, "-x", "c", "-", "-o", "answer"]
    subprocess.run(command, input=source.encode(), check=True)
    return subprocess.check_output("./answer")


def check_drawing(exercise):
    """Has the compiler confirm the offset, size and alignment in each row."""
    source = f"#include <stddef.h>\n{declaration_in(exercise)}\n"
    rows = re.findall(r"^ +([a-z](?:[.\[]\S+)?) +(\d+) +(\d+) +(\d)  ", exercise, re.M)
    assert len(rows) >= 2, exercise
    for name, offset, size, alignment in rows:
        source += f"_Static_assert(offsetof(__typeof__(v), {name}) == {offset}"
        source += f' && sizeof v.{name} == {size} && _Alignof(v.{name}) == {alignment}, "{name}");\n'
    subprocess.run(["gcc", "-fsyntax-only", "-x", "c", "-"], input=source.encode(), check=True)


def check_recorded_answers():
    """Has the compiler confirm the answers that stand in for it on other machines."""
    recorded = pathlib.Path(__file__).with_name("gcc_answers.txt").read_text()
    for exercise in recorded.split("\n\n"):
        for answer in re.finditer(r"(?<=\? ).*", exercise):
            actual = compiler_answer(exercise[:answer.start()]).decode().strip()
            assert actual == answer.group(), f"gcc says {actual}, not {answer.group()}, in:\n{exercise}"


def take_lesson(options, flags=()):
    """Returns all that the tutor printed."""
    command = [os.environ["PROGRAM"], *options.split()]
    with subprocess.Popen(command, stdin=subprocess.PIPE, stdout=subprocess.PIPE, bufsize=0) as tutor:
        screen = b""
        while chunk := tutor.stdout.read(65536):
            screen += chunk
            if screen.endswith(b"? "):
                exercise = screen.decode().rpartition("== Exercise")[2]
                tutor.stdin.write(compiler_answer(exercise, flags) + b"\n")
    assert tutor.returncode == 0, tutor.returncode
    return screen.decode()


if not shutil.which("gcc") or (sys.platform, platform.machine()) != ("linux", "x86_64"):
    with open(os.environ["SKIP_FILE"], "w") as reason:
        reason.write("it needs gcc on x86-64 Linux")
    sys.exit(0)

check_recorded_answers()

for level in (1, 2, 3):
    lesson = take_lesson(f"--seed {level} --level {level} --rounds 40")
    assert lesson.count("\nCorrect.") == 40, lesson
    for exercise in lesson.split("== Exercise")[1:]:
        check_drawing(exercise)

# With these flags, gcc really does follow one of the mistaken rules.
for flag, misunderstanding in [
    ("-fpack-struct", "leaving out all padding"),
    ("-fpack-struct=4", "never aligning to more than 4"),
    ("-fsso-struct=big-endian", "putting the most significant byte first"),
]:
    lesson = take_lesson("--seed 4 --level 2 --rounds 12", [flag, "-Wno-scalar-storage-order"])
    assert "No misunderstanding" not in lesson, lesson
    review = lesson[lesson.index("You got"):]
    assert re.findall(r"  \* (.*)", review) == [misunderstanding], lesson
