#!/usr/bin/env python3
"""Has gcc take the built tutor's lessons, by compiling the C that the tutor prints."""
import os
import pathlib
import re
import subprocess

import gcc


def declaration_in(exercise):
    return re.search(r"struct \{.*?\} v;", exercise, re.S).group()


def compiler_answer(exercise, flags=()):
    """Answers the question at the end of the text by compiling and running a program."""
    declaration = declaration_in(exercise)
    question = exercise.splitlines()[-1]
    if match := re.match(r"Offset of v\.(\S+) in v\?", question):
        body = f'printf("%zu", offsetof(__typeof__(v), {match[1]}));'
    elif match := re.match(r"Size of (\S+)\?", question):
        body = f'printf("%zu", sizeof {match[1]});'
    else:
        body = "".join(re.findall(r"^    v\..*;$", exercise, re.M))
        body += 'for (size_t i = 0; i < sizeof v; i++) printf("%02x ", ((unsigned char *)&v)[i]);'
    source = f"#include <stddef.h>\nint printf(const char *, ...);\n{declaration}\nint main() {{ {body} }}"
    command = ["gcc", "-Werror=overflow", *flags, "-x", "c", "-", "-o", "answer"]
    subprocess.run(command, input=source.encode(), check=True)
    return subprocess.check_output("./answer")


def check_drawing(exercise):
    """Has the compiler confirm the offset, size and alignment in each row."""
    facts = gcc.facts_in_drawing(exercise, "__typeof__(v)")
    assert len(facts) >= 2, exercise
    gcc.expect_to_compile(f"#include <stddef.h>\n{declaration_in(exercise)}\n{gcc.assertions(facts)}")


def check_recorded_answers():
    """Has the compiler confirm the answers that stand in for it on other machines."""
    recorded = pathlib.Path(__file__).with_name("gcc_answers.txt").read_text()
    for exercise in recorded.split("\n\n"):
        for answer in re.finditer(r"(?<=\? ).*", exercise):
            actual = compiler_answer(exercise[:answer.start()]).decode().strip()
            assert actual == answer.group(), f"gcc says {actual}, not {answer.group()}, in:\n{exercise}"


def take_lesson(options, flags=()):
    """Returns all that the tutor printed."""
    command = [os.environ["PROGRAM"], *options.split()]
    with subprocess.Popen(command, stdin=subprocess.PIPE, stdout=subprocess.PIPE, bufsize=0) as tutor:
        screen = b""
        while chunk := tutor.stdout.read(65536):
            screen += chunk
            if screen.endswith(b"? "):
                exercise = screen.decode().rpartition("== Exercise")[2]
                tutor.stdin.write(compiler_answer(exercise, flags) + b"\n")
    assert tutor.returncode == 0, tutor.returncode
    return screen.decode()


gcc.skip_unless_available()

check_recorded_answers()

for level in (1, 2, 3):
    lesson = take_lesson(f"--seed {level} --level {level} --rounds 40")
    assert lesson.count("\nCorrect.") == 40, lesson
    for exercise in lesson.split("== Exercise")[1:]:
        check_drawing(exercise)

# With these flags, gcc really does follow one of the mistaken rules.
for flag, misunderstanding in [
    ("-fpack-struct", "leaving out all padding"),
    ("-fpack-struct=4", "never aligning to more than 4"),
    ("-fsso-struct=big-endian", "putting the most significant byte first"),
]:
    lesson = take_lesson("--seed 4 --level 2 --rounds 12", [flag, "-Wno-scalar-storage-order"])
    assert "No misunderstanding" not in lesson, lesson
    review = lesson[lesson.index("You got"):]
    assert re.findall(r"  \* (.*)", review) == [misunderstanding], lesson
