#!/usr/bin/env python3
"""Gives gcc and the built tutor the same C files, and has gcc confirm all that the tutor says.

It makes four checks:
- try_file writes random files and damages half of them. The tutor may refuse those, but gcc has to
  agree with every lesson that it does give.
- try_packing_macro puts a header's packing macro at each place in a declaration, on the same terms.
- try_prototype writes random prototypes that gcc takes, which the tutor has to pass over.
- check_familiar_headers has gcc list the macros of the headers that the tutor knows. The tutor has to
  refuse a length that one of them would replace.

An argument sets the number of files, and with it the numbers of declarations and prototypes.
"""
import os
import pathlib
import random
import re
import subprocess
import sys

import gcc

HEADERS = "#include <stdbool.h>\n#include <stddef.h>\n#include <stdint.h>\n"
SCALARS = [
    "char", "signed char", "unsigned char", "short", "unsigned short int", "int", "unsigned", "signed",
    "long", "unsigned long int", "long long", "unsigned long long int", "float", "double", "bool",
    "size_t", *(f"{sign}int{bits}_t" for sign in ("", "u") for bits in (8, 16, 32, 64)),
]
LENGTHS = ["1", "2", "3", "5", "010", "0x3", "2u", "N"]
GAPS = [" "] * 30 + ["\n", "\r\n", "\t", "/* int z; */", "// ; \\\n long z;\n", " \\\n", "/*\n#if 0\n*/"]
DAMAGE = [
    *"*()[]{};,:=", "const", "long", "unsigned", "struct", "union", "typedef", "static", "void", "0",
    "m0", "t1", "s1", "N", "bool", "size_t", "/*", "*/", "//", "\\", "__int128", "_Complex", "_Atomic",
    "__attribute__((packed))", "\n#pragma pack(2)\n", "\n#define N 4\n", "\n#define m1 2\n",
]

# What a prototype may be made of, though the tutor lays out little of it.
PROTOTYPE_HEADERS = "#include <complex.h>\n#include <stdio.h>\n#include <stdnoreturn.h>\n"
ANY_TYPES = [
    "void", "int", "bool", "FILE", "struct s", "long double", "__int128", "unsigned __int128",
    "__int128 signed", "__signed__ char", "double complex", "complex float", "long double _Complex",
    "__complex__ int", "_Float32", "_Float64x", "_Float128", "_Decimal64", "_Atomic(long *)",
]
QUALIFIERS = [""] * 6 + ["const", "volatile", "_Atomic", "__const", "__const__", "__volatile__"]
RESTRICTS = ["restrict", "__restrict", "__restrict__"]
FUNCTION_WORDS = [""] * 3 + ["extern", "static inline", "__inline__ static", "_Noreturn", "noreturn"]
ANY_LENGTHS = [
    "", "*", "static 4", "__restrict__ n", "1 << 4", "(n + 7) >> 3 & ~1", "n % 2 ^ 1 | !n",
    "n <= 0 || n != 3 ? 1 : n", "sizeof(int[2][3])", "p->a + p[1].b", "(n, 2)",
]

# What __builtin_classify_type gives for a struct. A union is the next, and a pointer is lower.
STRUCT_CLASS = 12


class Author:
    """Writes a file that the tutor has to accept, as a list of words."""

    def __init__(self, rng):
        self.rng, self.types, self.names, self.headings = rng, [], 0, []

    def fresh(self, prefix):
        self.names += 1
        return f"{prefix}{self.names}"

    def declarator(self, name):
        words = [name]
        for _ in range(self.rng.choice([0, 0, 0, 1, 1, 2])):
            words = self.rng.choice([
                ["*", *words], ["*", "const", *words], ["(", *words, ")"],
                [*words, "[", self.rng.choice(LENGTHS), "]"], [*words, "[", "2", "]"],
            ])
        return words

    def specifiers(self, may_nest):
        if may_nest and self.rng.random() < 0.2:
            return self.record(self.rng.choice([None, self.fresh("s")]), False)
        if may_nest and self.types and self.rng.random() < 0.3:
            return self.rng.choice(self.types).split()
        words = self.rng.choice(SCALARS).split() + ["const"] * (self.rng.random() < 0.2)
        self.rng.shuffle(words)
        return words

    def record(self, tag, may_nest):
        kind = self.rng.choice(["struct", "struct", "union"])
        words = [kind, tag or "", "{"]
        for at in range(self.rng.randint(1, 4)):
            words += self.specifiers(may_nest) + self.declarator(f"m{at}")
            words += [",", *self.declarator(f"n{at}"), ";"] if self.rng.random() < 0.2 else [";"]
        if tag:
            self.types.append(f"{kind} {tag}")
        return words + ["}"]

    def declaration(self):
        name = self.fresh("t")
        if self.headings and self.rng.random() < 0.3:
            words = ["typedef", *self.specifiers(False), *self.declarator(name), ";"]
            self.types.append(name)
            return words
        tag = self.rng.choice([None, self.fresh("s")])
        record = self.record(tag, True)
        self.headings.append(f"{record[0]} {tag}" if tag else name)
        storage = self.rng.choice(["typedef", "static", ""])
        if storage == "typedef":
            self.types.append(name)
        return [storage, *record, name, ";"] if storage or not tag else [*record, ";"]


def facts_on(page, record):
    """Returns a C condition on the type `record` for each of the page's answers and drawn parts."""
    facts = [f"offsetof({record}, {name}) == {offset}"
             for name, offset in re.findall(r"^  Offset of v\.(\S+) in v: (\d+)", page, re.M)]
    facts.append(f"sizeof({record}) == " + re.search(r"^  Size of v: (\d+)", page, re.M)[1])
    return facts + gcc.facts_in_drawing(page, record)


def heading_of(page):
    return re.search(r"\((.*)\)", page)[1]


def typedef_for_record(heading, name):
    """Returns C that gives this name to the file's record that has this heading."""
    # Damage can turn a record's first name into a pointer to it, or a pointer to such a pointer. So
    # each round follows one pointer, as `*value`, or leaves a record as it is, as `*&value`.
    source, reached = "", heading
    for depth in range(4):
        value = f"{name}_{depth}"
        source += f"extern __typeof__({reached}) {value};\n"
        is_record = f"__builtin_classify_type({value}) >= {STRUCT_CLASS}"
        reached = f"*__builtin_choose_expr({is_record}, &{value}, {value})"
    return f"{source}typedef __typeof__({reached}) {name};\n"


def confirm(source, pages):
    """Has gcc confirm each page against the file itself, and against the C that's on the page."""
    # Damage may define m1 below a member of that name, which the assertions still have to name.
    source += "\n\n#undef m1\n"
    for at, page in enumerate(pages):
        source += typedef_for_record(heading_of(page), f"own{at}")
        printed = re.search(r"^    (struct|union) \{.*?^    \}", page, re.S | re.M)[0]
        source += f"typedef {printed} printed{at};\n"
        source += gcc.assertions(facts_on(page, f"own{at}") + facts_on(page, f"printed{at}"))
    gcc.expect_to_compile(source)


def run_tutor(source):
    """Skips every exercise, so that the output has all the answers."""
    pathlib.Path("lab.h").write_bytes(source.encode())
    command = [os.environ["PROGRAM"], "--seed", "1", "--from", "lab.h"]
    return subprocess.run(command, input="skip\n" * 9, capture_output=True, text=True)


def confirm_unless_refused(source):
    tutor = run_tutor(source)
    if tutor.returncode != 2:
        assert tutor.returncode == 0, (source, tutor)
        confirm(source + "\n#include <stddef.h>", tutor.stdout.split("== Exercise")[1:])


def try_file(seed):
    """Returns whether the tutor accepted the file."""
    rng = random.Random(seed)
    author = Author(rng)
    words = [word for _ in range(3) for word in author.declaration()]
    is_damaged = seed % 2 == 1
    if is_damaged:
        at = rng.randrange(len(words))
        words[at:at + rng.randint(0, 1)] = rng.choices(DAMAGE, k=rng.randint(0, 1))
    source = HEADERS + "#define N 3\n" + "".join(word + rng.choice(GAPS) for word in words)
    tutor = run_tutor(source)
    if tutor.returncode != 0:
        assert tutor.returncode == 2 and not tutor.stdout, (source, tutor)
        assert re.fullmatch(r"lab\.h:(\d+:)? .*\n", tutor.stderr), (source, tutor)
        assert is_damaged or re.search("over (65,536|100)", tutor.stderr), (source, tutor)
        return False
    pages = tutor.stdout.split("== Exercise")[1:]
    assert is_damaged or [heading_of(page) for page in pages] == author.headings, source
    confirm(source, pages)
    return True


def try_packing_macro(seed):
    """Wherever a header's macro for an attribute is put, it can't change a layout unnoticed."""
    words = Author(random.Random(seed)).declaration()
    for at in range(len(words)):
        packed = " ".join(words[:at] + ["__EPOLL_PACKED"] + words[at:])
        confirm_unless_refused(f"{HEADERS}#include <sys/epoll.h>\n#define N 3\n{packed}")


def any_declaration(rng, name):
    words = [rng.choice(QUALIFIERS), rng.choice(ANY_TYPES)]
    rng.shuffle(words)
    for _ in range(rng.randint("void" in words, 2)):
        words += ["*", rng.choice(QUALIFIERS + RESTRICTS)]
    return " ".join(words + [name])


def try_prototype(seed):
    """A prototype that gcc takes changes nothing, and its types can't slip into a record unchecked."""
    rng = random.Random(seed)
    parameters = [any_declaration(rng, rng.choice([
        name, f"{name}[{rng.choice(ANY_LENGTHS)}]", f"*(*{name})({any_declaration(rng, '')})",
    ])) for name in "xy"]
    function = any_declaration(rng, f"f(int n, struct s *p, {', '.join(parameters)})")
    above = HEADERS + PROTOTYPE_HEADERS + "struct s { char a; int b; };\n"
    source = f"{above}{rng.choice(FUNCTION_WORDS)} {function};\n"
    gcc.expect_to_compile(source)
    tutor = run_tutor(source)
    assert tutor.returncode == 0 and tutor.stdout == run_tutor(above).stdout, source + tutor.stderr
    for member in parameters:
        confirm_unless_refused(f"{source}struct t {{ char a; {member}; }} {rng.choice(['', '*g(void)'])};")


def macros_in(source, option, pattern):
    listing = subprocess.run(["gcc", option, "-E", "-"], input=source, capture_output=True, text=True)
    return set(re.findall(pattern, listing.stdout, re.M))


def defined_by(source):
    return macros_in(source, "-dM", r"^#define ([A-Za-z]\w*) ")


def expect_doubted(names, above, includes):
    for name in sorted(names):
        source = f"{above}#define {name} 7\n{includes}struct s {{ char a[{name}]; }};"
        assert run_tutor(source).returncode == 2, source


def check_familiar_headers():
    """No macro of a header that the tutor claims to know may replace the file's own unnoticed."""
    includes = [f"#include <{header}.h>\n" for header in
                "assert ctype inttypes stdarg stdbool stddef stdint stdio stdlib string".split()]
    for include in includes:
        expect_doubted(defined_by(include), "", include)

    # The headers may define more if the file defines a macro that they test, which -dU lists.
    everything = "".join(includes)
    seen = defined_by(everything)
    for switch in sorted(macros_in(everything, "-dU", r"^#undef (\w+)")):
        for value in (1, 500, 200809):
            above = f"#define {switch} {value}\n"
            more = defined_by(above + everything) - seen - {switch}
            expect_doubted(more, above, everything)
            seen |= more
    assert "SIZE_WIDTH" in seen


gcc.skip_unless_available()

count = int(sys.argv[1]) if len(sys.argv) > 1 else 600
accepted = [seed for seed in range(count) if try_file(seed)]
assert sum(seed % 2 == 0 for seed in accepted) > 0.45 * count and any(seed % 2 for seed in accepted)
for seed in range(count // 20):
    try_packing_macro(seed)
for seed in range(count // 4):
    try_prototype(seed)
check_familiar_headers()
