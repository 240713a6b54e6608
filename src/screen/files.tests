// What the tutor says of a file that it can't teach from. src/c_file.tests has more of the reasons.
import server/scenarios { CommandResult, run_command, write_file }
import ../main { with_tool }

fn expect_refused(file: Str, line_and_reason: Str, name: Str = "lab.h") {
  with_tool(() => {
    write_file(name, file)
    expect run_command("--seed 1 --from {name}")
      == CommandResult { exit_code: 2, stderr: "{name}:{line_and_reason}\n" }
  })
}

test "a refused file gets just its first fault, on standard error" with scenarios {
  expect_refused(
    """
      struct fine \{ char a; int b; };
      /* two
         lines */
      struct flags \{
          char kind;
          unsigned ready : 1;
          long double x;
      };

      """,
    "6: bit-fields aren't supported",
    name: "flags.h",
  )

  expect_refused(
    """
      #include <stdint.h>

      #pragma pack(1)
      struct header \{ uint8_t kind; uint32_t length; };

      """,
    "3: this # line isn't supported",
    name: "wire.h",
  )
}

test "a record that a header's macro may pack is refused" with scenarios {
  expect_refused(
    """
      #include <stdint.h>
      #include <sys/epoll.h>
      struct s \{
          uint32_t events;
          uint64_t data;
      } __EPOLL_PACKED;

      """,
    "6: __EPOLL_PACKED may be a macro that changes the layout",
  )
}

test "a nested record that may be packed is refused, even with no #include" with scenarios {
  expect_refused(
    """
      struct frame \{
          char kind;
          struct __packed \{ char tag; int value; } body;
      };

      """,
    "3: __packed may be a macro that changes the layout",
  )
}

test "a length is refused if a macro above it lets a familiar header replace it" with scenarios {
  (feature, length, header) = each(
    ("_GNU_SOURCE 1", "SIZE_WIDTH", "<stdint.h>"),
    ("_XOPEN_SOURCE 500", "L_cuserid", "<stdio.h>"),
  )

  expect_refused(
    """
      #define {feature}
      #define {length} 10
      #include {header}
      struct s \{ char size[{length}]; uint32_t mode; };

      """,
    "4: {header} may redefine {length}, so put its #define below the #include",
  )
}

test "a guard that begins with an underscore lets a familiar header replace a length"
    with scenarios {
  expect_refused(
    """
      #ifndef _GUARD_H
      #define _GUARD_H
      #define N 3
      #include <stdint.h>
      struct s \{ char a[N]; uint32_t b; };
      #endif

      """,
    "5: <stdint.h> may redefine N, so put its #define below the #include",
  )
}

test "a file's own bool is refused above even a familiar header" with scenarios {
  expect_refused(
    "typedef int bool;\n#include <stdio.h>\nstruct s \{ char a; bool b; };\n",
    "2: <stdio.h> may redefine bool, so put its typedef below the #include",
  )
}

test "a missing semicolon is called that" with scenarios {
  expect_refused("struct s \{\n    char x\n    int y;\n};\n", "3: expected ';', not 'int'")
  expect_refused("struct a \{ int x; }\nstruct b \{ int y; };\n", "2: expected ';', not 'struct'")
}

test "a prototype's unknown type is blamed if a variable shares it, but not for a missing semicolon"
    with scenarios {
  record = "struct s \{ char a; int b; };\n"
  expect_refused(
    "#include <stdio.h>\n{record}FILE *open_log(void),\n     *current;\n",
    "3: unknown type FILE",
  )

  expect_refused(
    "#include <stdio.h>\nFILE *open_log(void)\n{record}",
    "3: expected ';', not 'struct'",
  )
}

test "a file that's missing or has no records is refused" with scenarios {
  with_tool(() => {
    expect run_command("--from lab.h")
      == CommandResult { exit_code: 2, stderr: "lab.h: no such file or folder\n" }

    write_file("lab.h", each("", "struct node; int count(struct node *first);"))
    expect run_command("--from lab.h")
      == CommandResult { exit_code: 2, stderr: "lab.h: no struct or union is defined\n" }
  })
}
