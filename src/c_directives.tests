// Returns the tokens that are left, or just the line and the reason if the file is refused.
fn expanded(file: Str) -> Text {
  var tokens = preprocess(c_tokens.tokenize(file))
  last = tokens.pop() else panic("expected a last token")
  if last.kind is :refused { return "{last.line}: {last.text}" }
  tokens.map(token => token.text).join(" ")
}

test "a macro is replaced from its #define on, wherever it stands" {
  expect expanded("N\n#define N 3 // three\na[N] N\n # define N 3\nN") == "N a [ 3 ] 3 3"
  expect expanded("#define N /* a\nb */ \\\n 0x10u\nN") == "0x10u"
}

test "includes, an include guard and #pragma once are passed over" {
  expect expanded("#pragma once\n#ifndef __A_H__\n#define __A_H__\n#include <a.h>\nb\n#endif // A")
    == "<a.h> b"
  expect expanded("#ifndef A_H\n#define A_H 1\nb\n#endif") == "b"
  expect expanded("#include <stdio.h>\n#ifndef A_H\n#define A_H\nb\n#endif\nc") == "<stdio.h> b c"
}

test "other # lines are refused" {
  for line in ["#pragma pack(1)", "#if 0", "#ifdef A", "#undef A", "#endif", "#line 9", "#"] {
    expect expanded("a\n{line}\nb") == "2: this # line isn't supported"
  }

  for line in ["#include \"a.h\"", "#include <a.h> b", "#include A", "#include <a.h"] {
    expect expanded(line) == "1: only #include <...> is supported"
  }

  for rest in ["A", "A (3)", "A 1+2", "A -1", "A 1.5", "A B", "A(x) 3", "A 08"] {
    expect expanded("#define {rest}") == "1: only #define NAME number is supported"
  }
}

test "an #ifndef is refused unless it's certain to be an include guard" {
  expect expanded("#ifndef N\n#define N 3\n#endif\na") == "1: {not_a_guard}"
  expect expanded("#ifndef A\n#define B\n#endif") == "1: {not_a_guard}"
  expect expanded("#ifndef __linux__\n#define __linux__\na\n#endif") == "1: {not_a_guard}"
  expect expanded("#include <stdio.h>\n#ifndef EOF\n#define EOF\n#endif") == "2: {not_a_guard}"
  expect expanded("#define A 1\n#ifndef A\n#define A\n#endif") == "2: {not_a_guard}"
  expect expanded("a\n#ifndef A\n#define A\n#endif") == "2: {not_a_guard}"
  expect expanded("#ifndef A\n#define A\na") == "1: this #ifndef has no #endif"
  expect expanded("#ifndef A\n#define A\n#else\n#endif") == "3: this # line isn't supported"
  expect expanded("#ifndef A\n#define A\n#endif\n#endif") == "4: this # line isn't supported"
  expect expanded("#ifndef A\n#define A\nint A;\n#endif") == "3: A is the include guard's name"
}

test "a macro can't change its value, or be named like a keyword" {
  expect expanded("#define N 3\n#define N 4") == "2: N is already defined as something else"
  expect expanded("#define long 4") == "1: long can't be a macro's name"
}

test "a macro isn't trusted after a header that may redefine it" {
  // gcc makes this 255, without a warning.
  expect expanded("#define NAME_MAX 20\n#include <limits.h>\na[NAME_MAX]")
    == "3: <limits.h> may redefine NAME_MAX, so put its #define below the #include"
  expect expanded("#define BUFSIZ 20\n#include <stdio.h>\nBUFSIZ").starts_with("3: <stdio.h> may")
  expect expanded("#define INT8_MAX 2\n#include <stdint.h>\nINT8_MAX").starts_with("3: <stdint.h>")
  expect expanded("#define NAME_MAX 20\n#include <stdio.h>\nNAME_MAX") == "<stdio.h> 20"
  expect expanded("#include <limits.h>\n#define NAME_MAX 20\nNAME_MAX") == "<limits.h> 20"
}

test "no header is familiar below a macro that begins with an underscore" {
  doubt = "<stdio.h> may redefine N, so put its #define below the #include"
  expect expanded("#define N 3\n#define _A 1\n#include <stdio.h>\nN") == "4: {doubt}"
  expect expanded("#ifndef _A_H\n#define _A_H\n#define N 3\n#include <stdio.h>\nN\n#endif")
    == "5: {doubt}"
  expect expanded("#define _A 1\n#include <ctype.h>\n#define N 3\n#include <stdio.h>\nN")
    == "5: {doubt}"

  expect expanded("#define _A 1\n#include <stdio.h>\n#define N 3\nN") == "<stdio.h> 3"
  expect expanded("#define N 3\n#include <stdio.h>\n#define _A 1\nN") == "<stdio.h> 3"
  expect expanded("#define A_ 1\n#define N 3\n#include <stdio.h>\nN") == "<stdio.h> 3"
  expect expanded("#define _A 1\n#define N 3\nN\n#include <stdio.h>") == "3 <stdio.h>"
}
