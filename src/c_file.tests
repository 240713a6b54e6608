// Returns each record's name and its declaration on one line, or else the refusal.
fn read(file: Str) -> Text {
  definitions = read_records(file) catch refusal { return "{refusal.line}: {refusal.reason}" }
  definitions
    .map(each => "{each.name}: {each.record.declare("v", "").words().list().join(" ")}")
    .join("\n")
}

// Returns how the tutor shows these members of a struct, which comes after the rest of the file.
fn shown(members: Str, above: Str = "") -> Text {
  text = read("{above} struct s \{ {members} };")
  text.cut_text("struct s: struct \{ ").1?.strip_suffix(" } v;") else text
}

test "records at the top level are listed in order, with earlier ones written out" {
  expect read("union u; struct a \{ union u \{ int i; } x; }; struct b \{ union u y[2]; };") == """
    struct a: struct \{ union \{ int i; } x; } v;
    struct b: struct \{ union \{ int i; } y[2]; } v;
    """
  expect read("// Nothing.\nstruct a;") == ""
}

test "a scalar keeps its spelling without const, and each name has its own stars and lengths" {
  expect shown("long const unsigned a, *const b, c[2][3];")
    == "long unsigned a; void *b; long unsigned c[2][3];"
  expect shown("const void **a; struct s *b; union later *c;") == "void *a; void *b; void *c;"
}

test "parentheses tell an array of pointers from a pointer to an array" {
  expect shown("int *a[3], (*b)[3], (*c[2])[3], (d[2])[3], ((e));")
    == "void *a[3]; void *b; void *c[2]; int d[2][3]; int e;"
}

test "what the tutor doesn't lay out is refused" {
  expect shown("int a : 3;") == "1: bit-fields aren't supported"
  expect shown("int : 3;") == "1: bit-fields aren't supported"
  expect shown("enum \{ red } a;") == "1: enums aren't supported"
  expect shown("long double a;") == "1: the type long double isn't supported"
  expect shown("union \{ int a; };") == "1: a member needs a name"
  expect shown("struct t \{ int a; };") == "1: a member needs a name"
  expect shown("int a __attribute__((aligned(16)));") == "1: attributes aren't supported"
  expect shown("_Alignas(8) int a;") == "1: _Alignas isn't supported here"
  expect shown("volatile int a;") == "1: volatile isn't supported here"
  expect shown("char a; unsigned __int128;") == "1: __int128 isn't supported here"
  expect shown("\n#include <a.h>\n") == "2: #include is only supported between declarations"
  expect shown("") == "1: this struct has no members"
  expect read("struct \{ int a; };") == "1: this declares nothing"
  expect read("struct s \{\nint a;") == "2: the file ends in the middle of a declaration"
  expect read("struct s \{ int a };") == "1: expected ';', not '}'"
}

test "an array's length is one positive number" {
  expect shown("char a[N][010];", "#define N 0x10\n") == "char a[16][8];"
  for length in ["", "0", "-1", "2 * 3", "(2)", "1.5", "M", "09", "sizeof(int)"] {
    expect shown("char a[{length}];").starts_with("1: an array's length has to be")
  }
}

test "a member's type has to be known by then" {
  expect shown("FILE *a;") == "1: unknown type FILE"
  for member in ["void a;", "struct s a;", "struct later a;"] {
    expect shown(member) == "1: the type of a has no known size"
  }

  expect shown("struct s (*a)[2];") == "1: this array's elements have no known size"
}

test "a member's name and a tag can't be repeated" {
  expect shown("int a;\nchar b, a;") == "2: this struct already has a member a"
  expect shown("int s; struct \{ int s; } a;") == "int s; struct \{ int s; } a;"
  expect shown("int a;", "struct s \{ int a; };\n") == "2: struct s is already defined"
  expect shown("struct s \{ int a; } a;") == "1: struct s is already defined"
  expect shown("int a;", "struct t \{ union s *a; };\n") == "2: s is already a union"
}

test "a record may have 65,536 bytes, padding included" {
  too_large = "1: this struct is over 65,536 bytes"
  expect shown("char a[65532]; int b;") == "char a[65532]; int b;"
  expect shown("char a[65533];\nint b;") == too_large
  expect shown("long a; char b[65529];") == too_large
  expect shown("int a; char b[0xffffffffffffff];") == too_large
  expect shown("char a[4294967296][4294967296];") == "1: this array is too large"
  expect shown("char a[18446744073709551617];") == "1: this array is too large"
}

test "a record may have 100 members, counting those of the records in it" {
  above = "struct t \{ char {List.filled_by(49, at => "m{at}").join(", ")}; };\n"
  expect shown("struct t a, b[9];", above).ends_with("} b[9];")
  expect shown("struct t a, b, *c;", above)
    == "2: this struct has over 100 members when written out"
}

test "records may nest 100 deep, and nothing is deep enough to crash" {
  expect shown("{"struct \{ ".repeat(99)}int a;{" } a;".repeat(99)}").ends_with("} a;")
  for member in ["struct \{".repeat(9999), "int {"(".repeat(9999)}", "int a{"[1]".repeat(9999)};"] {
    expect shown(member) == "1: this is nested too deeply"
  }
}

test "the first fault is the one that's reported" {
  expect shown("\nint a : 1;\n#pragma pack(1)\n$") == "2: bit-fields aren't supported"
  expect shown("\n#pragma pack(1)\nint a : 1;") == "2: this # line isn't supported"
  expect shown("char a[70000];\nint b : 1;") == "1: this struct is over 65,536 bytes"
  expect shown("int a, a\n#if 0\n;") == "1: this struct already has a member a"
}
