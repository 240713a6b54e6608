// Returns each record's name and its declaration on one line, or else the refusal.
fn read(file: Str) -> Text {
  definitions = read_records(file) catch refusal { return "{refusal.line}: {refusal.reason}" }
  definitions
    .map(each => "{each.name}: {each.record.declare("v", "").words().list().join(" ")}")
    .join("\n")
}

// Returns how the tutor shows these members of a struct, which comes after the rest of the file.
fn shown(members: Str, above: Str = "") -> Text {
  text = read("{above} struct s \{ {members} };")
  text.cut_text("struct s: struct \{ ").1?.strip_suffix(" } v;") else text
}

test "records at the top level are listed in order, with earlier ones written out" {
  expect read("union u; struct a \{ union u \{ int i; } x; }; struct b \{ union u y[2]; };") == """
    struct a: struct \{ union \{ int i; } x; } v;
    struct b: struct \{ union \{ int i; } y[2]; } v;
    """
  expect read("// Nothing.\nstruct a;") == ""
}

test "a scalar keeps its spelling without const, and each name has its own stars and lengths" {
  expect shown("long const unsigned a, *const b, c[2][3];")
    == "long unsigned a; void *b; long unsigned c[2][3];"
  expect shown("const void **a; struct s *b; union later *c;") == "void *a; void *b; void *c;"
}

test "parentheses tell an array of pointers from a pointer to an array" {
  expect shown("int *a[3], (*b)[3], (*c[2])[3], (d[2])[3], ((e));")
    == "void *a[3]; void *b; void *c[2]; int d[2][3]; int e;"
}

test "what the tutor doesn't lay out is refused" {
  expect shown("int a : 3;") == "1: bit-fields aren't supported"
  expect shown("int : 3;") == "1: bit-fields aren't supported"
  expect shown("enum \{ red } a;") == "1: enums aren't supported"
  expect shown("long double a;") == "1: the type long double isn't supported"
  expect shown("union \{ int a; };") == "1: a member needs a name"
  expect shown("struct t \{ int a; };") == "1: a member needs a name"
  expect shown("int a __attribute__((aligned(16)));") == "1: attributes aren't supported"
  expect shown("_Alignas(8) int a;") == "1: _Alignas isn't supported here"
  expect shown("volatile int a;") == "1: volatile isn't supported here"
  expect shown("char a; unsigned __int128;") == "1: __int128 isn't supported here"
  expect shown("\n#include <a.h>\n") == "2: #include is only supported between declarations"
  expect shown("") == "1: this struct has no members"
  expect read("struct \{ int a; };") == "1: this declares nothing"
  expect read("struct s \{\nint a;") == "2: the file ends in the middle of a declaration"
  expect read("struct s \{ int a };") == "1: expected ';', not '}'"
}

test "a name with two underscores is refused at its own line, beside any record's brace" {
  kind = each("struct", "union")
  record = each(
    "{kind}\n__p\n\{ int a; } x",
    "{kind} t\n__p /* packed */\n\{ int a; } x",
    "{kind} t \{ int a; }\n__p\n",
    "{kind} \{ int a; } // packed\n__p\nx",
    "{kind} \{ int a; }\n__p(8) x",
  )

  file = each("{record};", "typedef {record};", "struct s \{ union \{ {record}; } u; };")
  expect read(file) == "2: __p may be a macro that changes the layout"
}

test "other names with underscores are accepted, and gcc's own words keep their reasons" {
  expect shown("struct _t \{ int __a; } _b, __c; struct __t *d; union \{ int i; } *__e;")
    == "struct \{ int __a; } _b; struct \{ int __a; } __c; void *d; void *__e;"
  expect read("struct s \{ int a; } __attribute__((packed));") == "1: attributes aren't supported"
  expect read("struct __extension__ \{ int a; };") == "1: __extension__ isn't supported here"
  expect read("struct s \{ int a; } __int128;") == "1: __int128 isn't supported here"
  expect read("enum __e \{ red };") == "1: enums aren't supported"
  expect read("#ifndef __A\n#define __A\nstruct s \{ int a; } __A;\n#endif")
    == "3: __A is the include guard's name"
}

test "an array's length is one positive number" {
  expect shown("char a[N][010];", "#define N 0x10\n") == "char a[16][8];"
  for length in ["", "0", "-1", "2 * 3", "(2)", "1.5", "M", "09", "sizeof(int)"] {
    expect shown("char a[{length}];").starts_with("1: an array's length has to be")
  }
}

test "a member's type has to be known by then" {
  expect shown("FILE *a;") == "1: unknown type FILE"
  for member in ["void a;", "struct s a;", "struct later a;"] {
    expect shown(member) == "1: the type of a has no known size"
  }

  expect shown("struct s (*a)[2];") == "1: this array's elements have no known size"
}

test "a member's name and a tag can't be repeated" {
  expect shown("int a;\nchar b, a;") == "2: this struct already has a member a"
  expect shown("int s; struct \{ int s; } a;") == "int s; struct \{ int s; } a;"
  expect shown("int a;", "struct s \{ int a; };\n") == "2: struct s is already defined"
  expect shown("struct s \{ int a; } a;") == "1: struct s is already defined"
  expect shown("int a;", "struct t \{ union s *a; };\n") == "2: s is already a union"
}

test "a record may have 65,536 bytes, padding included" {
  too_large = "1: this struct is over 65,536 bytes"
  expect shown("char a[65532]; int b;") == "char a[65532]; int b;"
  expect shown("char a[65533];\nint b;") == too_large
  expect shown("long a; char b[65529];") == too_large
  expect shown("int a; char b[0xffffffffffffff];") == too_large
  expect shown("char a[4294967296][4294967296];") == "1: this array is too large"
  expect shown("char a[18446744073709551617];") == "1: this array is too large"
}

test "a record may have 100 members, counting those of the records in it" {
  above = "struct t \{ char {List.filled_by(49, at => "m{at}").join(", ")}; };\n"
  expect shown("struct t a, b[9];", above).ends_with("} b[9];")
  expect shown("struct t a, b, *c;", above)
    == "2: this struct has over 100 members when written out"
}

test "records may nest 100 deep, and nothing is deep enough to crash" {
  expect shown("{"struct \{ ".repeat(99)}int a;{" } a;".repeat(99)}").ends_with("} a;")
  for member in ["struct \{".repeat(9999), "int {"(".repeat(9999)}", "int a{"[1]".repeat(9999)};"] {
    expect shown(member) == "1: this is nested too deeply"
  }
}

test "the first fault is the one that's reported" {
  expect shown("\nint a : 1;\n#pragma pack(1)\n$") == "2: bit-fields aren't supported"
  expect shown("\n#pragma pack(1)\nint a : 1;") == "2: this # line isn't supported"
  expect shown("char a[70000];\nint b : 1;") == "1: this struct is over 65,536 bytes"
  expect shown("int a, a\n#if 0\n;") == "1: this struct already has a member a"
}

fn names_in(file: Str) -> Text { read(file).lines().map(line => line.cut(':').0).join(", ") }

test "a record is known by its tag, or else by the first name that it declares" {
  expect names_in("typedef union u \{ int a; } u_t; static struct \{ int a; } x[2], y;")
    == "union u, x"
  expect names_in("typedef struct \{ int a; } *ref, pair; pair p; typedef pair again;") == "ref"
  expect names_in("int n; extern struct later l; char buffer[100000];") == ""
}

test "a typedef is written out, with a member's own lengths first" {
  above = "typedef const unsigned char byte, row[3], *text; typedef row grid[2], *rows;"
  expect shown("byte a; grid b[4]; text c[2]; rows d; row *e;", above)
    == "unsigned char a; unsigned char b[4][2][3]; void *c[2]; void *d; void *e;"
}

test "a typedef may name a record that's defined later" {
  expect shown("t a;", "typedef struct r t; struct r \{ t *next; };")
    == "struct \{ void *next; } a;"
  expect shown("t a;", "typedef struct r t;") == "1: the type of a has no known size"
}

test "a typedef's name is a member's name if there's a type before it" {
  expect shown("t t; unsigned u; long size_t;", "typedef char t, u;")
    == "char t; unsigned u; long size_t;"
  expect shown("unsigned t a;", "typedef char t;") == "1: expected ';', not 'a'"
}

test "the headers' types keep their names, unless the file has its own" {
  expect shown("bool a; size_t b; id c;", "typedef uint16_t id;") == "bool a; size_t b; uint16_t c;"
  expect shown(
    "bool a; uint64_t b;",
    "#include <stdio.h>\ntypedef int bool; typedef long uint64_t;",
  ) == "int a; long b;"
  expect shown("size_t a;", "int size_t;") == "1: unknown type size_t"
}

test "a file can't disagree with a header that it includes" {
  expect read("#include <stdint.h>\ntypedef unsigned char uint8_t;") == ""
  expect read("#include <stdint.h>\ntypedef char int8_t;").starts_with("2: int8_t is already")
  expect read("typedef int size_t;\n#include <stdio.h>").starts_with("2: size_t is already")
  expect read("bool a;\ntypedef int bool;").starts_with("2: bool is already")
  expect read("#include <stdbool.h>\ntypedef int bool;") == "2: bool isn't supported here"
  expect read("typedef int bool;\n#include <curses.h>")
    .starts_with("2: <curses.h> may redefine bool")
  expect shown("double complex;", "#include <complex.h>\n") == "2: complex isn't supported here"
}

test "a name may only be repeated as C allows" {
  for file in [
    "typedef unsigned a; typedef int unsigned a;",
    "typedef int r[2]; typedef const r a; typedef const int a[2];",
    "extern int a; int a; int a;",
    "static int a; extern int a;",
    "struct a; typedef struct a a;",
  ] {
    expect read(file) == ""
  }

  for file in [
    "typedef int a; typedef long a;",
    "typedef int *a; typedef char *a;",
    "typedef int a; typedef const int a;",
    "typedef struct \{ int i; } a; typedef struct \{ int i; } a;",
    "typedef int a; int a;",
    "int a[2], a[3];",
    "int a; static int a;",
  ] {
    expect read(file) == "1: a is already declared as something else"
  }
}

test "a variable needs a size and no initial value, and a member can't be static" {
  expect read("struct s \{ int a; }\nx = \{ 1 };") == "2: initial values aren't supported"
  expect read("struct later x;") == "1: the type of x has no known size"
  expect read("static extern int x;") == "1: extern isn't supported here"
  expect shown("static int a;") == "1: a member can't be declared with static"
}

test "a prototype is passed over, whatever types it has" {
  expect shown(
    "int a;",
    """
        int count(const struct node *first, bool all), other();
        extern FILE *open_log(char const *restrict path, int (*filter)(), ...);
        static inline long double mean(size_t n, const double values[n + 1][2]);
        enum color pick(void); enum color pick(void);
        void (*on_signal(int number, void (*handler)(int)))(int);
        void only_here(union s *u);
        """,
  ) == "int a;"
}

const keyword_headers = "#include <complex.h>\n#include <stdnoreturn.h>\n"

test "what only a prototype may have is refused in a member, a typedef and a variable" {
  (written, reason) = each(
    ("_Atomic int", "_Atomic isn't supported here"),
    ("_Atomic(int)", "_Atomic isn't supported here"),
    ("struct \{ char c[2]; } _Atomic", "_Atomic isn't supported here"),
    ("char *const __restrict__", "__restrict__ isn't supported here"),
    ("unsigned __int128", "__int128 isn't supported here"),
    ("double complex", "complex isn't supported here"),
    ("complex double", "unknown type complex"),
    ("long double _Complex", "the type long double isn't supported"),
    ("noreturn int", "unknown type noreturn"),
    ("int noreturn", "noreturn isn't supported here"),
  )

  expect shown("int a;", "{keyword_headers}{written} f(void);") == "int a;"
  for declaration in [
    "struct s \{ {written} a; };",
    "struct s \{ {written} a; } *f(void);",
    "typedef {written} a;",
    "{written} a;",
    "{written} f(void), a;",
  ] {
    expect read(keyword_headers + declaration) == "3: {reason}"
  }
}

test "what only a prototype may have counts against the names after it, and not those before" {
  expect read("int a, *volatile f(void), g(void);") == ""
  expect read("int *volatile f(void), a, g(void);") == "1: volatile isn't supported here"
  expect read("FILE *f(void); int a;") == ""
}

test "the first word that only a prototype may have is blamed for a later fault" {
  for rest in ["f(3);", "f(void) __attribute__((pure));", "volatile a;", "(".repeat(999)] {
    expect read("FILE *\n{rest}") == "1: unknown type FILE"
  }

  expect read("inline\nstruct s \{ int a\nint b; } f(void);") == "1: inline isn't supported here"
  expect shown("FILE *f(void)\nint b;") == "1: unknown type FILE"
}

test "complex and noreturn are names, unless their headers are included" {
  expect shown("double complex; int noreturn;") == "double complex; int noreturn;"
  expect shown("int noreturn;", keyword_headers) == "3: noreturn isn't supported here"
  expect read("noreturn void die(void);") == "1: unknown type noreturn"
  expect read("void fft(double complex *x);") == "1: expected ')', not '*'"
}

test "a parameter's length may be any expression, and a member's may not" {
  length = each("1 << 4", "n > 0 ? n % 8 : ~n", "sizeof(int[2])", "MAX(p->a, q.b)")
  expect shown("int a;", "void f(char b[{length}]);") == "int a;"
  expect shown("char b[{length}];").starts_with("1: an array's length has to be")
}

test "a parameter's length can't hide a member, a record or a # line" {
  expect read("void f(char b[3, int n);") == "1: expected ']', not ','"
  expect shown("void (*f)(char b[(1); int c[2]);") == "1: expected ']', not ';'"
  expect read("void f(char b[sizeof(struct \{ int a; })]);") == "1: expected ']', not '\{'"
  expect read("void f(char b[1\n%:define int char\n]);") == "2: expected ']', not '%'"
  expect read("void f(char b[1\n??=define int char\n]);") == "2: expected ']', not '?'"
  expect shown("void (*f)(char b[1:>), (*g)(char c<:1]);") == "1: bit-fields aren't supported"
}

test "a pointer to a function is a pointer, and a function isn't a member" {
  expect shown("int (*a)(void), *(*b[2])(int c[3]); f *c;", "typedef void f(int);")
    == "void *a; void *b[2]; void *c;"
  expect shown("int *a(void);") == "1: the type of a has no known size"
  expect shown("int a[2](void);") == "1: this array's elements have no known size"
  expect shown("FILE *(*a)(void);") == "1: unknown type FILE"
}

test "a missing comma doesn't make a pointer to a function" {
  expect shown("short (*a) (*b);") == "1: expected a parameter, not '*'"
  expect read("void f(int a int b);") == "1: int isn't supported here"
  expect read("void f(int a,);") == "1: expected a parameter, not ')'"
  expect read("void f(int a, int (*a)(int b));") == "1: there's already a parameter a"
}

test "what only looks like a prototype is refused" {
  expect read("int main(void) \{ return 0; }") == "1: a function's body isn't supported"
  expect read("void f(void) __attribute__((noreturn));") == "1: attributes aren't supported"
  expect read("void f(int a __attribute__((unused)));") == "1: attributes aren't supported"
  expect read("void f(struct s \{ int a; } *b);") == "1: expected ')', not '\{'"
  expect read("void f(int a;\nstruct s \{ int a; };") == "1: expected ')', not ';'"
  expect read("int f(3);") == "1: expected a parameter, not '3'"
  expect read("_Pragma(\"pack(1)\")") == "1: _Pragma isn't supported here"
  expect read("PACK(on);") == "1: unknown type PACK"
  expect read("FILE *f(void),\n*log;") == "1: unknown type FILE"
  expect read("typedef FILE *f(void);") == "1: unknown type FILE"
  expect read("enum color;") == "1: enums aren't supported"
  expect read("enum color\n\{ red };") == "1: enums aren't supported"
  expect read("int f(void)[2];") == "1: a function can't return an array or a function"
  expect read("typedef int f; int f(void);") == "1: f is already declared as something else"
}

// One for each keyword that can begin a member.
const members_by_keyword: List<Text> = [
  "char y",
  "short y",
  "int y",
  "long y",
  "signed y",
  "unsigned y",
  "float y",
  "double y",
  "_Bool y",
  "bool y",
  "void *y",
  "struct b \{ int i; } y",
  "union b *y",
]

// Expects a file to be accepted, and to be refused for just that if this `;` is left out.
fn expect_semicolon_missed(before: Str, after: Str) {
  headers = "#include <stdbool.h>\n{keyword_headers}"
  _ = read_records("{headers}{before};\n{after}")
  expect read("{headers}{before}\n{after}") == "5: expected ';', not '{after.cut(' ').0}'"
}

test "a semicolon that's missing between any two members is called that" {
  member = each("char x", "int w, *x[2]", "int (*x)(void)", "union \{ int i; } x")
  next = each(members_by_keyword + ["const int y"])
  expect_semicolon_missed("struct s \{ {member}", "{next}; };")
  expect_semicolon_missed("struct s \{ union \{ {member}", "{next}; } u; };")
}

const prototypes_by_keyword: List<Text> = [
  "inline int g(void)",
  "_Noreturn void g(void)",
  "noreturn void g(void)",
  "enum e g(void)",
  "volatile size_t *g(void)",
  "_Atomic int g(void)",
  "__int128 g(void)",
  "complex float g(void)",
]

test "a semicolon that's missing after any declared name is called that" {
  declaration = each(
    "int x",
    "typedef struct \{ int i; } x",
    "void f(int)",
    "FILE *f(void)",
    "inline int f(void)",
  )

  others: List<Text> = ["const int y", "typedef int y", "static int y", "extern int y"]
  next = each(members_by_keyword + prototypes_by_keyword + others)
  expect_semicolon_missed(declaration, "{next};")
}

test "a semicolon that's missing after any record is called that" {
  record = each("struct a \{ int x; }", "const union a \{ int x; }", "struct a")
  next = each(members_by_keyword + prototypes_by_keyword)
  expect_semicolon_missed(record, "{next};")
}

test "a word that may follow a record's brace isn't where its semicolon is missed" {
  above = "struct a \{ int x; }\n"
  expect read("{above}typedef\nstruct b \{ int y; } b;") == "3: expected ';', not 'struct'"
  expect read("{above}static inline int f(void);") == "2: expected ';', not 'inline'"
  expect names_in("{above}volatile *f(void);") == "struct a"
}

test "a semicolon is missed after a record that has no name yet" {
  expect read("typedef struct \{ int x; }\ntypedef int y;") == "2: expected ';', not 'typedef'"
  expect shown("union \{ int x; }\nint y;") == "2: expected ';', not 'int'"
}

test "a keyword keeps its reason where no semicolon fits, or what it begins isn't supported" {
  for member in ["char x, int y;", "char *int;", "char (x int);", "struct t int;", "size_t int;"] {
    expect shown(member) == "1: int isn't supported here"
  }

  expect read("int struct s \{ int x; };") == "1: struct isn't supported here"
  expect shown("struct s volatile *(*get)(void);") == "1: volatile isn't supported here"
  for above in ["struct s \{ char x", "struct s \{ char x; }", "int x"] {
    expect read("{above}\nvolatile int y;") == "2: volatile isn't supported here"
    expect read("{above}\nenum e \{ red } y;") == "2: enums aren't supported"
    expect read("{above}\n_Alignas(8) int y;") == "2: _Alignas isn't supported here"
  }
}
