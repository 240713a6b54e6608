// The names that gcc and the system's headers have already taken on x86-64 Linux. The tutor reads
// no header, so this is all that it knows of them.

fn word_set(words: Str) -> Set<Text> { Set.of(words.words().map(word => "{word}")) }

const keywords = word_set("""
  auto break case char const continue default do double else enum extern float for goto if inline
  int long register restrict return short signed sizeof static struct switch typedef union unsigned
  void volatile while _Alignas _Alignof _Atomic _BitInt _Bool _Complex _Generic _Imaginary
  _Noreturn _Pragma _Static_assert _Thread_local asm typeof _Accum _Fract _Sat _Decimal32
  _Decimal64 _Decimal128 _Float16 _Float32 _Float32x _Float64 _Float64x _Float128 _Float128x
  """)

// gcc's own keywords and macros. Most can also be spelled with `__` at the end.
const gcc_words = word_set("""
  __alignof __asm __attribute __auto_type __complex __const __extension __func __imag __inline
  __int128 __label __null __real __restrict __seg_fs __seg_gs __signed __thread __typeof __volatile
  linux unix __linux __unix __gnu_linux __amd64 __x86_64 _LP64 __LP64 __ELF __GNUC __STDC
  __STDC_HOSTED __STDC_VERSION __VERSION __FILE __LINE __DATE __TIME __COUNTER
  """)

// Returns whether a word means something to the compiler, so that a file can't use it as a name.
pub fn is_reserved(word: Str) -> Bool {
  keywords.has(word) or gcc_words.has(word.trim_suffix("__"))
}

// What a keyword does in a prototype. An `arithmetic` one spells a type, alone or with `long` and
// the like.
pub type Role = qualifier | function_specifier | arithmetic

// Returns none unless a prototype may have the keyword and a member may not.
pub fn role_in_prototype(keyword: Str) -> Role? {
  match keyword.trim_suffix("__") {
    "volatile" | "restrict" | "_Atomic" | "__const" | "__volatile" | "__restrict" => :qualifier
    "inline" | "__inline" | "_Noreturn" | "noreturn" => :function_specifier
    "__int128" | "__signed" | "_Complex" | "__complex" | "complex" => :arithmetic
    "_Float16" | "_Float32" | "_Float32x" | "_Float64" | "_Float64x" | "_Float128" => :arithmetic
    "_Decimal32" | "_Decimal64" | "_Decimal128" => :arithmetic
    else => none
  }
}

const familiar_headers = word_set("""
  <assert.h> <ctype.h> <inttypes.h> <stdarg.h> <stdbool.h> <stddef.h> <stdint.h> <stdio.h>
  <stdlib.h> <string.h>
  """)

// The macros of all those headers, apart from the families that `may_define` finds by their start.
const familiar_macros = word_set("""
  bool true false static_assert NULL PTRDIFF_MAX PTRDIFF_MIN SIG_ATOMIC_MAX SIG_ATOMIC_MIN SIZE_MAX
  WCHAR_MAX WCHAR_MIN WINT_MAX WINT_MIN BUFSIZ EOF FILENAME_MAX FOPEN_MAX L_ctermid L_tmpnam
  P_tmpdir SEEK_CUR SEEK_END SEEK_SET TMP_MAX stderr stdin stdout BIG_ENDIAN BYTE_ORDER EXIT_FAILURE
  EXIT_SUCCESS FD_SETSIZE LITTLE_ENDIAN MB_CUR_MAX NFDBITS PDP_ENDIAN RAND_MAX WCONTINUED WEXITED
  WNOHANG WNOWAIT WSTOPPED WUNTRACED
  """)

// A header silently replaces a macro that the file defined above it, as <limits.h> does NAME_MAX.
// The answer only holds while none of the file's macros begins with `_`.
pub fn may_define(header: Str, name: Str) -> Bool {
  is_limit =
    name.trim_prefix("U").starts_with("INT") and name.cut_last('_').1 is some("MAX" | "MIN")
  is_format =
    (name.starts_with("PRI") or name.starts_with("SCN")) and name.get(3) is some('a'..='z' | 'X')

  not familiar_headers.has(header)
    or familiar_macros.has(name)
    or name.starts_with("_")
    or is_limit
    or is_format
}

// Returns the words that a header turns into keywords or numbers, so that they can't be names.
pub fn words_taken_by(header: Str) -> List<Text> {
  match header {
    "<stdbool.h>" => ["bool", "true", "false"]
    "<complex.h>" | "<tgmath.h>" => ["complex"]
    "<stdnoreturn.h>" => ["noreturn"]
    else => []
  }
}
