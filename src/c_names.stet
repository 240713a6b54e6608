// The words that gcc has already taken on x86-64 Linux, and what a prototype may use them for.

pub fn word_set(words: Str) -> Set<Text> { Set.of(words.words().map(word => "{word}")) }

const keywords = word_set("""
  auto break case char const continue default do double else enum extern float for goto if inline
  int long register restrict return short signed sizeof static struct switch typedef union unsigned
  void volatile while _Alignas _Alignof _Atomic _BitInt _Bool _Complex _Generic _Imaginary
  _Noreturn _Pragma _Static_assert _Thread_local asm typeof _Accum _Fract _Sat _Decimal32
  _Decimal64 _Decimal128 _Float16 _Float32 _Float32x _Float64 _Float64x _Float128 _Float128x
  """)

// gcc's own keywords and macros. Most can also be spelled with `__` at the end.
const gcc_words = word_set("""
  __alignof __asm __attribute __auto_type __complex __const __extension __func __imag __inline
  __int128 __label __null __real __restrict __seg_fs __seg_gs __signed __thread __typeof __volatile
  linux unix __linux __unix __gnu_linux __amd64 __x86_64 _LP64 __LP64 __ELF __GNUC __STDC
  __STDC_HOSTED __STDC_VERSION __VERSION __FILE __LINE __DATE __TIME __COUNTER
  """)

// Returns whether a word means something to the compiler, so that a file can't use it as a name.
pub fn is_reserved(word: Str) -> Bool {
  keywords.has(word) or gcc_words.has(word.trim_suffix("__"))
}

// What a keyword does in a prototype. An `arithmetic` one spells a type, alone or with `long` and
// the like.
pub type Role = qualifier | function_specifier | arithmetic

// Returns none unless a prototype may have the keyword and a member may not.
pub fn role_in_prototype(keyword: Str) -> Role? {
  match keyword.trim_suffix("__") {
    "volatile" | "restrict" | "_Atomic" | "__const" | "__volatile" | "__restrict" => :qualifier
    "inline" | "__inline" | "_Noreturn" | "noreturn" => :function_specifier
    "__int128" | "__signed" | "_Complex" | "__complex" | "complex" => :arithmetic
    "_Float16" | "_Float32" | "_Float32x" | "_Float64" | "_Float64x" | "_Float128" => :arithmetic
    "_Decimal32" | "_Decimal64" | "_Decimal128" => :arithmetic
    else => none
  }
}
