// What an `#include` may do to a student's file. The tutor reads no header, so this is all that it
// knows of which one defines what.
import ./c_names { word_set }
import ./c_scalars { Standard }

const familiar_headers = word_set("""
  <assert.h> <ctype.h> <inttypes.h> <stdarg.h> <stdbool.h> <stddef.h> <stdint.h> <stdio.h>
  <stdlib.h> <string.h>
  """)

// The macros of all those headers, apart from the families that `may_define` finds by their start.
const familiar_macros = word_set("""
  bool true false static_assert NULL PTRDIFF_MAX PTRDIFF_MIN SIG_ATOMIC_MAX SIG_ATOMIC_MIN SIZE_MAX
  WCHAR_MAX WCHAR_MIN WINT_MAX WINT_MIN BUFSIZ EOF FILENAME_MAX FOPEN_MAX L_ctermid L_tmpnam
  P_tmpdir SEEK_CUR SEEK_END SEEK_SET TMP_MAX stderr stdin stdout BIG_ENDIAN BYTE_ORDER EXIT_FAILURE
  EXIT_SUCCESS FD_SETSIZE LITTLE_ENDIAN MB_CUR_MAX NFDBITS PDP_ENDIAN RAND_MAX WCONTINUED WEXITED
  WNOHANG WNOWAIT WSTOPPED WUNTRACED
  """)

// A header at one `#include`. What it defines there depends on the file's macros above it.
pub type Inclusion { is_familiar: Bool }

pub fn Inclusion.new<T>(header: Str, macros_above: Map<Text, T>) -> Inclusion {
  // A macro such as _GNU_SOURCE makes even a familiar header define more than the tutor knows.
  may_define_more = macros_above.any((name, _) => name.starts_with("_"))
  Inclusion { is_familiar: familiar_headers.has(header) and not may_define_more }
}

// A header silently replaces a macro that the file defined above it, as <limits.h> does NAME_MAX.
pub fn Inclusion.may_define(self, name: Str) -> Bool {
  not @is_familiar
    or familiar_macros.has(name)
    or name.starts_with("_")
    or is_integer_limit(name)
    or is_format(name)
}

fn is_integer_limit(name: Str) -> Bool {
  name.trim_prefix("U").starts_with("INT") and name.cut_last('_').1 is some("MAX" | "MIN")
}

fn is_format(name: Str) -> Bool {
  (name.starts_with("PRI") or name.starts_with("SCN")) and name.get(3) is some('a'..='z' | 'X')
}

// Returns the words that a header turns into keywords or numbers, so that they can't be names.
pub fn words_taken_by(header: Str) -> List<Text> {
  match header {
    "<stdbool.h>" => ["bool", "true", "false"]
    "<complex.h>" | "<tgmath.h>" => ["complex"]
    "<stdnoreturn.h>" => ["noreturn"]
    else => []
  }
}

pub fn declares(header: Str, standard: Standard) -> Bool {
  match standard {
    :bool => header == "<stdbool.h>"
    :size_t => header is "<stddef.h>" | "<stdio.h>" | "<stdlib.h>" | "<string.h>"
    else => header is "<stdint.h>" | "<inttypes.h>"
  }
}

// These types are macros, so any header could replace the file's own typedef without a complaint.
pub const macro_types: List<Standard> = [:bool]
