// The ways that a student's file may write a scalar type, other than a pointer.
import ./c_types { Scalar }

// `identity` is the same for all the ways to write one type, and differs between types.
pub data Spelled { scalar: Scalar, spelling: Text, identity: Text }

pub fn is_scalar_word(word: Str) -> Bool { is_sign(word) or scalar_for(word) is not none }

fn is_sign(word: Str) -> Bool { word is "signed" | "unsigned" }

// The words are in alphabetical order, without a sign.
table scalar_for(words: Str) -> Scalar? {
  "_Bool"                        => :bool
  "char"                         => :char
  "short" or "int short"         => :short
  "int" or ""                    => :int
  "long" or "int long"           => :long
  "long long" or "int long long" => :long_long
  "float"                        => :float
  "double"                       => :double
  else                           => none
}

// C takes the words in any order. Returns none if they aren't a type that the tutor knows.
pub fn from_words(words: [Text]) -> Spelled? {
  scalar = try scalar_for(words.filter(word => not is_sign(word)).sorted().join(" "))
  sign = match words.filter(word => is_sign(word)).join(" ") {
    "" => ""
    "unsigned" if scalar.is_integer => "unsigned "
    // Only for a char is `signed` another type.
    "signed" if scalar.is_integer => if scalar is :char { "signed " } else { "" }
    else => return none
  }

  Spelled { scalar, spelling: words.join(" "), identity: "{sign}{scalar.name}" }
}

// The types that come from headers. Those of 8 bytes are longs to the compiler, but not to a
// student who gives a long 4 bytes.
pub table Standard | scalar: Scalar | identity: Str {
  bool             | :bool          | "bool"
  size_t           | :long_long     | "unsigned long"
  int8_t           | :char          | "signed char"
  uint8_t          | :char          | "unsigned char"
  int16_t          | :short         | "short"
  uint16_t         | :short         | "unsigned short"
  int32_t          | :int           | "int"
  uint32_t         | :int           | "unsigned int"
  int64_t          | :long_long     | "long"
  uint64_t         | :long_long     | "unsigned long"
}

pub fn Standard.spelled(self) -> Spelled {
  Spelled { scalar: @scalar, spelling: @name, identity: @identity }
}
