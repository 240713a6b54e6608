fn read(spelling: Str) -> Spelled? { from_words(spelling.words().map(word => "{word}")) }

fn identity_of(spelling: Str) -> Text? { read(spelling)?.identity }

test identity_of {
  "char"                   => "char"
  "char signed"            => "signed char"
  "signed"                 => "int"
  "unsigned"               => "unsigned int"
  "int signed short"       => "short"
  "long unsigned int"      => "unsigned long"
  "long int long unsigned" => "unsigned long_long"
  "long double"            => none
  "long long long"         => none
  "short long"             => none
  "int int"                => none
  "unsigned float"         => none
  "unsigned _Bool"         => none
  "signed unsigned"        => none
  "unsigned unsigned char" => none
}

test "a type keeps its spelling" {
  expect read("long unsigned int")?.spelling == "long unsigned int"
  expect Standard.uint16_t.spelled().spelling == "uint16_t"
}

test "a header's type is as large as its name says, and only a plain long is a long" {
  for standard in Standard.all[2..] {
    expect standard.name.ends_with("int{8 * standard.scalar.size}_t")
  }

  expect Standard.all.all(standard => standard.scalar is not :long)
  expect read("long long")?.scalar == :long_long and read("unsigned long")?.scalar == :long
}
