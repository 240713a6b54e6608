import ./samples { char, int, pointer, short, struct_of, union_of }

test "a declaration is valid C, with an array's outer length first" {
  record =
    struct_of([pointer(), :array(:array(short(), 3), 2), :array(union_of([char(), int()]), 2)])

  expect record.declare("v", "") == """
    struct \{
        void *a;
        short b[2][3];
        union \{
            char a;
            int b;
        } c[2];
    } v;
    """
}

test "parts are listed in order, with their C names" {
  parts = struct_of([char(), :array(union_of([char(), int()]), 2)]).parts()
  expect parts.map(part => part.name).join(" ") == "a b b[0] b[0].a b[0].b b[1] b[1].a b[1].b"
  expect parts[6] == Part { name: "b[1].a", route: [1, 1, 0], c_type: char() }
}

test "a member keeps its own spelling of a scalar" {
  members: List<Member> = [
    Member { name: "a", c_type: :array(short(), 2), spelling: "short unsigned" },
    Member { name: "b", c_type: :scalar(:long_long), spelling: "size_t" },
  ]

  expect CType.record(:struct, members).declare("v", "") == """
    struct \{
        short unsigned a[2];
        size_t b;
    } v;
    """
}
