// How a lesson draws the padding in a union. src/drawing.tests has the rest of the drawing's rules.
import server/scenarios { run_command }
import ../main { with_tool }

test "padding that another member of a union assigns isn't called or drawn zero" with scenarios {
  bytes = "5b 61 00 00 72 56 78 2f 15 68 4c 34"
  assignments = """
    v starts as all zeros. Each line changes only the bytes of what it assigns:

        v.a = 0x615b;
        v.c.d = 0x2f78643f;
        v.c.e.f = 0x5672;
        v.c.e.g = 0x344c6815;

    """

  chart = """
      part     offset size align  0  1  2  3  4  5  6  7  8  9  10 11
      a             0    2     2  5b 61
      b             2    2     2        00 00
      c             4    8     4              ────────────────────────
        c.d         4    4     4              72 56 78 2f
        c.e         4    8     4              ────────────────────────
          c.e.f     4    2     2              72 56
          padding   6    2                          78 2f
          c.e.g     8    4     4                          15 68 4c 34
        c.h         4    1     1              72
      all of v      0   12     4  5b 61 00 00 72 56 78 2f 15 68 4c 34

    """

  with_tool(() => {
    options = "--seed 11 --level 3 --rounds 2"
    answered = run_command(options, input: "skip\n8\n12\n{bytes}\n").stdout
    expect answered.contains("\nCorrect.\n\n{chart}")
    expect answered.contains("\n{assignments}\nGive every byte")

    skipped = run_command(options, input: "skip\nskip\n").stdout
    expect skipped.ends_with("\n{assignments}\n  Bytes of v: {bytes}\n\n{chart}")
  })
}

test "padding that another member of a union uses is drawn in hex, even if it's 00" with scenarios {
  with_tool(() => {
    output = run_command("--seed 63 --level 3 --rounds 2", input: "skip\nskip\n").stdout
    expect output.ends_with("""
        Bytes of v: 6a 00 62 00 00 00 00 00 60 17 75 40 5f 23 00 00

        part     offset size align  0  1  2  3  4  5  6  7  8  9  10 11 12 13 14 15
        a             0   12     4  ────────────────────────────────────
          a.b         0   12     4  6a 00 62 00 00 00 00 00 60 17 75 40
          a.c         0    3     1  6a 00 62
          a.d         0    4     2  ────────────
            a.d.e     0    2     2  6a 00
            a.d.f     2    1     1        62
            padding   3    1                 00
        g            12    2     2                                      5f 23
        padding      14    2                                                  .. ..
        all of v      0   16     4  6a 00 62 00 00 00 00 00 60 17 75 40 5f 23 .. ..

      """)
  })
}
