struct six { char a; short b; char c; int d; char e; long f; };
struct seven { char a; short b; char c; int d; char e; long f; char g; };
