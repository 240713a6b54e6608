struct p1 { char a; long b; char c; };
struct p2 { int i; int j; };
struct p3 { char a; int b; char c[2]; };
struct p4 { short s; int i; struct { int d; char e; } inner; char z; };
struct p5 { short s; char c; };
