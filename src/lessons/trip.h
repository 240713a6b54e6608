struct trip { char kind; short seats; char open; struct { short x; char y; } from; int fare; struct { char h; short m; } stops[2]; char last; };
