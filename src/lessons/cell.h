union cell { char c; short s; int i; float f; double d; void *p; char text[9]; struct { char tag; int n; } boxed; };
