#include <stdio.h>
typedef int bool;
FILE *open_log(const char *restrict path, ...);
struct ops { char kind; bool ready; int (*run)(FILE *log); int (*grid)[3]; int *rows[2]; };
