#include <stdint.h>
struct {
    char kind;
    unsigned long hash;
    int64_t stamp;
    int *refs[2];
} rec, other;
