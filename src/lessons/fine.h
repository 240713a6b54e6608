#define _GNU_SOURCE 1
#include <stdint.h>
#define DIGITS 10
struct _entry { char size[DIGITS]; uint32_t mode; char __spare; } _first;
