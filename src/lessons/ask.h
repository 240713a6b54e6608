#include <stdint.h>
struct s { uint8_t kind; uint64_t stamp; short port; };
