#pragma once
#include <stddef.h>
#include <stdint.h>
#include <stdbool.h>
typedef char label_t[3];
struct cache {
    label_t names[2];
    struct entry { uint16_t id; bool used; } ways[2][3];
    signed char replacement_policy;
};
struct table {
    char title[010];
    struct { long long key; uint8_t flags; } slots[0x20];
    struct entry spare;
    size_t count;
};
