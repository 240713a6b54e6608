#ifndef LAB_H
#define LAB_H
#include <stdbool.h>
#include <stdint.h>

#define CORNERS 3

/* A point on the screen; struct fake { int a; }; is only a comment. */
typedef struct { short x, y; unsigned char tag; } point_t;

struct node;
typedef struct node node_t;
struct node {
    bool live;            // still in the list
    const char *name, initial;
    point_t pts[CORNERS];
    node_t *next;
};

int count(const struct node *first, bool all);
#endif
