#include <stdint.h>
typedef struct { int64_t sec; int32_t nsec; } stamp_t;
struct inode {
    uint16_t mode;
    uint32_t uid, gid;
    uint8_t nlink;
    uint64_t size;
    stamp_t atime, mtime, ctime;
    uint32_t addrs[12], indirect;
    char dirty;
    struct inode *next;
    short ref;
};
