#include <complex.h>
#include <stdnoreturn.h>
struct s { char a; int b; };
void lock(_Atomic int *p);
void cp(char *__restrict__ d, const char *__restrict__ s);
unsigned __int128 mul(long a, long b);
void fft(double complex *x, int n);
noreturn void die(void);
void fill(char b[1 << 4]);
