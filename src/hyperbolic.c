// The C side of hyperbolic.stet, which checks every value that this returns.
// cc: -lm
#include <complex.h>
#include "stet.h"

static ComplexList hyperbolic_ctanh(ComplexList arguments) {
  ComplexList values = {0};
  for (size_t at = 0; at < arguments.size; at++) {
    double complex value = ctanh(CMPLX(arguments.data[at].real, arguments.data[at].imaginary));
    stet_push(&values, (Complex){.real = creal(value), .imaginary = cimag(value)});
  }
  return values;
}
