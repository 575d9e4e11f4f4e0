// What the C++ tests share.
#pragma once

#include <cmath>
#include <cstdio>
#include <cstdlib>

#define EXPECT(condition) expect(condition, #condition, __FILE__, __LINE__)

inline void expect(bool holds, const char* condition, const char* file, int line) {
  if (holds) return;
  std::fprintf(stderr, "%s:%d: failed: %s\n", file, line, condition);
  std::exit(1);
}

inline bool is_near(double a, double b, double tolerance) { return std::abs(a - b) <= tolerance; }
