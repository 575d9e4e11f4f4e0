// What the C++ tests share.
#pragma once

#include <cmath>
#include <cstdio>
#include <cstdlib>
#include <string>

#define EXPECT(condition) expect(condition, #condition, __FILE__, __LINE__)

inline void expect(bool holds, const char* condition, const char* file, int line) {
  if (holds) return;
  std::fprintf(stderr, "%s:%d: failed: %s\n", file, line, condition);
  std::exit(1);
}

inline bool is_near(double a, double b, double tolerance) { return std::abs(a - b) <= tolerance; }

// Returns the message of the exception that some work throws.
template <typename Exception>
std::string thrown_by(auto work) {
  try {
    (void)work();
  } catch (const Exception& exception) {
    return exception.what();
  }
  return "nothing was thrown";
}
