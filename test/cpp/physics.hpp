// Physics that the C++ tests share.
#pragma once

#include "motion.hpp"

constexpr double gravity = 9.81;

// The state is each part's place and then its speed.
inline void coast(double, motion::State y, motion::Values rates) {
  for (std::size_t i = 0; i < y.size(); i += 2) rates[i] = y[i + 1], rates[i + 1] = 0;
}
