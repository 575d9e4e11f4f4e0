// Helpers for tests that draw random problems.
#ifndef MOTION_DICE_HPP
#define MOTION_DICE_HPP

#include <cmath>
#include <cstdio>
#include <cstdlib>
#include <random>

#include "motion.hpp"

// Draws the parts of a random problem.
class Dice {
 public:
  explicit Dice(unsigned seed) : random_(seed) {}

  double between(double low, double high) { return low + (high - low) * random_() / 0x1p32; }
  double magnitude(double low, double high) { return std::pow(10, between(low, high)); }
  bool one_in(unsigned count) { return random_() % count == 0; }

  template <typename T>
  T one_of(std::initializer_list<T> choices) {
    return choices.begin()[random_() % choices.size()];
  }

 private:
  std::mt19937 random_;
};

// Whether a problem's floors and walls have the triggers that are drawn for them, or are barriers.
// Those that are drawn may be marked.
enum class Walls { drawn, marked, barriers };

inline motion::Trigger trigger_for(Walls walls, motion::Trigger drawn) {
  return walls == Walls::barriers ? motion::Trigger::barrier : drawn;
}

inline motion::Problem with_marks_for(Walls walls, motion::Problem problem) {
  for (motion::Watch& watch : problem.watches) {
    watch.counts_jumps = walls == Walls::marked && watch.trigger != motion::Trigger::impact;
  }
  return problem;
}

inline void expect_of_draw(bool holds, const char* kind, unsigned seed,
                           const motion::Solution& solution) {
  if (holds) return;
  std::fprintf(stderr, "%s %u went wrong: %s\n", kind, seed, solution.explanation.c_str());
  std::exit(1);
}

#endif
