// Solves drawn problems in the way that the environment variable CUT names, so that each test of a
// single run can test an open one too.
//
//   whole     As a single run, printing a digest of each solution.
//   frames    By random frames and stops, printing digests that have to be the same.
//   changes   The same, but with changes that do nothing, and no digests.
#ifndef MOTION_CUTS_HPP
#define MOTION_CUTS_HPP

#include <algorithm>
#include <bit>
#include <string>

#include "dice.hpp"
#include "expect.hpp"
#include "motion.hpp"

// Hashes a solution exactly, except that it doesn't tell 0 from -0.
inline std::uint64_t digest(const motion::Solution& solution) {
  std::uint64_t hash = 0;
  const auto add = [&](std::span<const double> numbers) {
    for (const double number : numbers) {
      hash = std::rotl(hash ^ std::bit_cast<std::uint64_t>(number + 0.0), 29) * 0x9e3779b97f4a7c15;
    }
  };
  add({{double(solution.ending), solution.time, double(solution.step_count)}});
  add(solution.state);
  for (const auto& value : solution.values) add(value);
  for (const auto& event : solution.events) {
    add({{event.time, double(event.watch), double(event.direction)}});
  }
  return hash;
}

using TimedChange = std::function<void(double time, motion::Values state)>;

// Joins up the advances of an open run, with any change after each. Only a stop that the problem's
// own handler asks for ends it.
inline motion::Solution solve_by_frames(motion::Problem problem, const TimedChange& change = {}) {
  using motion::Ending, motion::Reply;

  // The draw only depends on the problem, so that one that fails can be run alone.
  motion::Solution whole{};
  whole.time = problem.end, whole.state = problem.state;
  Dice dice(digest(whole) >> 32);
  double length = dice.one_of({1 / 60.0, 0.25, dice.magnitude(-4, 0)});
  const bool has_stops = dice.one_in(2);

  bool is_over = false;
  problem.handler = [&, handler = problem.handler](const motion::Event& event, motion::Values y) {
    is_over = handler && handler(event, y) == Reply::stop;
    return is_over || (has_stops && dice.one_in(3)) ? Reply::stop : Reply::proceed;
  };

  motion::Run run(problem);
  double time = problem.start, frame_end = time;
  for (int frames = 0;;) {
    // Whole frames often end on events. The short ones after a stop end in a watch's band.
    if (time == frame_end) frame_end = std::min(frame_end + length, problem.end), frames++;
    if (frames == 50) length *= 8, frames = 0;
    const bool is_short = whole.ending == Ending::stopped && dice.one_in(2);
    const double until = is_short ? std::min(time + dice.magnitude(-17, -2), frame_end) : frame_end;

    motion::Solution frame = run.advance(until);
    EXPECT(time <= frame.time && frame.time <= until);
    for (const auto& event : frame.events) EXPECT(time <= event.time && event.time <= frame.time);
    time = frame.time;

    whole.events.insert(whole.events.end(), frame.events.begin(), frame.events.end());
    whole.values.insert(whole.values.end(), frame.values.begin(), frame.values.end());
    frame.events = std::move(whole.events), frame.values = std::move(whole.values);
    whole = std::move(frame);
    const bool is_final = whole.ending != Ending::waiting && whole.ending != Ending::stopped;
    if (is_over || is_final) return whole;
    if (change) run.change([&](motion::Values y) { change(time, y); });
  }
}

inline motion::Solution solve_draw(const motion::Problem& problem) {
  const char* const setting = std::getenv("CUT");
  if (!setting) return motion::solve(problem);

  const std::string cut = setting;
  if (cut == "changes") return solve_by_frames(problem, [](double, motion::Values) {});

  EXPECT(cut == "whole" || cut == "frames");
  auto solution = cut == "whole" ? motion::solve(problem) : solve_by_frames(problem);
  std::printf("%016llx\n", static_cast<unsigned long long>(digest(solution)));
  return solution;
}

#endif
