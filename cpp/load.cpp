// Runs that are too long or too many for the unoptimized tests.
#include <algorithm>
#include <cmath>
#include <cstdio>
#include <random>

#include "expect.hpp"
#include "motion.hpp"

namespace {

using motion::Direction;
using motion::Ending;
using motion::Event;
using motion::Problem;
using motion::Reply;
using motion::State;
using motion::Trigger;
using motion::Values;

constexpr double gravity = 9.81;

void a_thermostat_trips_a_million_times() {
  bool is_on = true;
  const double half_cycle = std::log(11.0 / 9.0);
  Problem problem{
      .end = 1'000'000.5 * half_cycle,
      .state = {19},
      .rates = [&](double, State y, Values rates) { rates[0] = (is_on ? 30 : 10) - y[0]; },
      .watches = {{Trigger::falling,
                   [&](double, State y) { return is_on ? 21 - y[0] : y[0] - 19; }}},
      .handler = [&](const Event&, Values) { return is_on = !is_on, Reply::proceed; },
  };
  for (int i = 0; i < 1'000'000; i++) problem.output_times.push_back(i / 5.0);
  const auto solution = motion::solve(problem);

  EXPECT(solution.ending == Ending::finished && solution.events.size() == 1'000'000);
  EXPECT(solution.values.size() == 1'000'000);
  for (const auto& value : solution.values) EXPECT(is_near(value[0], 20, 1 + 1e-9));
}

void a_thousand_balls_each_bounce_on_time() {
  constexpr std::size_t count = 1000;
  Problem problem{.end = 3};
  for (std::size_t i = 0; i < count; i++) {
    problem.state.insert(problem.state.end(), {1 + double(i) / count, 0});
    problem.watches.push_back({Trigger::falling, [i](double, State y) { return y[2 * i]; }});
  }
  problem.rates = [](double, State y, Values rates) {
    for (std::size_t i = 0; i < y.size(); i += 2) rates[i] = y[i + 1], rates[i + 1] = -gravity;
  };
  problem.handler = [](const Event& event, Values y) {
    y[2 * event.watch + 1] *= -1;
    return Reply::proceed;
  };
  const auto solution = motion::solve(problem);

  std::vector<double> due(count);
  const auto drop_time = [&](std::size_t i) {
    return std::sqrt(2 * problem.state[2 * i] / gravity);
  };
  for (std::size_t i = 0; i < count; i++) due[i] = drop_time(i);
  for (const Event& event : solution.events) {
    EXPECT(is_near(event.time, due[event.watch], 1e-10));
    due[event.watch] += 2 * drop_time(event.watch);
  }
  EXPECT(solution.ending == Ending::finished && std::ranges::min(due) > problem.end);
}

// Drops a ball on a floor that may be far off and moving, with a random start, drag and tolerance.
void a_random_drop_piles_up_on_its_floor(unsigned seed) {
  std::mt19937 random(seed);
  const auto between = [&](double low, double high) {
    return low + (high - low) * random() / 0x1p32;
  };
  const auto one_of = [&]<typename T>(std::initializer_list<T> choices) {
    return choices.begin()[random() % choices.size()];
  };
  const auto magnitude = [&](double low, double high) { return std::pow(10, between(low, high)); };

  const double restitution = one_of({0.0, 1e-12, 1e-6, 1e-3, between(0, 0.9), 0.95, 0.99});
  const double floor = one_of({0.0, magnitude(-3, 5), -magnitude(-3, 5)});
  const double start = one_of({0.0, magnitude(-2, 6), -magnitude(-2, 6)});
  const double height = one_of({0.0, 1.0, magnitude(-2, 2), magnitude(-2, 2)});
  const double lift = one_of({0.0, between(-1, 1)});
  const double drag = one_of({0.0, between(0, 1)});
  const double gain = one_of({1.0, 1e6});
  const bool snaps = one_of({false, true});
  int bounces = 0;

  const auto solution = motion::solve({
      .start = start,
      .end = start + 1e4,
      .state = {floor + height, lift, floor},
      .rates =
          [&](double, State y, Values rates) {
            rates[0] = y[1];
            rates[1] = -gravity - drag * (y[1] - lift) * std::abs(y[1] - lift);
            rates[2] = lift;
          },
      .watches = {{one_of({Trigger::falling, Trigger::impact, Trigger::either}),
                   [&](double, State y) { return gain * (y[0] - y[2]); }}},
      .handler =
          [&](const Event& event, Values y) {
            if (event.direction == Direction::falling) y[1] = lift - restitution * (y[1] - lift);
            if (snaps) y[0] = y[2];
            return ++bounces < 20'000 ? Reply::proceed : Reply::stop;
          },
      .options = {.relative_tolerance = magnitude(-12, -3)},
  });

  const bool is_on_floor = is_near(solution.state[0], solution.state[2], 1e-7);
  if (solution.ending == Ending::piled_up && is_on_floor) return;
  std::fprintf(stderr, "drop %u went wrong: %s\n", seed, solution.explanation.c_str());
  std::exit(1);
}

}  // namespace

int main() {
  a_thermostat_trips_a_million_times();
  a_thousand_balls_each_bounce_on_time();
  for (unsigned seed = 0; seed < 3000; seed++) a_random_drop_piles_up_on_its_floor(seed);
}
