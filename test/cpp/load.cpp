// Runs that are too long or too large for the unoptimized tests.
#include <algorithm>
#include <cmath>

#include "expect.hpp"
#include "motion.hpp"
#include "physics.hpp"

namespace {

using motion::Ending;
using motion::Event;
using motion::Problem;
using motion::Reply;
using motion::State;
using motion::Trigger;
using motion::Values;

void a_thermostat_trips_a_million_times() {
  bool is_on = true;
  const double half_cycle = std::log(11.0 / 9.0);
  Problem problem{
      .end = 1'000'000.5 * half_cycle,
      .state = {19},
      .rates = [&](double, State y, Values rates) { rates[0] = (is_on ? 30 : 10) - y[0]; },
      .watches = {{Trigger::falling,
                   [&](double, State y) { return is_on ? 21 - y[0] : y[0] - 19; }}},
      .handler = [&](const Event&, Values) { return is_on = !is_on, Reply::proceed; },
  };
  for (int i = 0; i < 1'000'000; i++) problem.output_times.push_back(i / 5.0);
  const auto solution = motion::solve(problem);

  EXPECT(solution.ending == Ending::finished && solution.events.size() == 1'000'000);
  EXPECT(solution.values.size() == 1'000'000);
  for (const auto& value : solution.values) EXPECT(is_near(value[0], 20, 1 + 1e-9));
}

void a_thousand_balls_each_bounce_on_time() {
  constexpr std::size_t count = 1000;
  Problem problem{.end = 3};
  for (std::size_t i = 0; i < count; i++) {
    problem.state.insert(problem.state.end(), {1 + double(i) / count, 0});
    problem.watches.push_back({Trigger::falling, [i](double, State y) { return y[2 * i]; }});
  }
  problem.rates = [](double, State y, Values rates) {
    for (std::size_t i = 0; i < y.size(); i += 2) rates[i] = y[i + 1], rates[i + 1] = -gravity;
  };
  problem.handler = [](const Event& event, Values y) {
    y[2 * event.watch + 1] *= -1;
    return Reply::proceed;
  };
  const auto solution = motion::solve(problem);

  std::vector<double> due(count);
  const auto drop_time = [&](std::size_t i) {
    return std::sqrt(2 * problem.state[2 * i] / gravity);
  };
  for (std::size_t i = 0; i < count; i++) due[i] = drop_time(i);
  for (const Event& event : solution.events) {
    EXPECT(is_near(event.time, due[event.watch], 1e-10));
    due[event.watch] += 2 * drop_time(event.watch);
  }
  EXPECT(solution.ending == Ending::finished && std::ranges::min(due) > problem.end);
}

}  // namespace

int main() {
  a_thermostat_trips_a_million_times();
  a_thousand_balls_each_bounce_on_time();
}
