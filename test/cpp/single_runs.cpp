// Tests the built library through its C++ interface.
#include <cmath>
#include <thread>

#include "expect.hpp"
#include "motion.hpp"

namespace {

using motion::Direction;
using motion::Ending;
using motion::Event;
using motion::Problem;
using motion::Reply;
using motion::State;
using motion::Trigger;
using motion::Values;

Problem spring() {
  return {
      .end = 10,
      .state = {1, 0},
      .rates = [](double, State y, Values rates) { rates[0] = y[1], rates[1] = -y[0]; },
  };
}

void values_come_back_for_each_time() {
  Problem problem = spring();
  problem.output_times = {0, 2.5, 10};
  const auto solution = motion::solve(problem);

  EXPECT(solution.ending == Ending::finished && solution.time == 10);
  EXPECT(solution.explanation == "Reached the end, at t = 10.");
  EXPECT(solution.values.size() == 3 && solution.values[0] == problem.state);
  EXPECT(is_near(solution.values[1][0], std::cos(2.5), 1e-7));
  EXPECT(solution.values[2] == solution.state);
}

void each_option_reaches_the_solver() {
  const auto steps_with = [](motion::Options options) {
    Problem problem = spring();
    problem.options = options;
    return motion::solve(problem).step_count;
  };

  EXPECT(steps_with({.relative_tolerance = 1e-3}) < steps_with({}) / 2);
  EXPECT(steps_with({.absolute_tolerance = 1e-3}) < steps_with({}) / 2);
  EXPECT(steps_with({.max_step = 0.01}) >= 1000);
}

void bad_problems_are_refused() {
  Problem problem = spring();
  problem.state[1] = NAN;
  EXPECT(thrown_by<std::invalid_argument>([&] { return motion::solve(problem); }) ==
         "state[1] must be finite");
  EXPECT(thrown_by<std::invalid_argument>([&] { return motion::solve({}); }) ==
         "rates must be set");

  problem = spring();
  problem.watches = {{.trigger = Trigger::barrier,
                      .value = [](double, State y) { return y[0]; },
                      .counts_jumps = true}};
  EXPECT(thrown_by<std::invalid_argument>([&] { return motion::solve(problem); }) ==
         "watches[0] can't count jumps, since it's an impact or a barrier");
}

void a_forgotten_rate_ends_the_run() {
  Problem problem = spring();
  problem.rates = [](double, State y, Values rates) { rates[0] = y[1]; };
  EXPECT(motion::solve(problem).ending == Ending::rates_not_finite);
}

void an_exception_from_the_rates_reaches_the_caller() {
  Problem problem = spring();
  problem.rates = [](double, State, Values) { throw std::out_of_range("off the table"); };
  EXPECT(thrown_by<std::out_of_range>([&] { return motion::solve(problem); }) == "off the table");
}

double one_second_timer(double time, State) { return time - 1; }

void a_handler_can_change_the_state_and_stop() {
  Problem problem = spring();
  problem.watches = {{Trigger::rising, one_second_timer, -1},
                     {Trigger::falling, one_second_timer, 9},
                     {Trigger::either, one_second_timer, 0},
                     {Trigger::impact, one_second_timer, 5}};
  problem.handler = [](const Event& event, Values state) {
    state[0] = event.watch == 3 ? 20 : state[0] + 1;
    return event.watch == 2 ? Reply::stop : Reply::proceed;
  };
  const auto solution = motion::solve(problem);

  const std::vector<Event> handled{{1, 3, Direction::rising}, {1, 2, Direction::rising}};
  const std::vector<Event> skipped{{1, 0, Direction::rising}};
  EXPECT(solution.ending == Ending::stopped && solution.state[0] == 21);
  EXPECT(solution.events == handled && solution.skipped == skipped);
}

void a_tie_window_joins_close_events() {
  Problem problem = spring();
  problem.watches = {{Trigger::rising, one_second_timer},
                     {Trigger::rising, [](double time, State) { return time - 1.000001; }, 1}};
  EXPECT(motion::solve(problem).events[0].watch == 0);

  problem.options.tie_window = 1e-5;
  EXPECT(motion::solve(problem).events[0].watch == 1);
}

void events_are_logged_without_a_handler() {
  const auto solution = motion::solve({
      .end = 2,
      .rates = [](double, State, Values) {},
      .watches = {{Trigger::either, [](double time, State) { return 1 - time; }}},
  });
  EXPECT(solution.events == std::vector<Event>({{1, 0, Direction::falling}}));
}

void exceptions_from_watches_and_handlers_reach_the_caller() {
  Problem problem = spring();
  problem.watches = {{Trigger::rising, one_second_timer}};
  problem.handler = [](const Event&, Values) -> Reply { throw std::logic_error("handler"); };
  EXPECT(thrown_by<std::logic_error>([&] { return motion::solve(problem); }) == "handler");

  problem.watches[0].value = [](double, State) -> double { throw std::logic_error("watch"); };
  EXPECT(thrown_by<std::logic_error>([&] { return motion::solve(problem); }) == "watch");

  problem.watches[0].value = nullptr;
  EXPECT(thrown_by<std::invalid_argument>([&] { return motion::solve(problem); }) ==
         "each watch's value must be set");
}

void a_bad_ending_names_its_watch() {
  Problem problem = spring();
  problem.watches = {{Trigger::rising, one_second_timer},
                     {Trigger::either, [](double time, State) { return std::sin(10 * time); }}};
  EXPECT(!motion::solve(problem).culprit);

  problem.options.min_event_gap = 0.5;
  const auto crowded = motion::solve(problem);
  EXPECT(crowded.ending == Ending::piled_up && crowded.culprit == 1);

  problem.watches[1].value = [](double, State) { return NAN; };
  const auto broken = motion::solve(problem);
  EXPECT(broken.ending == Ending::watch_not_finite && broken.culprit == 1);
}

void runs_can_be_nested_or_on_several_threads() {
  const auto alone = motion::solve(spring()).state;
  std::vector<std::jthread> threads;
  for (int i = 0; i < 4; i++) {
    threads.emplace_back([&] {
      Problem outer = spring();
      outer.rates = [&](double time, State y, Values rates) {
        EXPECT(motion::solve(spring()).state == alone);
        spring().rates(time, y, rates);
      };
      EXPECT(motion::solve(outer).state == alone);
    });
  }
}

}  // namespace

int main() {
  values_come_back_for_each_time();
  each_option_reaches_the_solver();
  bad_problems_are_refused();
  a_forgotten_rate_ends_the_run();
  an_exception_from_the_rates_reaches_the_caller();
  a_handler_can_change_the_state_and_stop();
  a_tie_window_joins_close_events();
  events_are_logged_without_a_handler();
  exceptions_from_watches_and_handlers_reach_the_caller();
  a_bad_ending_names_its_watch();
  runs_can_be_nested_or_on_several_threads();
}
