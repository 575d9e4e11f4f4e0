// Tests open runs through the C++ interface.
#include <cmath>
#include <thread>

#include "expect.hpp"
#include "motion.hpp"

// This only compiles if a class with the usual visibility may hold a run.
struct Simulator {
  motion::Run run;
};

namespace {

using motion::Ending;
using motion::Event;
using motion::Problem;
using motion::Reply;
using motion::Run;
using motion::Solution;
using motion::State;
using motion::Trigger;
using motion::Values;

Problem ball() {
  return {
      .end = 10,
      .state = {1, 0},
      .rates = [](double, State y, Values rates) { rates[0] = y[1], rates[1] = -9.81; },
      .watches = {{Trigger::barrier, [](double, State y) { return y[0]; }}},
      .handler = [](const Event&, Values y) { return y[1] *= -0.8, Reply::proceed; },
      .output_times = {0, 0.5, 4},
  };
}

void a_ball_by_frames_is_as_in_a_single_run() {
  const Solution single = motion::solve(ball());
  Simulator simulator{Run(ball())};
  std::vector<Event> events;
  std::vector<std::vector<double>> values;
  for (int number = 1; number <= 245; number++) {
    const Solution frame = simulator.run.advance(number / 60.0);
    events.insert(events.end(), frame.events.begin(), frame.events.end());
    values.insert(values.end(), frame.values.begin(), frame.values.end());
    if (number == 30) EXPECT(frame.explanation == "Waiting at t = 0.5." && !frame.culprit);
    if (number < 244) {
      EXPECT(frame.ending == Ending::waiting && frame.time == number / 60.0);
    } else {
      EXPECT(frame.ending == Ending::piled_up && frame.culprit == 0);
      EXPECT(frame.explanation == single.explanation && frame.state == single.state);
      EXPECT(frame.step_count == single.step_count);
    }
  }
  EXPECT(events == single.events && values == single.values);
}

void bad_problems_and_times_are_refused() {
  EXPECT(thrown_by<std::invalid_argument>([] { return Run({}); }) == "rates must be set");
  Problem problem = ball();
  problem.state[1] = NAN;
  EXPECT(thrown_by<std::invalid_argument>([&] { return Run(problem); }) ==
         "state[1] must be finite");

  Run run(ball());
  (void)run.advance(0.9);
  for (const double time : {0.8, double(NAN), 11.0}) {
    EXPECT(thrown_by<std::invalid_argument>([&] { return run.advance(time); }) ==
           "the time to advance to must be between the run's present time and its end");
  }

  Run moved = std::move(run);
  EXPECT(thrown_by<std::logic_error>([&] { return run.advance(1); }) == "the run has been moved");
  EXPECT(moved.advance(10).state == motion::solve(ball()).state);
}

void change_nothing(Run& run) {
  run.change([](Values) {});
}

void a_change_sets_a_control_or_the_state() {
  double speed = 1;
  Run run({
      .end = 10,
      .state = {0},
      .rates = [&](double, State, Values rates) { rates[0] = speed; },
      .watches = {{Trigger::rising, [](double, State x) { return x[0] - 1; }}},
  });
  (void)run.advance(0.9);
  EXPECT(thrown_by<std::invalid_argument>([&] { run.change({}); }) == "the change must be set");
  run.change([&](Values) { speed = -1; });
  const Solution back = run.advance(2);
  EXPECT(back.events.empty() && is_near(back.state[0], -0.2, 1e-12));

  run.change([&](Values) { speed = 2; });
  const Solution on = run.advance(3);
  EXPECT(on.events.size() == 1 && is_near(on.events[0].time, 2.6, 1e-12));
  EXPECT(is_near(on.state[0], 1.8, 1e-12));

  run.change([](Values x) { x[0] = NAN; });
  const Solution last = run.advance(4);
  EXPECT(last.ending == Ending::rates_not_finite && last.time == 3);
  EXPECT(thrown_by<std::logic_error>([&] { change_nothing(run); }) ==
         "the run has ended, so it can't be changed");
}

// The ball, with something more for one of its functions to do.
enum class Inside { rates, watch, handler };

Problem ball_that_calls(Inside inside, std::function<void()> work) {
  Problem problem = ball();
  const auto add_to = [&](auto& function) {
    function = [=](auto... arguments) { return work(), function(arguments...); };
  };
  if (inside == Inside::rates) add_to(problem.rates);
  if (inside == Inside::watch) add_to(problem.watches[0].value);
  if (inside == Inside::handler) add_to(problem.handler);
  return problem;
}

void expect_to_be_busy(Run& run) {
  const std::string refusal = "a run can't be used from inside its own functions";
  EXPECT(thrown_by<std::logic_error>([&] { return run.advance(5); }) == refusal);
  EXPECT(thrown_by<std::logic_error>([&] { change_nothing(run); }) == refusal);
}

void a_run_is_refused_inside_its_own_functions(Inside inside) {
  int calls = 0;
  std::optional<Run> run;
  run.emplace(ball_that_calls(inside, [&] {
    if (++calls > 3) return;
    expect_to_be_busy(*run);
    EXPECT(Run(ball()).advance(0.5).events.size() == 1);
  }));
  run->change([&](Values) { expect_to_be_busy(*run); });
  EXPECT(run->advance(10).events == motion::solve(ball()).events && calls > 3);
}

void expect_to_be_abandoned(Run& run) {
  const std::string refusal = "the run can't go on after an exception";
  EXPECT(thrown_by<std::logic_error>([&] { return run.advance(1); }) == refusal);
  EXPECT(thrown_by<std::logic_error>([&] { change_nothing(run); }) == refusal);
}

void an_exception_reaches_the_caller_and_ends_the_run(Inside inside) {
  Run run(ball_that_calls(inside, [] { throw std::range_error("mine"); }));
  EXPECT(thrown_by<std::range_error>([&] { return run.advance(1); }) == "mine");
  expect_to_be_abandoned(run);
}

void an_exception_from_a_change_reaches_the_caller_and_ends_the_run() {
  Run run(ball());
  (void)run.advance(0.1);
  const auto fail = [](Values) { throw std::range_error("mine"); };
  EXPECT(thrown_by<std::range_error>([&] { run.change(fail); }) == "mine");
  expect_to_be_abandoned(run);
}

// Each run is handed to a new thread for each frame, while the others' threads run too.
void runs_share_nothing() {
  std::vector<Run> runs;
  for (int i = 0; i < 4; i++) runs.emplace_back(ball());
  for (int time = 1; time <= 4; time++) {
    const auto alone = Run(ball()).advance(time).state;
    std::vector<std::jthread> threads;
    for (Run& run : runs) threads.emplace_back([&] { EXPECT(run.advance(time).state == alone); });
  }
}

}  // namespace

int main() {
  a_ball_by_frames_is_as_in_a_single_run();
  bad_problems_and_times_are_refused();
  a_change_sets_a_control_or_the_state();
  for (const Inside inside : {Inside::rates, Inside::watch, Inside::handler}) {
    a_run_is_refused_inside_its_own_functions(inside);
    an_exception_reaches_the_caller_and_ends_the_run(inside);
  }
  an_exception_from_a_change_reaches_the_caller_and_ends_the_run();
  runs_share_nothing();
}
