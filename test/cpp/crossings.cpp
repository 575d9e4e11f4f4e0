// Random watches that cross zero just once, at a time that's known beforehand.
#include <algorithm>
#include <cmath>
#include <string>
#include <vector>

#include "cuts.hpp"
#include "dice.hpp"
#include "motion.hpp"
#include "physics.hpp"

namespace {

using motion::Direction;
using motion::Ending;
using motion::Event;
using motion::Problem;
using motion::Reply;
using motion::State;
using motion::Trigger;
using motion::Values;

// Reads a gap in any units, and as any power of it, either way up.
struct Gauge {
  double gain, power;
  Trigger trigger;
  bool is_marked;

  explicit Gauge(Dice& dice)
      : gain(dice.one_of({1, -1}) * dice.one_of({1.0, 1e6, dice.magnitude(-9, 15)})),
        power(dice.one_of({1.0, 1.0, 0.5, 2.0, 3.0, dice.between(0.3, 5)})),
        trigger(dice.one_of({gain > 0 ? Trigger::rising : Trigger::falling, Trigger::either,
                             Trigger::impact})),
        is_marked(dice.one_in(3) && trigger != Trigger::impact) {}

  motion::Watch watch(auto gap) const {
    const auto value = [=, *this](double time, State y) {
      return gain * std::copysign(std::pow(std::abs(gap(time, y)), power), gap(time, y));
    };
    return {.trigger = trigger, .value = value, .counts_jumps = is_marked};
  }

  // Whether the first watch's events are just those of its gap rising through zero at these times.
  bool has_risen_at(const motion::Solution& solution, const std::vector<double>& times,
                    double tolerance) const {
    auto events = solution.events;
    std::erase_if(events, [](const Event& event) { return event.watch != 0; });
    return solution.ending == Ending::finished &&
           std::ranges::equal(events, times, [&](const Event& event, double time) {
             return (event.direction == Direction::rising) == (gain > 0) &&
                    is_near(event.time, time, tolerance);
           });
  }
};

// A part overtakes a mark that may be far off. The mark is a second part, or moves with the time.
// They're rounded differently, so their gap wobbles on its way through zero. That's no event if
// the trigger wants the other direction.
void a_random_overtaking_is_one_event(unsigned seed, bool is_wanted) {
  Dice dice(seed);
  Gauge gauge(dice);
  if (!is_wanted) gauge.trigger = gauge.gain > 0 ? Trigger::falling : Trigger::rising;
  const double place = dice.one_of({1, -1}) * dice.one_of({1e5, 1.5e11, dice.magnitude(0, 15)});
  const double closing = dice.one_of({0.2, dice.magnitude(-3, 3)});
  const double speed = closing * dice.one_of({0.0, -5.0, 4.0, dice.between(-100, 100)});
  const double start = dice.one_of({0.0, 0.0, -3.0, 1000.0});
  const double rounding = 1e-16 * (std::abs(place) + (std::abs(speed) + closing) * std::abs(start));

  // A root magnifies rounding, and README.md asks that a watch has been well clear of that.
  const double least_lead = rounding * dice.magnitude(6, 9) * (gauge.power < 0.5 ? 1e3 : 1);
  const double lead = std::max(dice.one_of({5.0, 1000.0}), least_lead);
  const double wait = lead / closing;
  const bool is_a_part = dice.one_in(2);
  const auto gap = [=](double time, State y) {
    return y[0] - place - (is_a_part ? y[2] : speed * (time - start));
  };

  int count = 0;
  const auto solution = solve_draw({
      .start = start,
      .end = start + wait * dice.magnitude(0.1, 4),
      .state = {place - lead, speed + closing, 0, speed},
      .rates = coast,
      .watches = {gauge.watch(gap)},
      .handler = [&](const Event&, Values) { return ++count < 100 ? Reply::proceed : Reply::stop; },
      .options = {.relative_tolerance = dice.one_of({1e-8, dice.magnitude(-12, -3)})},
  });

  const std::vector<double> times(is_wanted, start + wait);
  const bool is_right = gauge.has_risen_at(solution, times, 1e-4 * wait);
  expect_of_draw(is_right, "overtaking", seed, solution);
}

// A level rises to its mark, and is stopped there. A timer or a change later sends it on. It may be
// stopped again as it does, and at last it's let through, at the same speed or another.
void a_random_part_that_rests_has_one_more_event(unsigned seed) {
  Dice dice(seed);
  const Gauge gauge(dice);
  const double mark = dice.one_of({0.0, 1.0, 21.0, -dice.magnitude(-3, 4)});
  const double start = dice.one_of({0.0, 0.0, -3.0, 1000.0});
  const double first_speed = dice.one_of({1.0, dice.magnitude(-2, 2)});
  const bool snaps = dice.one_in(3), varies = dice.one_in(3), has_timer = !dice.one_in(3);
  const int rests = dice.one_of({1, 1, 2, 3});
  const auto draw_speed = [&] { return first_speed * dice.one_of({1.0, dice.between(0.3, 3)}); };

  int hits = 0;
  double due = start + 2;
  const auto send_on = [&](Values y) { y[1] = draw_speed(), due += hits < rests ? 1 : 100; };
  Problem problem{
      .start = start,
      .end = start + 10,
      .state = {mark - first_speed, first_speed},
      .rates = coast,
      .watches = {gauge.watch([=](double, State y) { return y[0] - mark; })},
      .handler =
          [&](const Event& event, Values y) {
            if (event.watch == 1) {
              send_on(y);
            } else if (++hits <= rests) {
              y[1] = 0;
              if (snaps) y[0] = mark;
            } else if (varies) {
              y[1] = draw_speed();
            }
            return Reply::proceed;
          },
  };

  motion::Solution solution{};
  if (has_timer) {
    problem.watches.push_back({Trigger::rising, [&](double time, State) { return time - due; }});
    solution = solve_draw(problem);
  } else {
    motion::Run run(problem);
    do {
      const auto earlier = solution.events;
      solution = run.advance(std::min(due, problem.end));
      solution.events.insert(solution.events.begin(), earlier.begin(), earlier.end());
      if (solution.ending == Ending::waiting) run.change(send_on);
    } while (solution.ending == Ending::waiting);
  }

  std::vector<double> times;
  for (int hit = 0; hit <= rests; hit++) times.push_back(start + 1 + hit);
  const bool is_right = gauge.has_risen_at(solution, times, 1e-4);
  expect_of_draw(is_right, "rest", seed, solution);
}

}  // namespace

// Takes how many problems of each kind to draw.
int main(int, char** arguments) {
  const unsigned count = std::stoul(arguments[1]);
  for (unsigned seed = 0; seed < count; seed++) {
    a_random_overtaking_is_one_event(seed, true);
    if (seed < 2000) a_random_overtaking_is_one_event(seed, false);
    a_random_part_that_rests_has_one_more_event(seed);
  }
}
