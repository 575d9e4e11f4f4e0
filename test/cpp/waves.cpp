// Random triangle and sawtooth waves, whose crossings are all known beforehand.
#include <algorithm>
#include <cmath>
#include <numbers>
#include <string>
#include <vector>

#include "cuts.hpp"
#include "dice.hpp"
#include "motion.hpp"

namespace {

using motion::Direction;
using motion::Ending;
using motion::Event;
using motion::Problem;
using motion::Reply;
using motion::State;
using motion::Trigger;
using motion::Values;

// Goes straight from 0 to 1 in this share of each cycle, and straight back in the rest.
double wave(double rise, double phase) {
  const double part = phase - std::floor(phase);
  return part < rise ? part / rise : (1 - part) / (1 - rise);
}

// A wave is compared with a level, and pulses a heater. Its phase comes from the time or the state.
// A timer may start it, and another may tick all along. The level may sway, and may keep above the
// wave for nearly as many cycles as README.md allows.
void a_random_wave_has_its_events_in_every_cycle(unsigned seed, int cycles) {
  Dice dice(seed);
  const double period = dice.one_of({1.0, 0.5, 0.02, dice.magnitude(-6, 4)});
  const double rise = dice.one_of({0.0, 0.5, 0.5, 1.0, dice.between(0, 1)});
  const double edge = dice.one_of({0.2, 0.5, dice.between(0.01, 0.5), dice.magnitude(-5, -1)});
  const double level = dice.one_of({edge, 1 - edge});
  const double sway = dice.one_of({0.0, 0.0, 0.9 * edge});
  const double sway_rate = dice.between(0.01, 0.2) * std::min(1.0, 0.5 / edge);
  const double gain = dice.one_of({1.0, -1.0, 0.01, -1e6});
  const double first_phase = dice.one_of({0.01, dice.between(0, 1)});
  const double wait = period * dice.one_of({0.0, 0.0, dice.magnitude(-1, 4)});
  const double tick = period * dice.one_of({1e9, 1e9, dice.magnitude(-0.5, 2)});
  const double quiet = dice.one_of({0.0, 0.0, 0.0, std::floor(dice.between(1, 100))});
  const double lag = period * dice.magnitude(0, 6);
  const bool is_in_state = dice.one_in(3);
  const auto trigger =
      dice.one_of({Trigger::falling, Trigger::rising, Trigger::impact, Trigger::either});
  enum { pulse, starter, ticker };

  Problem problem{.start = period * dice.one_of({0.0, 0.0, -7.0, 1e5})};
  const double begun = problem.start + wait;
  problem.end = begun + period * (quiet + cycles + 2);
  problem.options.relative_tolerance = dice.one_of({1e-8, dice.magnitude(-12, -3)});

  // A level that's too high comes down in the middle of the wave's longer side.
  const double middle = rise < 0.5 ? (1 + rise) / 2 : rise / 2;
  const auto height = [&](double phase) {
    const double excess = quiet > 0 ? std::max(quiet + middle - phase, 0.0) : 0;
    return wave(rise, phase) - level - sway * std::sin(sway_rate * phase) -
           std::min(excess, 1.0) * (1 - level + sway) * 1.5;
  };

  // The state is a temperature and the phase.
  bool is_on = true, is_running = wait == 0;
  double due = problem.start + tick;
  problem.state = {dice.one_of({0.0, 20.0}), first_phase};
  problem.rates = [&](double, State y, Values rates) {
    rates[0] = ((is_on ? 100 : 20) - y[0]) / lag;
    rates[1] = is_in_state && is_running ? 1 / period : 0;
  };
  const auto phase_at = [&](double time) { return first_phase + (time - begun) / period; };
  problem.watches = {
      {trigger,
       [&](double time, State y) {
         return gain * height(is_in_state || !is_running ? y[1] : phase_at(time));
       }},
      {Trigger::rising, [&](double time, State) { return is_running ? -1 : time - begun; }},
      {Trigger::rising, [&](double time, State) { return time - due; }},
  };
  problem.handler = [&](const Event& event, Values) {
    if (event.watch == pulse) is_on = !is_on;
    if (event.watch == starter) is_running = true;
    if (event.watch == ticker) due += tick;
    return Reply::proceed;
  };
  const auto solution = solve_draw(problem);

  // Each side of the wave has one crossing. Those of the first and last cycles may be cut off.
  std::vector<int> ups(cycles), downs(cycles);
  for (const Event& event : solution.events) {
    if (event.watch != pulse) continue;
    const bool is_up = (event.direction == Direction::rising) == (gain > 0);
    const double side = is_up ? rise / 2 : (1 + rise) / 2;
    const double cycle = std::round(phase_at(event.time) - side) - quiet - 1;
    if (0 <= cycle && cycle < cycles) (is_up ? ups : downs)[cycle]++;
  }

  const int rises = trigger != Trigger::falling, falls = trigger != Trigger::rising;
  const bool is_right = solution.ending == Ending::finished &&
                        std::ranges::count(ups, gain > 0 ? rises : falls) == cycles &&
                        std::ranges::count(downs, gain > 0 ? falls : rises) == cycles;
  expect_of_draw(is_right, "wave", seed, solution);
}

}  // namespace

// Takes how many waves to draw, and how many cycles each has.
int main(int, char** arguments) {
  const unsigned count = std::stoul(arguments[1]);
  for (unsigned seed = 0; seed < count; seed++) {
    a_random_wave_has_its_events_in_every_cycle(seed, std::stoi(arguments[2]));
  }
}
