// Random problems whose watches aren't straight in the state and the time.
#include <algorithm>
#include <cmath>
#include <numbers>
#include <string>

#include "cuts.hpp"
#include "dice.hpp"
#include "motion.hpp"
#include "physics.hpp"

namespace {

using motion::Direction;
using motion::Ending;
using motion::Event;
using motion::Problem;
using motion::Reply;
using motion::State;
using motion::Trigger;
using motion::Values;

constexpr double pi = std::numbers::pi;

// A run of three seconds, with a random start and options.
Problem draw_span(Dice& dice) {
  Problem problem{.start = dice.one_of({0.0, 0.0, -2.0, 1000.0})};
  problem.end = problem.start + 3;
  problem.options = {
      .relative_tolerance = dice.one_of({1e-8, dice.magnitude(-12, -3)}),
      .absolute_tolerance = dice.one_of({1e-10, dice.magnitude(-14, -4)}),
      .max_step = dice.one_of<double>({INFINITY, INFINITY, dice.magnitude(-2, 0)}),
      .tie_window = dice.one_of({0.0, 0.0, 1e-9, 1e-6}),
  };
  return problem;
}

void ask_for_values(Problem& problem, double from, int intervals) {
  for (int i = 0; i <= intervals; i++) {
    problem.output_times.push_back(std::lerp(from, problem.end, double(i) / intervals));
  }
}

double draw_restitution(Dice& dice) { return dice.one_of({0.0, 1e-3, dice.between(0, 0.9), 0.9}); }

// The run may pile up, but no watch may be below zero at any time that it reaches.
void expect_nothing_to_sink(Problem problem, const char* kind, unsigned seed) {
  ask_for_values(problem, problem.start, 300);
  const auto solution = solve_draw(problem);

  bool is_right = solution.ending == Ending::finished || solution.ending == Ending::piled_up;
  for (const motion::Watch& watch : problem.watches) {
    is_right &= watch.value(solution.time, solution.state) > -1e-4;
    for (std::size_t i = 0; i < solution.values.size(); i++) {
      is_right &= watch.value(problem.output_times[i], solution.values[i]) > -1e-4;
    }
  }
  expect_of_draw(is_right, kind, seed, solution);
}

// Drops a ball on a floor that's wavy, or shakes, or both. It may start out riding on the floor.
void a_random_ball_stays_above_its_wave(unsigned seed, Walls walls) {
  Dice dice(seed);
  Problem problem = draw_span(dice);
  const double restitution = draw_restitution(dice);
  const double floor = dice.one_of({0.0, 1.0, 100.0});
  const double size = dice.magnitude(-3, -0.5);
  const double ripple = dice.one_of({0.0, dice.magnitude(-1, 1)});
  const double shake = dice.one_of({0.0, dice.magnitude(0, 2)});
  const double phase = dice.one_of({0.0, pi / 2, dice.between(0, 2 * pi)});
  const bool only_pushes = dice.one_in(2);
  const auto angle = [=, start = problem.start](double time, double x) {
    return ripple * x + shake * (time - start) + phase;
  };

  // The state is x, y and their rates.
  const double height = dice.one_of({0.0, 1.0, dice.magnitude(-6, 0)});
  const double drift = dice.one_of({0.0, dice.between(-3, 3)});
  const double climb = dice.one_of({0.0, size * (ripple * drift + shake) * std::cos(phase)});
  problem.state = {0, floor + size * std::sin(phase) + height, drift, climb};
  problem.rates = [](double, State y, Values rates) {
    rates[0] = y[2], rates[1] = y[3], rates[2] = 0, rates[3] = -gravity;
  };
  const auto trigger = trigger_for(walls, dice.one_of({Trigger::falling, Trigger::impact}));
  problem.watches = {{trigger, [&](double time, State y) {
                        return y[1] - floor - size * std::sin(angle(time, y[0]));
                      }}};
  problem.handler = [&](const Event& event, Values y) {
    const double tilt = size * std::cos(angle(event.time, y[0]));
    const double normal = -tilt * ripple;
    const double speed = normal * y[2] + y[3] - tilt * shake;
    const double push = (1 + restitution) * speed / (1 + normal * normal);
    if (push < 0 || !only_pushes) y[2] -= push * normal, y[3] -= push;
    return Reply::proceed;
  };
  expect_nothing_to_sink(problem, "wave", seed);
}

// Drops a ball near the bottom of a trough, whose watch is rounded far more coarsely than the
// ball's height is. The handler may set the ball a little way clear.
void a_random_ball_stays_in_its_trough(unsigned seed) {
  Dice dice(seed);
  Problem problem = draw_span(dice);
  const double restitution = draw_restitution(dice);
  const double depth = dice.one_of({1.0, dice.magnitude(-2, 2)});
  const double ripple = dice.one_of({1.0, dice.magnitude(-1, 1)});
  const double clearance = dice.one_of({0.0, 0.0, 1e-9});
  const auto ground = [=](double x) { return depth * (1 - std::cos(ripple * x)); };

  // A clearance would keep the ball hopping steadily for ever.
  if (clearance > 0) problem.options.min_event_gap = 1e-3;

  // The state is x, y and their rates.
  const double x = dice.one_of({0.0, dice.magnitude(-6, -1), dice.magnitude(-4, -2)});
  problem.state = {x, ground(x) + dice.one_of({0.0, 0.1, dice.magnitude(-6, 0)}), 0, 0};
  problem.rates = [](double, State y, Values rates) {
    rates[0] = y[2], rates[1] = y[3], rates[2] = 0, rates[3] = -gravity;
  };
  problem.watches = {{Trigger::barrier, [&](double, State y) { return y[1] - ground(y[0]); }}};
  problem.handler = [&](const Event&, Values y) {
    const double normal = -depth * ripple * std::sin(ripple * y[0]);
    const double push = (1 + restitution) * (normal * y[2] + y[3]) / (1 + normal * normal);
    if (push < 0) y[2] -= push * normal, y[3] -= push;
    if (clearance > 0) y[1] = ground(y[0]) + clearance;
    return Reply::proceed;
  };
  expect_nothing_to_sink(problem, "trough", seed);
}

// Drops a spinning rod that's 1 m long, with a watch for each end.
void a_random_rod_stays_above_its_floor(unsigned seed, Walls walls) {
  Dice dice(seed);
  Problem problem = draw_span(dice);
  const double restitution = draw_restitution(dice);
  const double floor = dice.one_of({0.0, 1.0, 100.0});
  const double tilt = dice.one_of({0.0, 1e-9, dice.between(-1, 1)});
  const double height = dice.one_of({0.0, 1.0, dice.magnitude(-6, 0)});
  const auto trigger = trigger_for(walls, dice.one_of({Trigger::falling, Trigger::impact}));
  constexpr double ends[] = {0.5, -0.5};

  // The state is its middle's height and its tilt, each followed by its rate.
  problem.state = {floor + height + std::abs(std::sin(tilt)) / 2, 0, tilt,
                   dice.one_of({0.0, dice.between(-5, 5)})};
  problem.rates = [](double, State y, Values rates) {
    rates[0] = y[1], rates[1] = -gravity, rates[2] = y[3], rates[3] = 0;
  };
  for (const double end : ends) {
    problem.watches.push_back(
        {trigger, [=](double, State y) { return y[0] - floor + end * std::sin(y[2]); }});
  }
  problem.handler = [&](const Event& event, Values y) {
    const double arm = ends[event.watch] * std::cos(y[2]);
    const double push = (1 + restitution) * (y[1] + arm * y[3]) / (1 + 12 * arm * arm);
    if (push < 0) y[1] -= push, y[3] -= 12 * push * arm;
    return Reply::proceed;
  };
  expect_nothing_to_sink(problem, "rod", seed);
}

// Ways to read a value, which all keep its sign or else show zero.
enum class Sensor { exact, cubed, cube_root, saturating, dead_zone, two_valued, sign, coarse };

double read(Sensor sensor, double value) {
  constexpr double least = 0.01;
  switch (sensor) {
    case Sensor::exact: return value;
    case Sensor::cubed: return value * value * value;
    case Sensor::cube_root: return std::cbrt(value);
    case Sensor::saturating: return std::tanh(value / least);
    case Sensor::dead_zone: return value - std::clamp(value, -least, least);
    case Sensor::two_valued: return value > 0 ? 1 : -1;
    case Sensor::sign: return (value > 0) - (value < 0);
    case Sensor::coarse: return least * std::round(value / least);
  }
  return NAN;
}

// A cam lifts a lever past a mark and lowers it again on each turn. A timer may start it. The
// handler may change its speed, but never stops it or turns it back.
void a_random_cam_has_one_event_for_each_crossing(unsigned seed, Walls walls) {
  Dice dice(seed);
  Problem problem = draw_span(dice);
  const auto sensor = static_cast<Sensor>(dice.one_of({0, 1, 2, 3, 4, 5, 6, 7}));
  const auto trigger =
      dice.one_of({Trigger::falling, Trigger::rising, Trigger::impact, Trigger::either});
  const double mark = dice.one_of({0.0, dice.between(-0.7, 0.7)});
  const double top_speed = dice.magnitude(2, 4);
  const bool varies = dice.one_in(2);
  const double first_angle = 2 * pi * dice.one_of({0, 15, 15'000});
  const double wait = dice.one_of({0.0, dice.between(0.5, 1)});
  constexpr std::size_t turns = 5;
  enum { lever, last_turn, timer };

  // A sensor that's flat away from zero has no slope to follow, so README.md asks for max_step.
  if (sensor == Sensor::saturating || sensor == Sensor::two_valued || sensor == Sensor::sign) {
    problem.options.max_step = 1 / top_speed;
  }

  // The state is its angle and speed.
  problem.state = {first_angle, wait == 0 ? top_speed : 0};
  problem.rates = [](double, State y, Values rates) { rates[0] = y[1], rates[1] = 0; };
  problem.watches = {
      {trigger, [&](double, State y) { return read(sensor, -std::cos(y[0]) - mark); }},
      {Trigger::rising, [&](double, State y) { return y[0] - first_angle - 2 * pi * turns; }},
      {Trigger::rising, [&](double time, State) { return time - problem.start - wait; }},
  };
  problem.handler = [&](const Event& event, Values y) {
    if (event.watch == timer) y[1] = top_speed;
    if (varies) y[1] = top_speed * dice.between(0.2, 1);
    return event.watch == last_turn ? Reply::stop : Reply::proceed;
  };
  const auto solution = solve_draw(with_marks_for(walls, problem));

  const auto count = [&](Direction direction) -> std::size_t {
    return std::ranges::count_if(solution.events, [&](const Event& event) {
      return event.watch == lever && event.direction == direction;
    });
  };
  const bool is_right = solution.ending == Ending::stopped &&
                        count(Direction::rising) == (trigger == Trigger::falling ? 0 : turns) &&
                        count(Direction::falling) == (trigger == Trigger::rising ? 0 : turns);
  expect_of_draw(is_right, "cam", seed, solution);
}

}  // namespace

// Takes how many problems of each kind to draw.
int main(int, char** arguments) {
  const unsigned count = std::stoul(arguments[1]);
  for (unsigned seed = 0; seed < count; seed++) {
    for (const Walls walls : {Walls::drawn, Walls::barriers}) {
      a_random_ball_stays_above_its_wave(seed, walls);
      a_random_rod_stays_above_its_floor(seed, walls);
    }
    a_random_ball_stays_in_its_trough(seed);
    a_random_cam_has_one_event_for_each_crossing(seed, Walls::drawn);
    if (seed < 1000) a_random_cam_has_one_event_for_each_crossing(seed, Walls::marked);
  }

  // In these, a rounding of the ball's speed or of the wave's angle, or a far part of the wave,
  // looks like a steady speed through the floor.
  for (const unsigned seed : {9669, 48256, 77682, 81869, 138005, 189713}) {
    a_random_ball_stays_above_its_wave(seed, Walls::drawn);
  }

  // In these, the ball goes through a floor that isn't a barrier.
  for (const unsigned seed : {67797, 168481, 229374, 244374, 250561}) {
    a_random_ball_stays_above_its_wave(seed, Walls::barriers);
  }
}
