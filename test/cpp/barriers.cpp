// Random problems for what only barriers promise.
#include <algorithm>
#include <cmath>
#include <string>
#include <vector>

#include "cuts.hpp"
#include "dice.hpp"
#include "motion.hpp"
#include "physics.hpp"

namespace {

using motion::Ending;
using motion::Event;
using motion::Problem;
using motion::Reply;
using motion::State;
using motion::Trigger;
using motion::Values;

// A way in which a watch may round a place, which the state's own rounding doesn't show.
struct Rounding {
  bool is_float;
  double origin;

  explicit Rounding(Dice& dice)
      : is_float(dice.one_in(4)), origin(dice.one_of({0.0, 3.14, dice.magnitude(1, 7)})) {}

  double operator()(double place) const {
    return is_float ? float(place) : (place + origin) - origin;
  }
};

// A puck slides along a slanting wall, or away from it. It may first come in and bounce.
void a_random_puck_is_only_hit_on_its_way_in(unsigned seed) {
  Dice dice(seed);
  const Rounding round_x(dice), round_y(dice);
  const double slope = dice.one_of({1.0, -1.0, dice.between(-3, 3)});
  const double x = dice.one_of({0.0, dice.between(-5, 5)});
  const double along = dice.one_of({1.0, -1.0}) * dice.magnitude(-1, 1);
  const bool comes_in = dice.one_in(2);
  const double away = comes_in ? -dice.magnitude(-3, 0) : dice.one_of({0.0, dice.magnitude(-9, 0)});
  const double height = comes_in ? -away : dice.one_of({0.0, 0.0, -0.5});
  const double start = dice.one_of({0.0, 0.0, 1000.0});

  const auto solution = solve_draw({
      .start = start,
      .end = start + 3,
      .state = {x, along, slope * x + height, slope * along + away},
      .rates = coast,
      .watches = {{Trigger::barrier,
                   [&](double, State y) { return round_y(y[2]) - slope * round_x(y[0]); }}},
      .handler = [&](const Event&, Values y) { return y[3] -= 2 * away, Reply::proceed; },
  });

  const bool is_right = solution.ending == Ending::finished && solution.events.size() == comes_in;
  expect_of_draw(is_right, "puck", seed, solution);
}

// Two parts that touch travel together, to where their places are rounded far more coarsely. A
// timer keeps restarting the run.
void a_random_pair_that_travels_together_is_never_hit(unsigned seed) {
  Dice dice(seed);
  const double place = dice.one_of({0.0, dice.between(-1, 1)});
  const double width = dice.one_of({1.0, 0.37, dice.magnitude(-3, 3)});
  const double speed = dice.one_of({0.0, dice.magnitude(-3, 3)});
  const double pull = dice.one_of({0.0, -9.81, dice.magnitude(-3, 3)});
  const double gain = dice.one_of({1.0, 1e-6, 1e6, 1e15});
  const double tick = dice.one_of({1000.0, 30.0, 3.0});

  const auto solution = solve_draw({
      .end = 100,
      .state = {place, speed, place + width, speed},
      .rates =
          [&](double time, State y, Values rates) {
            coast(time, y, rates);
            rates[1] = rates[3] = pull;
          },
      .watches = {{Trigger::barrier, [&](double, State y) { return gain * (y[2] - y[0] - width); }},
                  {Trigger::either, [&](double time, State) { return std::cos(time / tick); }}},
  });

  const bool is_right = solution.ending == Ending::finished &&
                        std::ranges::count(solution.events, 0u, &Event::watch) == 0;
  expect_of_draw(is_right, "pair", seed, solution);
}

// A part is sent at its floor again and again, by gravity or by a timer, and stopped at each hit.
// Its height is read coarsely, or else each hit is tied with a later event, so it sinks each time.
void a_random_part_that_keeps_sinking_piles_up(unsigned seed) {
  Dice dice(seed);
  const bool is_coarse = !dice.one_in(4);
  const double least = dice.magnitude(-5.5, is_coarse ? -2 : -4);
  const double pull = is_coarse ? dice.one_of({0.0, 9.81}) : 0;
  const double tick = dice.one_of({1.0, 0.1, pull > 0 ? 1e-3 : 0.3});
  const double depth = dice.one_of({0.0, 0.5});
  double due = tick, echo = -1;
  enum { floor, timer, echo_timer };

  const auto solution = solve_draw({
      .end = 1000,
      .state = {-depth, 0},
      .rates = [&](double, State y, Values rates) { rates[0] = y[1], rates[1] = -pull; },
      .watches = {{Trigger::barrier,
                   [&](double, State y) {
                     return is_coarse ? least * (std::floor(y[0] / least) + 0.5) : y[0];
                   }},
                  {Trigger::rising, [&](double time, State) { return time - due; }},
                  {Trigger::rising, [&](double time, State) { return time - echo; }}},
      .handler =
          [&](const Event& event, Values y) {
            if (event.watch == floor) y[1] = 0;
            if (event.watch == timer) {
              due += tick;
              if (pull == 0) y[1] = -1;
              if (!is_coarse) echo = event.time + least;
            }
            return Reply::proceed;
          },
      .options = {.max_step = dice.one_of<double>({INFINITY, pull > 0 ? 1e-4 : 0.1}),
                  .tie_window = is_coarse ? 0 : 2 * least},
  });

  const bool is_right = solution.ending == Ending::piled_up && solution.culprit == floor &&
                        solution.state[0] + depth > -(0.007 + 13 * least);
  expect_of_draw(is_right, "sinker", seed, solution);
}

// Parts go straight from one moment to the next, and each has a barrier. The handlers move them in
// or out by any amount, and change their speeds and their watches' scales. Each hit is checked
// against the time at which NOTES.md's rules make it due. Changes between frames may do the same.
void random_jumps_leave_each_hit_on_time(unsigned seed, bool has_changes,
                                         Ending ending = Ending::finished) {
  struct Wall {
    double mark, gain = 1;
    // The place at which it's next hit, and when that's due.
    double level = 0, due = 0;
  };

  Dice dice(seed);
  std::vector<Wall> walls(dice.one_of({1, 2, 4}));
  Problem problem{.start = dice.one_of({0.0, -3.0, 100.0})};
  problem.end = problem.start + 10;
  problem.state.resize(2 * walls.size());
  problem.rates = coast;

  const auto jump = [&](std::size_t i, Values y) {
    const double size = dice.one_of({0.0, 0.25, dice.between(0, 1), dice.magnitude(-9, 2)});
    // No part comes out to just zero as an event is due, where rounding would say if it's clear.
    y[2 * i] = walls[i].mark + dice.one_of({1.0, 1.0, -0.9}) * size;
    walls[i].gain = dice.one_of({walls[i].gain, walls[i].gain, 1.0, 1e-6, 1e9});
    walls[i].level = std::min(y[2 * i], walls[i].mark);
  };
  const auto forecast = [&](double time, State y) {
    for (std::size_t i = 0; i < walls.size(); i++) {
      if (y[2 * i] > walls[i].mark) walls[i].level = walls[i].mark;
      const double speed = y[2 * i + 1];
      walls[i].due = speed < 0 ? time + (walls[i].level - y[2 * i]) / speed : INFINITY;
    }
  };
  for (std::size_t i = 0; i < walls.size(); i++) {
    walls[i].mark = dice.one_of({0.0, 0.3, 20.0});
    jump(i, problem.state);
    problem.state[2 * i + 1] = -1;
    problem.watches.push_back({Trigger::barrier, [&, i](double, State y) {
                                 return walls[i].gain * (y[2 * i] - walls[i].mark);
                               }});
  }

  // A timer keeps things going. It's set afresh by every handler, sometimes to a time that's past.
  const std::size_t timer = walls.size();
  double alarm = problem.start + 0.5, moment = problem.start;
  problem.watches.push_back({Trigger::rising, [&](double time, State) { return time - alarm; }});
  forecast(problem.start, problem.state);

  bool is_right = true;
  std::vector<double> dues;
  const auto arrive = [&](double time) {
    dues.clear();
    for (const Wall& wall : walls) dues.push_back(wall.due);
    dues.push_back(alarm > moment ? alarm : INFINITY);
    is_right &= time < std::ranges::min(dues) + 1e-10;
    moment = time;
  };
  const auto upset = [&](Values y) {
    for (std::size_t i = 0; i < walls.size(); i++) {
      if (y[2 * i] > walls[i].mark) walls[i].level = walls[i].mark;
      if (dice.one_in(4)) y[2 * i + 1] = dice.one_of({0.0, 1.0, -1.0, -dice.between(0.1, 3)});
      if (dice.one_in(3)) jump(i, y);
    }
  };
  problem.handler = [&](const Event& event, Values y) {
    if (event.time != moment) arrive(event.time);
    is_right &= std::abs(event.time - dues[event.watch]) < 1e-10;

    upset(y);
    if (event.watch != timer) {
      y[2 * event.watch + 1] = dice.one_of({0.0, 1.0, dice.between(0.1, 3)});
    }
    alarm = event.time + (dice.one_in(30) ? -1 : 1) * dice.one_of({0.25, dice.between(0.01, 1)});
    forecast(event.time, y);
    return Reply::proceed;
  };
  const auto change = [&](double time, Values y) {
    if (!dice.one_in(4)) return;
    if (time != moment) arrive(time);
    upset(y);
    forecast(time, y);
  };
  const auto solution = has_changes ? solve_by_frames(problem, change) : solve_draw(problem);
  arrive(solution.time);
  expect_of_draw(is_right && solution.ending == ending, "jumps", seed, solution);
}

}  // namespace

// Takes how many problems of each kind to draw.
int main(int, char** arguments) {
  const unsigned count = std::stoul(arguments[1]);
  for (unsigned seed = 0; seed < count; seed++) {
    a_random_puck_is_only_hit_on_its_way_in(seed);
    a_random_pair_that_travels_together_is_never_hit(seed);
    a_random_part_that_keeps_sinking_piles_up(seed);
    for (const bool has_changes : {false, true}) {
      random_jumps_leave_each_hit_on_time(seed, has_changes);
    }
  }

  // In these, a change sends a part back a few hundred roundings after a hit, so its gaps collapse.
  for (const unsigned seed : {8299, 9533}) {
    random_jumps_leave_each_hit_on_time(seed, true, Ending::piled_up);
  }
}
