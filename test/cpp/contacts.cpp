// Random parts that hit floors, walls and each other, and mustn't go through.
#include <algorithm>
#include <cmath>
#include <optional>

#include "cuts.hpp"
#include "dice.hpp"
#include "motion.hpp"
#include "physics.hpp"

namespace {

using motion::Direction;
using motion::Ending;
using motion::Event;
using motion::Problem;
using motion::Reply;
using motion::State;
using motion::Trigger;
using motion::Values;

// What a handler does about an overlap. It may leave it or undo it, as is drawn, or else it mirrors
// it, or sets the parts a little way apart.
enum class Mend { drawn, mirror, clearance };

// Runs a test on so many seeds, from 0 up.
void draw(unsigned count, auto test, auto... settings) {
  for (unsigned seed = 0; seed < count; seed++) test(seed, settings...);
}

// Drops a ball on a floor that may be far off and moving, with a random start, drag and tolerance.
void a_random_drop_piles_up_on_its_floor(unsigned seed, Mend mend, Walls walls) {
  Dice dice(seed);
  const double restitution =
      dice.one_of({0.0, 1e-12, 1e-6, 1e-3, dice.between(0, 0.9), 0.95, 0.99});
  const double floor = dice.one_of({0.0, dice.magnitude(-3, 5), -dice.magnitude(-3, 5)});
  const double start = dice.one_of({0.0, dice.magnitude(-2, 6), -dice.magnitude(-2, 6)});
  const double height = dice.one_of({0.0, 1.0, dice.magnitude(-2, 2), dice.magnitude(-2, 2)});
  const double lift = dice.one_of({0.0, dice.between(-1, 1)});
  const double drag = dice.one_of({0.0, dice.between(0, 1)});
  const double gain = dice.one_of({1.0, 1e6});
  const bool snaps = dice.one_of({false, true});
  const auto trigger = dice.one_of({Trigger::falling, Trigger::impact, Trigger::either});
  motion::Options options{.relative_tolerance = dice.magnitude(-12, -3)};
  int bounces = 0;

  // A clearance would keep the ball hopping steadily for ever.
  if (mend == Mend::clearance) options.min_event_gap = 1e-3;

  const auto solution = solve_draw(with_marks_for(walls, {
      .start = start,
      .end = start + 1e4,
      .state = {floor + height, lift, floor},
      .rates =
          [&](double, State y, Values rates) {
            rates[0] = y[1];
            rates[1] = -gravity - drag * (y[1] - lift) * std::abs(y[1] - lift);
            rates[2] = lift;
          },
      .watches = {{trigger_for(walls, trigger),
                   [&](double, State y) { return gain * (y[0] - y[2]); }}},
      .handler =
          [&](const Event& event, Values y) {
            if (event.direction == Direction::falling) y[1] = lift - restitution * (y[1] - lift);
            if (mend == Mend::mirror) y[0] += 2 * std::max(y[2] - y[0], 0.0);
            if (mend == Mend::clearance) y[0] = y[2] + 1e-9;
            if (mend == Mend::drawn && snaps) y[0] = y[2];
            return ++bounces < 20'000 ? Reply::proceed : Reply::stop;
          },
      .options = options,
  }));

  const bool is_on_floor = is_near(solution.state[0], solution.state[2], 1e-7);
  expect_of_draw(solution.ending == Ending::piled_up && is_on_floor, "drop", seed, solution);
}

void draw_drops() {
  const auto test = a_random_drop_piles_up_on_its_floor;
  draw(3000, test, Mend::drawn, Walls::drawn);
  draw(1100, test, Mend::mirror, Walls::drawn);
  draw(1000, test, Mend::clearance, Walls::barriers);
  for (const Mend mend : {Mend::drawn, Mend::mirror}) {
    draw(1000, test, mend, Walls::barriers);

    // Undoing or mirroring an overlap is a jump too, and mustn't lose a hit or hide a pile-up.
    draw(500, test, mend, Walls::marked);

    // In these, a fast ball is stopped so late that a rounding of the time takes it a long way.
    for (const unsigned seed : {1575, 29058, 34281}) test(seed, mend, Walls::barriers);
  }
}

// Starts a ball at rest where the time and its height are both zero, so that neither has a rounding
// to stop its bounces from being ever so small. The handler may undo any share of the overlap.
void a_random_ball_at_the_origin_soon_piles_up(unsigned seed, Walls walls) {
  Dice dice(seed);
  const double restitution = dice.between(0, 0.99);
  const double pull = dice.one_of({gravity, dice.magnitude(-3, 3)});
  const double set_back = dice.one_of({0.0, 1.0, 2.0, dice.between(0, 2)});
  int bounces = 0;

  const auto solution = solve_draw(with_marks_for(walls, {
      .end = dice.magnitude(-3, 3),
      .state = {0, 0},
      .rates = [&](double, State y, Values rates) { rates[0] = y[1], rates[1] = -pull; },
      .watches = {{trigger_for(walls, dice.one_of({Trigger::falling, Trigger::impact})),
                   [](double, State y) { return y[0]; }}},
      .handler =
          [&](const Event&, Values y) {
            y[0] -= set_back * std::min(y[0], 0.0), y[1] *= -restitution;
            return ++bounces < 5000 ? Reply::proceed : Reply::stop;
          },
  }));
  expect_of_draw(solution.ending == Ending::piled_up, "origin", seed, solution);
}

void draw_balls_at_the_origin() {
  const auto test = a_random_ball_at_the_origin_soon_piles_up;
  draw(3000, test, Walls::drawn);
  draw(2000, test, Walls::barriers);
  draw(500, test, Walls::marked);
}

// Lines up balls with whole-number places and speeds, so that many of their hits are tied.
void a_random_row_of_balls_keeps_its_order(unsigned seed, Mend mend, Walls walls) {
  Dice dice(seed);
  const std::size_t count = dice.one_of({3, 4, 5, 6, 7});
  const double width = dice.one_of({1.0, 0.37, 1e-3, 1e3});
  const double restitution = dice.one_of({1.0, 1.0, 0.9, 0.5, 0.0});
  const double window = dice.one_of({0.0, 0.0, 1e-9, 1e-6});
  const double drift = width * dice.one_of({0.0, 0.0, 0.7, 30.0});
  const double pull = width * dice.one_of({0.0, 0.0, -gravity});
  // The handler may undo or mirror the overlap, and this is the left ball's share of that move.
  auto snap = dice.one_of<std::optional<double>>({{}, {}, {}, 0.0, 0.5, 1.0});
  if (mend != Mend::drawn && !snap) snap = 0.5;
  const auto trigger = trigger_for(
      walls, dice.one_of({Trigger::falling, Trigger::rising, Trigger::impact, Trigger::either}));
  const double clearance = mend == Mend::clearance ? width * dice.one_of({1e-12, 1e-9, 1e-6}) : 0;
  const auto gap = [=](State y, std::size_t i) { return y[2 * i + 2] - y[2 * i] - width; };

  Problem problem{.end = 5, .options = {.tie_window = window}};
  double place = dice.one_of({0.0, 0.3, 1000.1});
  for (std::size_t i = 0; i < count; i++) {
    place += dice.one_of({1, 2, 3}) + dice.one_of({0.0, dice.between(0, window)});
    problem.state.push_back(width * place);
    problem.state.push_back(drift + width * dice.one_of({-2, -1, 0, 1, 2}));
  }
  for (std::size_t i = 0; i + 1 < count; i++) {
    const double sign = trigger == Trigger::rising ? -1 : 1;
    problem.watches.push_back(
        {trigger, [=](double, State y) { return sign * gap(y, i); }, dice.one_of({0, 0, 1})});
  }
  for (int i = 0; i <= 50; i++) problem.output_times.push_back(i / 10.0);
  problem.rates = [&](double, State y, Values rates) {
    for (std::size_t i = 0; i < y.size(); i += 2) rates[i] = y[i + 1], rates[i + 1] = pull;
  };
  problem.handler = [&](const Event& event, Values y) {
    const std::size_t left = 2 * event.watch;
    const double push = (1 + restitution) / 2 * std::max(y[left + 1] - y[left + 3], 0.0);
    y[left + 1] -= push, y[left + 3] += push;
    const double overlap = -gap(y, event.watch);
    const double move = mend == Mend::mirror ? 2 * std::max(overlap, 0.0) : overlap + clearance;
    if (snap) y[left] -= *snap * move, y[left + 2] += (1 - *snap) * move;
    return Reply::proceed;
  };
  const auto solution = solve_draw(with_marks_for(walls, problem));

  // Balls that lose energy can have endless hits.
  bool is_right = solution.ending == Ending::finished ||
                  (solution.ending == Ending::piled_up && restitution < 1);
  for (const auto& y : solution.values) {
    for (std::size_t i = 0; i + 1 < count; i++) is_right &= gap(y, i) > -1e-4 * width;
  }
  expect_of_draw(is_right, "row", seed, solution);
}

void draw_rows() {
  const auto test = a_random_row_of_balls_keeps_its_order;
  draw(5000, test, Mend::drawn, Walls::drawn);
  draw(16000, test, Mend::mirror, Walls::drawn);
  draw(2000, test, Mend::clearance, Walls::barriers);
  for (const Mend mend : {Mend::drawn, Mend::mirror}) {
    draw(2000, test, mend, Walls::barriers);
    draw(500, test, mend, Walls::marked);
  }

  // In these, a nudge closes a gap to a rounding, and noise trips it before its next hit.
  for (const unsigned seed : {134469, 240928, 256761, 298213}) {
    test(seed, Mend::mirror, Walls::drawn);
  }
}

// Drops a point on the bottom of a groove that may be far from the origin, or just beside it.
void a_random_drop_stays_in_its_groove(unsigned seed, Walls walls) {
  Dice dice(seed);
  const double slope = dice.one_of({1.0, std::sqrt(3), 2 + std::sqrt(3), dice.between(0.2, 4)});
  const double restitution = dice.one_of({1.0, 0.8, 0.3, 0.0});
  const double x = dice.one_of({0.0, 0.3, 1000.0, 1000.7});
  const double floor = dice.one_of({0.0, 0.3, -500.7});
  const double start = dice.one_of({0.0, 100.0});
  const auto trigger = trigger_for(walls, dice.one_of({Trigger::falling, Trigger::impact}));
  const auto height = [&](State y, double normal) { return y[1] - floor + normal * (y[0] - x); };

  const auto solution = solve_draw({
      .start = start,
      .end = start + 2,
      .state = {x + dice.one_of({0.0, dice.magnitude(-16, -6)}), floor + 1, 0, 0},
      .rates =
          [](double, State y, Values rates) {
            rates[0] = y[2], rates[1] = y[3], rates[2] = 0, rates[3] = -gravity;
          },
      .watches = {{trigger, [&](double, State y) { return height(y, -slope); }},
                  {trigger, [&](double, State y) { return height(y, slope); }}},
      .handler =
          [&](const Event& event, Values y) {
            const double normal = event.watch == 0 ? -slope : slope;
            const double push = (1 + restitution) * (normal * y[2] + y[3]) / (1 + slope * slope);
            if (push < 0) y[2] -= push * normal, y[3] -= push;
            return Reply::proceed;
          },
      .options = {.tie_window = dice.one_of({0.0, 0.0, 1e-9, 1e-7})},
  });

  const double clearance = std::min(height(solution.state, -slope), height(solution.state, slope));
  const bool has_ended = solution.ending == Ending::finished ||
                         (solution.ending == Ending::piled_up && restitution < 1);
  expect_of_draw(clearance > -1e-4 && has_ended, "groove", seed, solution);
}

// Rolls three small balls around a unit table. Each has an x, a y and their rates.
void random_billiard_balls_never_overlap(unsigned seed, Walls walls) {
  Dice dice(seed);
  const double radius = dice.one_of({0.012, 0.012, 0.05, 1e-3});
  const auto trigger = trigger_for(walls, Trigger::falling);
  constexpr std::size_t pairs[][2] = {{0, 4}, {0, 8}, {4, 8}};
  constexpr std::size_t coordinates[] = {0, 1, 4, 5, 8, 9};

  Problem problem{.end = 30};
  for (int i = 0; i < 3; i++) {
    problem.state.insert(problem.state.end(), {(i + dice.between(0.3, 0.7)) / 3,
                                               dice.between(0.1, 0.9), dice.between(-1, 1),
                                               dice.between(-1, 1)});
  }
  for (const auto& pair : pairs) {
    problem.watches.push_back({trigger, [=, a = pair[0], b = pair[1]](double, State y) {
                                 return std::hypot(y[a] - y[b], y[a + 1] - y[b + 1]) - 2 * radius;
                               }});
  }
  for (const std::size_t i : coordinates) {
    problem.watches.push_back(
        {trigger, [=](double, State y) { return 0.5 - radius - std::abs(y[i] - 0.5); }});
  }
  problem.rates = [&](double, State y, Values rates) {
    for (const std::size_t i : coordinates) rates[i] = y[i + 2], rates[i + 2] = 0;
  };

  // The balls go straight between events, so their nearest approach in that time is known.
  double nearest = 1, last_time = 0;
  const auto look_back = [&](double time, State y) {
    for (const auto& [a, b] : pairs) {
      const double dx = y[a] - y[b], dy = y[a + 1] - y[b + 1];
      const double du = y[a + 2] - y[b + 2], dv = y[a + 3] - y[b + 3];
      const double ago =
          std::clamp((dx * du + dy * dv) / (du * du + dv * dv), 0.0, time - last_time);
      nearest = std::min(nearest, std::hypot(dx - ago * du, dy - ago * dv));
    }
    last_time = time;
  };
  problem.handler = [&](const Event& event, Values y) {
    look_back(event.time, y);
    if (event.watch >= 3) return y[coordinates[event.watch - 3] + 2] *= -1, Reply::proceed;

    const auto [a, b] = pairs[event.watch];
    const double dx = y[a] - y[b], dy = y[a + 1] - y[b + 1];
    const double push =
        (dx * (y[a + 2] - y[b + 2]) + dy * (y[a + 3] - y[b + 3])) / (dx * dx + dy * dy);
    y[a + 2] -= push * dx, y[a + 3] -= push * dy, y[b + 2] += push * dx, y[b + 3] += push * dy;
    return Reply::proceed;
  };
  const auto solution = solve_draw(problem);
  look_back(solution.time, solution.state);

  const bool is_right = solution.ending == Ending::finished && nearest > 2 * radius - 1e-9;
  expect_of_draw(is_right, "table", seed, solution);
}

}  // namespace

int main() {
  draw_drops();
  draw_balls_at_the_origin();
  draw_rows();
  for (const Walls walls : {Walls::drawn, Walls::barriers}) {
    draw(2000, a_random_drop_stays_in_its_groove, walls);
    draw(300, random_billiard_balls_never_overlap, walls);
  }
}
