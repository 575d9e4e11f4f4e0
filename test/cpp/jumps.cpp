// Compares random panels of switches with a plain model of the rules for marked watches, and tries
// those rules in settings that the model leaves out.
#include <algorithm>
#include <cmath>
#include <string>

#include "cuts.hpp"
#include "dice.hpp"
#include "motion.hpp"

namespace {

using motion::Direction;
using motion::Ending;
using motion::Event;
using motion::Problem;
using motion::Reply;
using motion::State;
using motion::Trigger;
using motion::Values;

// Each part of a panel has a level that goes straight, and a dial that its watches compare it with.
enum { level, speed, dial, part_size };

struct Gauge {
  std::size_t part;
  double gain;
};

// Handlers and changes move a panel's levels and dials at random. Two with one seed do the same, as
// long as they're given the same events.
class Panel {
 public:
  explicit Panel(unsigned seed) : dice_(seed) {
    problem.start = dice_.one_of({0.0, 0.0, -3.0, 100.0});
    problem.end = problem.start + 10;
    for (std::size_t part = 0; part < part_count; part++) {
      const double set_point = dice_.one_of({0.0, 0.3, 21.0});
      const bool is_tank = part > 0 && dice_.one_in(3);
      problem.state.insert(problem.state.end(),
                           {set_point + draw_offset(), is_tank ? 0 : draw_speed(), set_point});

      // The first part has two watches, whose events are tied.
      is_marked_[part] = !dice_.one_in(4);
      const double gain = dice_.one_of({1.0, -1.0, 1e-3, -1e3});
      for (int i = part == 0 ? 2 : 1; i > 0; i--) add_watch(part, gain);
    }
    problem.rates = [](double, State y, Values rates) {
      for (std::size_t i = 0; i < y.size(); i++) {
        rates[i] = i % part_size == level ? y[i + speed] : 0;
      }
    };
    problem.handler = [this](const Event& event, Values y) {
      return upset(event.time, y), Reply::proceed;
    };
  }
  Panel(const Panel&) = delete;

  void upset(double time, Values y) {
    for (std::size_t part = 0; part < part_count; part++) {
      const Values at = y.subspan(part * part_size, part_size);
      const bool is_at_zero = is_near(at[level], at[dial], 1e-9);
      switch (dice_.one_of({0, 0, 0, 0, 0, 0, 0, 0, 0, 0, 0, 0, 1, 2, 3, 4})) {
        case 1: at[level] = at[dial] + draw_offset(); break;
        case 2: at[dial] = at[level] + draw_offset(); break;
        case 3:
          if (is_marked_[part] && may_touch_zero(part, time)) at[level] = at[dial];
          break;
        case 4:
          // A part that's turned twice at its crossing is hit again, which the model leaves out.
          if (at[speed] == 0 || time < turned_at_[part] + 1e-9) break;
          if (is_at_zero && !may_touch_zero(part, time)) break;
          at[speed] = draw_speed(), turned_at_[part] = time;
      }
    }
  }

  Problem problem;
  std::vector<Gauge> gauges;

 private:
  static constexpr std::size_t part_count = 4;

  double draw_offset() { return dice_.one_of({1, -1}) * dice_.between(0.01, 1); }
  double draw_speed() { return dice_.one_of({1, -1}) * dice_.between(0.5, 2); }

  void add_watch(std::size_t part, double gain) {
    gauges.push_back({part, gain});
    problem.watches.push_back({
        .trigger = dice_.one_of({Trigger::rising, Trigger::falling, Trigger::either}),
        .value = [at = part * part_size, gain](double, State y) {
          return gain * (y[at + level] - y[at + dial]);
        },
        .priority = dice_.one_of({0, 0, 1, -1}),
        .counts_jumps = is_marked_[part],
    });
  }

  // Only one watch at a time is sent off from zero, since rounding would decide the order of two.
  bool may_touch_zero(std::size_t part, double time) {
    if (part == 0 || (time < touched_at_ + 1e-9 && part != touched_)) return false;
    touched_ = part, touched_at_ = time;
    return true;
  }

  Dice dice_;
  bool is_marked_[part_count];
  double turned_at_[part_count] = {-INFINITY, -INFINITY, -INFINITY, -INFINITY};
  std::size_t touched_ = 0;
  double touched_at_ = -INFINITY;
};

// Runs a panel by NOTES.md's rules for marked watches, with no steps, bands or rounding.
class Model {
 public:
  explicit Model(Panel& panel)
      : panel_(panel), time_(panel.problem.start), y_(panel.problem.state) {
    for (std::size_t i = 0; i < panel.gauges.size(); i++) {
      tracks_.push_back({.side = sign(value(i)), .seen = value(i)});
    }
  }

  void change() { panel_.upset(time_, y_); }

  void advance(double until) {
    for (;;) {
      while (handle(jumps())) {}

      std::vector<double> due;
      for (std::size_t i = 0; i < tracks_.size(); i++) due.push_back(next_crossing(i));
      const double first = std::ranges::min(due);
      move_to(std::min(first, until));
      if (first > until) return;

      std::vector<Event> round;
      for (std::size_t i = 0; i < tracks_.size(); i++) {
        if (due[i] != first) continue;
        const std::size_t at = panel_.gauges[i].part * part_size;
        y_[at + level] = y_[at + dial];
        cross(i, round);
      }
      handle(round);
    }
  }

  std::vector<Event> events;

 private:
  struct Track {
    int side;
    // Its value before the latest handlers or changes, and when it last changed sides.
    double seen, crossed_at = NAN;
  };

  static int sign(double value) { return (value > 0) - (value < 0); }

  double value(std::size_t i) const { return panel_.problem.watches[i].value(time_, y_); }

  // One that's at zero and heading back crosses a rounding later.
  double next_crossing(std::size_t i) const {
    const auto [part, gain] = panel_.gauges[i];
    const double rate = gain * y_[part * part_size + speed];
    return sign(rate) == -tracks_[i].side ? time_ + std::max(-value(i) / rate, 1e-12) : INFINITY;
  }

  void move_to(double time) {
    for (std::size_t at = 0; at < y_.size(); at += part_size) {
      y_[at + level] += (time - time_) * y_[at + speed];
    }
    time_ = time;
    for (std::size_t i = 0; i < tracks_.size(); i++) tracks_[i].seen = value(i);
  }

  void cross(std::size_t i, std::vector<Event>& round) {
    Track& track = tracks_[i];
    track = {.side = -track.side, .seen = value(i), .crossed_at = time_};
    const Trigger unwanted = track.side > 0 ? Trigger::falling : Trigger::rising;
    if (panel_.problem.watches[i].trigger == unwanted) return;
    round.push_back({time_, i, track.side > 0 ? Direction::rising : Direction::falling});
  }

  std::vector<Event> jumps() {
    std::vector<Event> round, ignored;
    for (std::size_t i = 0; i < tracks_.size(); i++) {
      Track& track = tracks_[i];
      const bool is_set_back = track.crossed_at == time_ || std::abs(track.seen) < 1e-8;
      if (value(i) == 0 ? !is_set_back : sign(value(i)) != track.side) {
        cross(i, panel_.problem.watches[i].counts_jumps ? round : ignored);
      }
      track.seen = value(i);
    }
    return round;
  }

  bool handle(std::vector<Event> round) {
    std::ranges::stable_sort(round, std::greater{}, [&](const Event& event) {
      return panel_.problem.watches[event.watch].priority;
    });
    for (const Event& event : round) events.push_back(event), panel_.upset(time_, y_);
    return !round.empty();
  }

  Panel& panel_;
  double time_;
  std::vector<double> y_;
  std::vector<Track> tracks_;
};

bool are_alike(const std::vector<Event>& found, const std::vector<Event>& modeled) {
  return std::ranges::equal(found, modeled, [](const Event& a, const Event& b) {
    return a.watch == b.watch && a.direction == b.direction && is_near(a.time, b.time, 1e-8);
  });
}

void a_random_panel_has_the_events_of_its_model(unsigned seed) {
  Panel panel(seed), twin(seed);
  const auto solution = solve_draw(panel.problem);
  Model model(twin);
  model.advance(twin.problem.end);
  const bool is_right =
      solution.ending == Ending::finished && are_alike(solution.events, model.events);
  expect_of_draw(is_right, "panel", seed, solution);
}

// Each frame has to have just its own events. Some frames have no length.
void a_random_panel_that_is_changed_has_the_events_of_its_model(unsigned seed) {
  Panel panel(seed), twin(seed);
  motion::Run run(panel.problem);
  Model model(twin);
  Dice dice(~seed);
  for (double time = panel.problem.start; time < panel.problem.end;) {
    for (int changes = dice.one_of({0, 1, 1, 2}); changes > 0; changes--) {
      run.change([&](Values y) { panel.upset(time, y); });
      model.change();
    }

    time = std::min(time + dice.one_of({0.0, 0.25, dice.between(0.01, 1)}), panel.problem.end);
    const auto frame = run.advance(time);
    model.advance(time);
    const bool is_right = frame.time == time && are_alike(frame.events, model.events);
    expect_of_draw(is_right, "changed panel", seed, frame);
    model.events.clear();
  }
}

// A clock that's read coarsely trips a few times, however late in the run. Each time, its handler
// moves it on, along with a smooth timer that may be tied with it, and fills or drains a tank.
void a_random_clock_never_hides_an_alarm(unsigned seed) {
  Dice dice(seed);
  const double tick = dice.one_of({1.0, 60.0, 1e-3, dice.magnitude(-3, 3)});
  const double reading = dice.one_of({1.0, tick, dice.magnitude(-3, 6)});
  const double offset = dice.one_of({0.5, 0.0, dice.between(0, 1)});
  const double start = dice.one_of({0.0, 0.0, -3.0, 1.7e9});
  const double leap = dice.one_of({0.5, dice.magnitude(-2, 1)});
  const double stride = dice.one_of({1, 1, 2, 3});
  const bool is_in_state = dice.one_in(3), is_wound_back = dice.one_in(3);
  double next = std::floor(dice.magnitude(0, 9)), due = start + next * tick;
  enum { clock, alarm, timer };

  // The state is the tank's level, and a count of ticks.
  Problem problem{
      .start = start,
      .end = due + 5.5 * tick,
      .state = {2.5 - leap, 0},
      .rates = [&](double, State, Values rates) { rates[0] = 0, rates[1] = is_in_state / tick; },
      .watches = {{Trigger::rising,
                   [&](double time, State y) {
                     const double count = y[1] + (is_in_state ? 0 : (time - start) / tick);
                     return reading * (std::floor(count) - (next - offset));
                   }},
                  {Trigger::either, [](double, State y) { return y[0] - 2.5; }, 0, true}},
      .handler =
          [&](const Event& event, Values y) {
            if (event.watch != clock) return Reply::proceed;
            if (is_wound_back) y[1] -= stride;
            if (!is_wound_back) next += stride;
            y[0] = 5 - y[0], due += stride * tick;
            return Reply::proceed;
          },
  };

  // README.md's limit on nudges applies to the timer's own rounding, so that's kept small.
  if (dice.one_in(3) && due < 1e9) {
    problem.watches.push_back({Trigger::rising, [&](double time, State) { return time - due; }});
  }
  const auto solution = solve_draw(problem);

  std::vector<double> times[3];
  for (const Event& event : solution.events) times[event.watch].push_back(event.time);
  const bool is_right = solution.ending == Ending::finished && !times[clock].empty() &&
                        times[alarm] == times[clock];
  expect_of_draw(is_right, "clock", seed, solution);
}

// A run pauses at tied timers, and its handler may stop at any event, so that others are owed. Each
// advance follows some changes. They either turn a dial, which is never a pile-up, or leave it on
// its side while the handler keeps tripping it, which always is.
void a_random_pause_only_piles_up_if_its_handlers_do(unsigned seed) {
  Dice dice(seed);
  const bool trips_itself = dice.one_in(3), always_stops = dice.one_in(2);
  const int timers = dice.one_of({1, 2, 2, 5});

  // The state is how far the dial is from its set point.
  Problem problem{
      .end = 2,
      .state = {1},
      .rates = [](double, State, Values rates) { rates[0] = 0; },
      .watches = {{Trigger::either, [](double, State y) { return y[0]; }, 0, true}},
      .handler =
          [&](const Event& event, Values y) {
            if (trips_itself && event.watch <= 1) y[0] *= -1;
            return always_stops || !dice.one_in(20) ? Reply::stop : Reply::proceed;
          },
  };
  for (int i = 0; i < timers; i++) {
    problem.watches.push_back({Trigger::rising, [](double time, State) { return time - 1; }});
  }

  motion::Run run(problem);
  motion::Solution frame = run.advance(1);
  long jumps = std::ranges::count(frame.events, 0u, &Event::watch), turns = 0;
  for (int i = 0; i < 100 && frame.ending != Ending::piled_up; i++) {
    // Jumps aren't judged until the timers have all been handled.
    const bool is_turned = !trips_itself && frame.skipped.size() <= 1;
    const int flips = dice.one_of({0, 0, 2}) + is_turned;
    for (int flip = 0; flip < flips; flip++) run.change([](Values y) { y[0] *= -1; });
    run.change([&](Values y) { y[0] = std::copysign(dice.between(0.1, 5), y[0]); });
    frame = run.advance(1);
    jumps += std::ranges::count(frame.events, 0u, &Event::watch), turns += is_turned;
  }

  const bool is_right =
      trips_itself ? frame.ending == Ending::piled_up && jumps == 11
                   : frame.ending != Ending::piled_up && jumps + std::ssize(frame.skipped) == turns;
  expect_of_draw(is_right, "pause", seed, frame);
}

}  // namespace

// Takes how many problems of each kind to draw.
int main(int, char** arguments) {
  const unsigned count = std::stoul(arguments[1]);
  for (unsigned seed = 0; seed < count; seed++) {
    a_random_panel_has_the_events_of_its_model(seed);
    a_random_panel_that_is_changed_has_the_events_of_its_model(seed);
    a_random_clock_never_hides_an_alarm(seed);
    if (seed < 1000) a_random_pause_only_piles_up_if_its_handlers_do(seed);
  }
}
