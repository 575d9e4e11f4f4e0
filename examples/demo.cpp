// A small simulator: a bouncing ball, a room with a thermostat, a tank that's run by frames, and a
// dial that trips its switch.
#include <algorithm>
#include <cstdio>

#include "motion.hpp"

using motion::Ending;
using motion::Event;
using motion::Reply;
using motion::State;
using motion::Trigger;
using motion::Values;

// Drops a ball from 1 m. It comes to rest when it lands slower than rest_speed.
static void drop_ball(double rest_speed) {
  enum { height, velocity };
  bool is_resting = false;

  const auto solution = motion::solve({
      .end = 5,
      .state = {1, 0},
      .rates =
          [&](double, State y, Values rates) {
            rates[height] = y[velocity];
            rates[velocity] = is_resting ? 0 : -9.81;
          },
      .watches = {{Trigger::barrier, [](double, State y) { return y[height]; }}},
      .handler =
          [&](const Event&, Values y) {
            is_resting = -y[velocity] < rest_speed;
            y[velocity] = is_resting ? 0 : -0.8 * y[velocity];
            y[height] = 0;
            return Reply::proceed;
          },
  });

  std::printf("  %zu impacts, the last at %.4f s. %s\n", solution.events.size(),
              solution.events.back().time, solution.explanation.c_str());
}

// Heats a room to between 19 and 21 °C, until a timer ends the run. Times are in hours.
static void heat_room() {
  enum { too_warm, too_cold, timer };
  const char* const labels[] = {"heater off", "heater on", "time's up"};
  bool is_heating = true;

  const std::vector<double> times{0, 0.25, 0.5, 0.75, 1};
  const auto solution = motion::solve({
      .end = 24,
      .state = {15},
      .rates = [&](double, State y, Values rates) { rates[0] = (is_heating ? 30 : 10) - y[0]; },
      .watches = {{Trigger::rising, [](double, State y) { return y[0] - 21; }},
                  {Trigger::falling, [](double, State y) { return y[0] - 19; }},
                  {.trigger = Trigger::rising,
                   .value = [](double time, State) { return time - 1; },
                   .priority = 1}},
      .handler =
          [&](const Event& event, Values) {
            if (event.watch == timer) return Reply::stop;
            is_heating = event.watch == too_cold;
            return Reply::proceed;
          },
      .output_times = times,
  });

  for (std::size_t i = 0; i < solution.values.size(); i++) {
    std::printf("  %.2f h: %.3f °C\n", times[i], solution.values[i][0]);
  }
  for (const Event& event : solution.events) {
    std::printf("  %.4f h: %s\n", event.time, labels[event.watch]);
  }
  std::printf("  %s\n", solution.explanation.c_str());
}

// Fills a tank at 60 frames a second. It pauses when the level trips, until the operator has turned
// the valve to drain it.
static void run_tank() {
  double flow = 0.8;
  motion::Run run({
      .end = 3,
      .state = {0},
      .rates = [&](double, State, Values rates) { rates[0] = flow; },
      .watches = {{Trigger::rising, [](double, State y) { return y[0] - 1; }}},
      .handler = [](const Event&, Values) { return Reply::stop; },
  });

  double time = 0;
  bool is_paused = false;
  for (int frame = 1;; frame++) {
    // The operator takes until frame 120 to act.
    const double valve = frame < 120 ? 0.8 : -0.5;
    if (valve != flow) {
      run.change([&](Values) { flow = valve; });
      is_paused = false;
    }
    if (is_paused) continue;

    const auto shown = run.advance(std::min(time + 1 / 60.0, 3.0));
    time = shown.time;
    is_paused = shown.ending == Ending::stopped;
    if (frame % 60 == 0 || shown.ending != Ending::waiting) {
      std::printf("  frame %d: level %.3f at %.3f s%s\n", frame, shown.state[0], time,
                  is_paused ? ", paused" : "");
    }
    if (!is_paused && shown.ending != Ending::waiting) {
      std::printf("  %s\n", shown.explanation.c_str());
      return;
    }
  }
}

// Turns a thermostat's dial down while its heater is on. Its watches are marked, so that trips it.
static void turn_dial() {
  enum { too_warm, too_cold };
  double dial = 21;
  bool is_heating = true;
  motion::Run run({
      .end = 10,
      .state = {20},
      .rates = [&](double, State, Values rates) { rates[0] = is_heating ? 1 : -1; },
      .watches = {{.trigger = Trigger::rising,
                   .value = [&](double, State y) { return y[0] - (dial + 1); },
                   .counts_jumps = true},
                  {.trigger = Trigger::falling,
                   .value = [&](double, State y) { return y[0] - (dial - 1); },
                   .counts_jumps = true}},
      .handler =
          [&](const Event& event, Values y) {
            is_heating = event.watch == too_cold;
            std::printf("  %.1f h: heater %s at %.1f °C\n", event.time, is_heating ? "on" : "off",
                        y[0]);
            return Reply::proceed;
          },
  });

  (void)run.advance(0.5);
  run.change([&](Values) { dial = 17; });
  std::printf("  6.0 h: %.1f °C\n", run.advance(6).state[0]);
}

int main() {
  std::puts("A ball that comes to rest:");
  drop_ball(0.01);
  std::puts("A ball that never does:");
  drop_ball(0);
  std::puts("A thermostat:");
  heat_room();
  std::puts("A tank, frame by frame:");
  run_tank();
  std::puts("A dial that's turned down:");
  turn_dial();
}
