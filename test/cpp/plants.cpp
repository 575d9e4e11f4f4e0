// Random plants of timers and switches, whose events are checked against a forecast.
#include <algorithm>
#include <cmath>
#include <map>
#include <optional>
#include <set>
#include <string>

#include "cuts.hpp"
#include "dice.hpp"
#include "motion.hpp"
#include "physics.hpp"

namespace {

using motion::Ending;
using motion::Event;
using motion::Problem;
using motion::Reply;
using motion::State;
using motion::Trigger;
using motion::Values;

// A rare case that the rules and limits on overlaps cover. A forecast makes no allowance for
// these unless it's asked to, so that it holds the library to more than those rules do.
enum class Allowance {
  // A reset counts as undoing an overlap, since it's within four of another that was undone. The
  // nudge that it allows comes on top of that other overlap.
  shared_overlap,
  // A nudge has made an overlap that's deeper than the tie window would, and undoing that counts.
  nudged_overlap,
  // A watch has come part of the way out of its overlap, which still reaches as deep as it did.
  lasting_overlap,
  // A watch is switched to another scale, and left within the overlap that it had on the old one.
  switched_overlap,
};

using Allowances = std::set<Allowance>;

// A plant whose handlers reset, switch, start and stop things at random. Its state is each part's
// level and then its speed, so every watch goes straight from one moment to the next.
class RandomPlant {
 public:
  RandomPlant(unsigned seed, Allowances allowances) : dice_(seed), allowances_(allowances) {
    problem_.start = dice_.one_of({0.0, 0.0, -3.0, 100.0});
    problem_.end = problem_.start + 10;
    problem_.options.tie_window = dice_.one_of({0.0, 0.0, 1e-6, 1e-3, 0.02});
    for (std::size_t i = 0; i < part_count; i++) {
      problem_.state.insert(problem_.state.end(), {dice_.one_of({0.0, 0.3, 20.0}), draw_speed()});
    }
    gauges_.resize(dice_.one_of({1, 2, 3, 5}));
    for (Gauge& gauge : gauges_) {
      const auto trigger =
          dice_.one_of({Trigger::falling, Trigger::rising, Trigger::impact, Trigger::either});
      problem_.watches.push_back({trigger, [&](double time, State y) { return gauge.at(time, y); },
                                  dice_.one_of({0, 0, 1})});
      set(gauge, trigger, problem_.start, problem_.state);
    }
    problem_.rates = coast;
    problem_.handler = [&](const Event& event, Values y) { return handle(event, y); };
  }

  motion::Solution run(auto solve) {
    moments_.push_back({problem_.start});
    forecast(problem_.start, problem_.state);
    return solve(problem_);
  }

  // Now and then, does between frames what a handler might.
  void change(double time, Values y) {
    if (!dice_.one_in(4)) return;
    if (time != moments_.back().time) arrive(time, y);
    upset(std::nullopt, time, y);
  }

  // Whether each watch that a moment left clear had its event just when it next reached zero.
  bool was_on_time(double end) const {
    for (std::size_t i = 0; i < moments_.size(); i++) {
      const bool is_last = i + 1 == moments_.size();
      const double time = is_last ? end : moments_[i + 1].time;
      for (std::size_t watch = 0; watch < gauges_.size(); watch++) {
        const std::optional<double> due = moments_[i].due[watch];
        if (!due) continue;

        const auto count = is_last ? 0 : std::ranges::count(moments_[i + 1].tripped, watch);
        const double delay = time - *due;
        const bool is_due = -1e-10 < delay && delay < problem_.options.tie_window + 1e-10;
        if (!(count == 0 ? delay < 1e-10 : count == 1 && is_due)) return false;
      }
    }
    return true;
  }

 private:
  static constexpr std::size_t part_count = 3;
  static constexpr double top_speed = 3;

  // What a watch measures: how far the time or a part's level is past a mark.
  struct Gauge {
    std::optional<std::size_t> part;
    double mark = 0, gain = 1;
    std::optional<double> when_off;
    // Its value as the latest moment began, and as the handlers left it.
    double arrived = 0, left = 0;
    // Whether that was within an overlap, and whether a nudge had put it there.
    bool arrived_in_overlap = false, is_in_overlap = false;
    bool arrived_nudged = false, is_nudged = false;
    // How deep that overlap went, as the latest moment began and as the handlers left it.
    double arrived_depth = 0, depth = 0;

    double reading(double time, State y) const { return part ? y[2 * *part] : time; }
    double speed(State y) const { return part ? y[2 * *part + 1] : 1; }
    double at(double time, State y) const {
      return when_off.value_or(gain * (reading(time, y) - mark));
    }
    bool is_at_zero(double value) const { return std::abs(value / gain) < 1e-10; }
    bool is_within(double value, double overlap) const {
      return is_at_zero(value - std::clamp(value, std::min(overlap, 0.0), std::max(overlap, 0.0)));
    }
  };

  struct Moment {
    double time;
    std::vector<std::size_t> tripped{};
    // When each watch's next event is due, unless the rules leave that open.
    std::vector<std::optional<double>> due{};
  };

  bool allows(Allowance allowance) const { return allowances_.contains(allowance); }

  double draw_speed() { return dice_.one_of({0.0, 0.0, 1.0, -1.0, dice_.between(0.1, top_speed)}); }

  // Switches a watch off, or has it measure something that's usually due in a while.
  void set(Gauge& gauge, Trigger trigger, double time, Values y) {
    if (dice_.one_in(2)) {
      gauge.part = dice_.one_of<std::optional<std::size_t>>({{}, {}, 0, 1, 2});
    }
    const double speed = gauge.speed(y) == 0 ? 1 : gauge.speed(y);
    const double sign = trigger == Trigger::rising    ? 1
                        : trigger == Trigger::falling ? -1
                                                      : dice_.one_of({1, -1});
    if (dice_.one_in(3)) gauge.gain = dice_.one_of({1.0, 1.0, 1e-6, 1e3, 1e9});
    gauge.gain = std::copysign(gauge.gain, sign * speed);
    gauge.when_off.reset();
    if (dice_.one_in(12)) gauge.when_off = dice_.one_of({1.0, -1.0, 1e-9, -1e30});

    const double wait = dice_.one_of({0.25, 0.5, dice_.between(0.01, 1), dice_.magnitude(-7, -1)});
    const double lead = (dice_.one_in(12) ? -wait : wait) * speed;
    if (gauge.part && dice_.one_in(2)) {
      y[2 * *gauge.part] = gauge.mark - lead;
    } else {
      gauge.mark = gauge.reading(time, y) + lead;
    }
  }

  Reply handle(const Event& event, Values y) {
    if (event.time != moments_.back().time) arrive(event.time, y);
    moments_.back().tripped.push_back(event.watch);
    upset(event.watch, event.time, y);
    return Reply::proceed;
  }

  void upset(std::optional<std::size_t> tripped, double time, Values y) {
    for (std::size_t i = 0; i < part_count; i++) {
      if (dice_.one_in(3)) y[2 * i + 1] = draw_speed();
    }
    for (std::size_t watch = 0; watch < gauges_.size(); watch++) {
      const bool is_set = watch == tripped ? !dice_.one_in(12) : dice_.one_in(4);
      if (is_set) set(gauges_[watch], problem_.watches[watch].trigger, time, y);
    }
    forecast(time, y);
  }

  void arrive(double time, State y) {
    moments_.push_back({time});
    for (Gauge& gauge : gauges_) {
      gauge.arrived = gauge.at(time, y);
      const double reach = std::abs(gauge.gain * gauge.speed(y)) * problem_.options.tie_window;
      const bool has_crossed = gauge.left * gauge.arrived < 0 || gauge.is_at_zero(gauge.left);
      const bool has_stayed = gauge.is_in_overlap && gauge.is_within(gauge.arrived, gauge.depth);
      const bool has_deepened = allows(Allowance::nudged_overlap) && gauge.is_nudged &&
                                std::abs(gauge.arrived - gauge.depth) <= reach;
      gauge.arrived_in_overlap =
          has_stayed || has_deepened || (has_crossed && std::abs(gauge.arrived) <= reach);
      gauge.arrived_nudged = (has_stayed || has_deepened) && gauge.is_nudged;
      const bool lasts = has_stayed && allows(Allowance::lasting_overlap);
      gauge.arrived_depth = lasts ? gauge.depth : gauge.arrived;
    }
  }

  // Whether a watch could be within so many overlaps of zero, in the units that it's left with.
  bool is_near_zero(const Gauge& gauge, double overlaps) const {
    const double reach = overlaps * top_speed * problem_.options.tie_window + 1e-10;
    return !gauge.when_off && std::abs(gauge.left / gauge.gain) <= reach;
  }

  bool has_tripped(const Gauge& gauge) const {
    return std::ranges::count(moments_.back().tripped, &gauge - gauges_.data()) > 0;
  }

  // The overlap of its own that a watch's move has undone, or else 0.
  double undone_overlap(const Gauge& gauge) const {
    const bool is_deep = allows(Allowance::nudged_overlap) && gauge.arrived_nudged;
    const bool is_undone = gauge.arrived_in_overlap && gauge.left != gauge.arrived &&
                           std::abs(gauge.left) <= 4 * std::abs(gauge.arrived) &&
                           (is_deep || is_near_zero(gauge, 4));
    return is_undone ? std::abs(gauge.arrived) : 0;
  }

  // How much of the deepest overlap that was undone a watch's move may have mirrored.
  double shared_overlap(const Gauge& gauge) const {
    if (!allows(Allowance::shared_overlap)) return 0;

    double deepest = 0;
    for (const Gauge& other : gauges_) deepest = std::max(deepest, undone_overlap(other));
    const bool is_undone =
        has_tripped(gauge) && gauge.left != gauge.arrived && std::abs(gauge.left) <= 4 * deepest;
    return is_undone ? std::min(std::abs(gauge.left), deepest) : 0;
  }

  // Whether the rule on nudges covers the way that a watch has been moved.
  bool may_be_nudged(const Gauge& gauge) const {
    const bool has_own = allows(Allowance::shared_overlap) && has_tripped(gauge);
    const double own = has_own ? undone_overlap(gauge) : 0;
    const double jump = std::abs(gauge.left - gauge.arrived);
    return jump > 0 && std::ranges::any_of(gauges_, [&](const Gauge& other) {
      const double overlap = std::max(undone_overlap(other), shared_overlap(other));
      return &other != &gauge && overlap > 0 && jump <= own + 16 * overlap;
    });
  }

  void forecast(double time, State y) {
    for (Gauge& gauge : gauges_) gauge.left = gauge.at(time, y);
    moments_.back().due.clear();
    for (std::size_t watch = 0; watch < gauges_.size(); watch++) {
      Gauge& gauge = gauges_[watch];
      const bool has_stayed =
          gauge.arrived_in_overlap && gauge.is_within(gauge.left, gauge.arrived_depth);
      gauge.is_nudged = (has_stayed && gauge.arrived_nudged) || may_be_nudged(gauge);
      const bool is_near = is_near_zero(gauge, 2) || allows(Allowance::switched_overlap);
      gauge.is_in_overlap = (has_stayed && is_near) || gauge.is_nudged;
      gauge.depth = gauge.left == gauge.arrived ? gauge.arrived_depth : gauge.left;
      moments_.back().due.push_back(due(gauge, problem_.watches[watch].trigger, time, y));
    }
  }

  static std::optional<double> due(const Gauge& gauge, Trigger trigger, double time, State y) {
    if (gauge.when_off) return INFINITY;
    if (gauge.is_at_zero(gauge.left) || gauge.is_nudged) return std::nullopt;

    const double distance = gauge.mark - gauge.reading(time, y);
    const Trigger unwanted = gauge.left > 0 ? Trigger::rising : Trigger::falling;
    const bool is_coming = distance * gauge.speed(y) > 0 && trigger != unwanted;

    // A part in its overlap may be hit again by going on, and has no impact on its way back out.
    if (gauge.is_in_overlap && (!is_coming || trigger == Trigger::impact)) return std::nullopt;
    return is_coming ? time + distance / gauge.speed(y) : INFINITY;
  }

  Dice dice_;
  Allowances allowances_;
  Problem problem_;
  std::vector<Gauge> gauges_;
  std::vector<Moment> moments_;
};

// Of the first 600,000 plants, these are the ones that need allowances.
const std::map<unsigned, Allowances> rare_plants{
    {35088, {Allowance::switched_overlap}},
    {170120, {Allowance::nudged_overlap}},
    {303873, {Allowance::lasting_overlap}},
    {349182, {Allowance::shared_overlap}},
    {387837, {Allowance::nudged_overlap}},
    {409804, {Allowance::lasting_overlap}},
    {493220, {Allowance::nudged_overlap}},
    {494150, {Allowance::nudged_overlap}},
};

// This one's handler sets a watch a rounding from its last event, so its gaps collapse.
constexpr unsigned piling_plant = 173239;

void a_random_plant_has_each_event_on_time(unsigned seed) {
  RandomPlant plant(seed, rare_plants.contains(seed) ? rare_plants.at(seed) : Allowances{});
  const auto solution = plant.run(solve_draw);
  const Ending ending = seed == piling_plant ? Ending::piled_up : Ending::finished;
  const bool is_right = solution.ending == ending && plant.was_on_time(solution.time);
  expect_of_draw(is_right, "plant", seed, solution);
}

void a_random_plant_that_is_changed_has_each_event_on_time(unsigned seed) {
  RandomPlant plant(seed, {});
  const auto solution = plant.run([&](const Problem& problem) {
    return solve_by_frames(problem, [&](double time, Values y) { plant.change(time, y); });
  });
  const bool is_right = solution.ending == Ending::finished && plant.was_on_time(solution.time);
  expect_of_draw(is_right, "changed plant", seed, solution);
}

// A rare plant agrees with its forecast given its allowances, and not if any one of them is left
// out. That shows that they're the cause.
void a_rare_plant_needs_just_its_allowances(unsigned seed, const Allowances& allowances) {
  a_random_plant_has_each_event_on_time(seed);
  for (const Allowance left_out : allowances) {
    Allowances others = allowances;
    others.erase(left_out);
    RandomPlant plant(seed, others);
    const auto solution = plant.run(motion::solve);
    expect_of_draw(!plant.was_on_time(solution.time), "the allowance for plant", seed, solution);
  }
}

}  // namespace

// Takes how many plants to draw.
int main(int, char** arguments) {
  const unsigned count = std::stoul(arguments[1]);
  for (unsigned seed = 0; seed < count; seed++) {
    a_random_plant_has_each_event_on_time(seed);
    if (seed < 1000) a_random_plant_that_is_changed_has_each_event_on_time(seed);
  }

  // In these, a watch is switched to a far smaller scale by a jump that counts as a nudge.
  for (const unsigned seed : {1343893, 1378652, 1884194}) {
    a_random_plant_has_each_event_on_time(seed);
  }

  a_random_plant_has_each_event_on_time(piling_plant);
  for (const auto& [seed, allowances] : rare_plants) {
    a_rare_plant_needs_just_its_allowances(seed, allowances);
  }
}
