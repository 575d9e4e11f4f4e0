// The C++20 interface of motion. It only converts values and exceptions for the generated motion.h.
#ifndef MOTION_HPP
#define MOTION_HPP

#include <cstdint>
#include <exception>
#include <functional>
#include <limits>
#include <new>
#include <optional>
#include <span>
#include <stdexcept>
#include <string>
#include <vector>

#include "motion.h"

namespace motion {

// These point into the library's memory, and only last until the function that gets them returns.
using State = std::span<const double>;
using Values = std::span<double>;

enum class Direction { rising = motion_Direction_rising, falling = motion_Direction_falling };

// Which crossings of a watch are events. A part can pass any watch but a barrier.
enum class Trigger {
  rising = motion_Trigger_rising,
  falling = motion_Trigger_falling,
  // Every change of side, including the one when a handler turns the watch straight back.
  either = motion_Trigger_either,
  // Arriving at zero from either side. Rebounding from it isn't another event. A watch that starts
  // at zero is taken to be above it.
  impact = motion_Trigger_impact,
  // A floor, wall or neighbor that nothing may pass, with the free side above zero. It's hit on
  // falling to zero, and whenever it then goes lower than where it was left. So a part that isn't
  // turned back piles up, unless the handler takes away the force or switches the watch off.
  barrier = motion_Trigger_barrier,
};

struct Watch {
  Trigger trigger;
  // Crosses zero when something happens. It's also called at times and states that the run only
  // tries, so it mustn't change anything.
  std::function<double(double time, State state)> value;
  // Of events at the same moment, the one with the higher priority is handled first.
  std::int64_t priority = 0;
};

struct Event {
  double time;
  std::size_t watch;  // its position in Problem::watches
  Direction direction;

  bool operator==(const Event&) const = default;
};

enum class Reply { proceed = motion_Reply_proceed, stop = motion_Reply_stop };

struct Options {
  // Each step's estimated error in each part of the state is kept within
  // absolute_tolerance + relative_tolerance * |that part|.
  double relative_tolerance = motion_default_relative_tolerance;
  double absolute_tolerance = motion_default_absolute_tolerance;
  double max_step = std::numeric_limits<double>::infinity();
  // Events that follow the first by no more than this are tied with it, and all are handled at the
  // time of the last. It's never taken as less than rounding, or more than a sixteenth of the step.
  double tie_window = 0;
  // A watch's events are piling up if they keep coming this close together. By default it's a
  // billionth of the time since the start.
  std::optional<double> min_event_gap{};
};

struct Problem {
  double start = 0;
  double end = 0;
  std::vector<double> state{};  // at the start
  // Has to write the rate of change of every part of the state. Like a watch, it's also called at
  // times and states that the run only tries.
  std::function<void(double time, State state, Values rates)> rates{};
  std::vector<Watch> watches{};
  // May change the state, and whatever the rates and watches read. If it's left out, events are
  // only logged.
  std::function<Reply(const Event& event, Values state)> handler{};
  std::vector<double> output_times{};  // in order, from start to end
  Options options{};
};

enum class Ending {
  finished = motion_Ending_finished,
  stopped = motion_Ending_stopped,
  piled_up = motion_Ending_piled_up,
  watch_not_finite = motion_Ending_watch_not_finite,
  rates_not_finite = motion_Ending_rates_not_finite,
  step_too_small = motion_Ending_step_too_small,
};

struct Solution {
  Ending ending;
  std::string explanation;
  // The watch that piled up, or that wasn't finite.
  std::optional<std::size_t> culprit;
  // The time and the state at which the run ended.
  double time;
  std::vector<double> state;
  // The state at each output time that the run reached.
  std::vector<std::vector<double>> values;
  // The events that were handled, in that order.
  std::vector<Event> events;
  // Events at the last moment that weren't handled, since an earlier one stopped the run.
  std::vector<Event> skipped;
  std::int64_t step_count;
};

// The generated types are hidden, so whatever holds one has to be.
#pragma GCC visibility push(hidden)
namespace detail {

// One call of solve. It owns all the memory that the library allocates for that call.
class Call {
 public:
  explicit Call(const Problem& problem) : problem_(problem) {}
  Call(const Call&) = delete;
  Call& operator=(const Call&) = delete;
  ~Call() { motion_free_heap(&heap_); }

  Solution solve() {
    if (!problem_.rates) throw std::invalid_argument("rates must be set");

    std::vector<motion_Watch> watches;
    for (const Watch& watch : problem_.watches) {
      if (!watch.value) throw std::invalid_argument("each watch's value must be set");
      watches.push_back({static_cast<motion_Trigger>(watch.trigger), watch.priority});
    }

    const Options& options = problem_.options;
    const motion_Problem problem{
        .start = problem_.start,
        .end = problem_.end,
        // A capacity of 0 tells the library that it may only read the list.
        .state = {const_cast<double*>(problem_.state.data()), problem_.state.size(), 0},
        .watches = {watches.data(), watches.size(), 0},
        .options = {.relative_tolerance = options.relative_tolerance,
                    .absolute_tolerance = options.absolute_tolerance,
                    .max_step = options.max_step,
                    .tie_window = options.tie_window,
                    .min_event_gap = {options.min_event_gap.has_value(),
                                      options.min_event_gap.value_or(0)}},
    };
    const motion_F64Slice times{problem_.output_times.data(), problem_.output_times.size()};

    motion_SolutionOrCanceledOrRefusal result;
    check(motion_try_solve(&heap_, &problem, times, rates, this, measure, this, handle, this,
                           &result));
    if (result.kind == motion_SolutionOrCanceledOrRefusal_ok) return convert(result.ok);
    if (result.failed.kind == motion_CanceledOrRefusal_Canceled) std::rethrow_exception(thrown_);

    motion_Text reason;
    check(motion_try_explain_refusal(&heap_, &result.failed.Refusal, &reason));
    throw std::invalid_argument(std::string(reason.data, reason.size));
  }

 private:
  static void check(motion_TryStatus status) {
    if (status == motion_OUT_OF_MEMORY) throw std::bad_alloc();
    if (status != motion_RETURNED) throw std::runtime_error(motion_stopped());
  }

  // An exception mustn't unwind through the library, so it's kept until the call has ended.
  template <typename Work>
  bool attempt(Work work) noexcept {
    try {
      work();
      return true;
    } catch (...) {
      thrown_ = std::current_exception();
      return false;
    }
  }

  static motion_NothingOrCanceled outcome(bool has_returned) {
    motion_NothingOrCanceled result{};
    result.kind = has_returned ? motion_NothingOrCanceled_ok : motion_NothingOrCanceled_failed;
    return result;
  }

  static motion_NothingOrCanceled rates(void* context, double time, motion_F64Slice state,
                                        motion_MutableF64Slice rates) {
    Call& call = *static_cast<Call*>(context);
    return outcome(call.attempt([&] {
      call.problem_.rates(time, {state.data, state.size}, {rates.data, rates.size});
    }));
  }

  static motion_NothingOrCanceled measure(void* context, double time, motion_F64Slice state,
                                          motion_MutableF64Slice values) {
    Call& call = *static_cast<Call*>(context);
    return outcome(call.attempt([&] {
      for (std::size_t i = 0; i < values.size; i++) {
        values.data[i] = call.problem_.watches.at(i).value(time, {state.data, state.size});
      }
    }));
  }

  static motion_ReplyOrCanceled handle(void* context, const motion_Event* event,
                                       motion_MutableF64Slice state) {
    Call& call = *static_cast<Call*>(context);
    Reply reply = Reply::proceed;
    const bool has_returned = !call.problem_.handler || call.attempt([&] {
      reply = call.problem_.handler(convert(*event), {state.data, state.size});
    });

    motion_ReplyOrCanceled result{};
    result.kind = has_returned ? motion_ReplyOrCanceled_ok : motion_ReplyOrCanceled_failed;
    result.ok = static_cast<motion_Reply>(reply);
    return result;
  }

  static Event convert(const motion_Event& event) {
    return {event.time, static_cast<std::size_t>(event.watch),
            static_cast<Direction>(event.direction)};
  }

  static std::vector<Event> convert(const motion_EventList& list) {
    std::vector<Event> events;
    for (const auto& event : std::span(list.data, list.size)) events.push_back(convert(event));
    return events;
  }

  static std::vector<double> convert(const motion_F64List& list) {
    return {list.data, list.data + list.size};
  }

  static std::optional<std::size_t> culprit(const motion_Ending& ending) {
    if (ending.kind == motion_Ending_piled_up) return ending.piled_up.watch;
    if (ending.kind == motion_Ending_watch_not_finite) return ending.watch_not_finite;
    return std::nullopt;
  }

  Solution convert(const motion_Solution& found) {
    motion_Text explanation;
    check(motion_try_explain_ending(&heap_, &found.ending, found.time, &explanation));

    std::vector<std::vector<double>> values;
    for (const auto& row : std::span(found.values.data, found.values.size)) {
      values.push_back(convert(row));
    }

    return {
        .ending = static_cast<Ending>(found.ending.kind),
        .explanation = {explanation.data, explanation.size},
        .culprit = culprit(found.ending),
        .time = found.time,
        .state = convert(found.state),
        .values = std::move(values),
        .events = convert(found.events),
        .skipped = convert(found.skipped),
        .step_count = found.step_count,
    };
  }

  const Problem& problem_;
  motion_Heap heap_{};
  std::exception_ptr thrown_;
};

}  // namespace detail
#pragma GCC visibility pop

// Solves a problem. A run that ends early still returns all that it found, so check its `ending`.
// Throws std::invalid_argument for a bad problem, and passes on whatever your functions throw.
// Calls share nothing, so they may be nested, or run on several threads.
[[nodiscard]] inline Solution solve(const Problem& problem) {
  return detail::Call(problem).solve();
}

}  // namespace motion

#endif
