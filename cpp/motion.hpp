// The C++20 interface of motion. It only converts values and exceptions for the generated motion.h.
#ifndef MOTION_HPP
#define MOTION_HPP

#include <cstdint>
#include <exception>
#include <functional>
#include <limits>
#include <memory>
#include <new>
#include <optional>
#include <span>
#include <stdexcept>
#include <string>
#include <utility>
#include <vector>

#include "motion.h"

namespace motion {

// These point into the library's memory, and only last until the function that gets them returns.
using State = std::span<const double>;
using Values = std::span<double>;

enum class Direction { rising = motion_Direction_rising, falling = motion_Direction_falling };

// Which crossings of a watch are events. A part can pass any watch but a barrier.
enum class Trigger {
  rising = motion_Trigger_rising,
  falling = motion_Trigger_falling,
  // Every change of side, including the one when a handler turns the watch straight back.
  either = motion_Trigger_either,
  // Arriving at zero from either side. Rebounding from it isn't another event. A watch that starts
  // at zero is taken to be above it.
  impact = motion_Trigger_impact,
  // A floor, wall or neighbor that nothing may pass, with the free side above zero. It's hit on
  // falling to zero, and whenever it then goes lower than where it was left. So a part that isn't
  // turned back piles up, unless the handler takes away the force or switches the watch off.
  barrier = motion_Trigger_barrier,
};

struct Watch {
  Trigger trigger;
  // Crosses zero when something happens. It's also called at times and states that the run only
  // tries, so it mustn't change anything.
  std::function<double(double time, State state)> value;
  // Of events at the same moment, the one with the higher priority is handled first.
  std::int64_t priority = 0;
  // Marks it, so that it also has an event when a handler or a change leaves it at zero or across,
  // in a direction that its trigger wants. That comes at the same time, after the events of that
  // moment. An impact or a barrier can't be marked.
  bool counts_jumps = false;
};

struct Event {
  double time;
  std::size_t watch;  // its position in Problem::watches
  Direction direction;

  bool operator==(const Event&) const = default;
};

enum class Reply { proceed = motion_Reply_proceed, stop = motion_Reply_stop };

struct Options {
  // Each step's estimated error in each part of the state is kept within
  // absolute_tolerance + relative_tolerance * |that part|.
  double relative_tolerance = motion_default_relative_tolerance;
  double absolute_tolerance = motion_default_absolute_tolerance;
  double max_step = std::numeric_limits<double>::infinity();
  // Events that follow the first by no more than this are tied with it, and all are handled at the
  // time of the last. It's never taken as less than rounding, or more than a sixteenth of the step.
  double tie_window = 0;
  // A watch's events are piling up if they keep coming this close together. By default it's a
  // billionth of the time since the start.
  std::optional<double> min_event_gap{};
};

struct Problem {
  double start = 0;
  double end = 0;
  std::vector<double> state{};  // at the start
  // Has to write the rate of change of every part of the state. Like a watch, it's also called at
  // times and states that the run only tries.
  std::function<void(double time, State state, Values rates)> rates{};
  std::vector<Watch> watches{};
  // May change the state, and whatever the rates and watches read. If it's left out, events are
  // only logged.
  std::function<Reply(const Event& event, Values state)> handler{};
  std::vector<double> output_times{};  // in order, from start to end
  Options options{};
};

enum class Ending {
  finished = motion_Ending_finished,
  stopped = motion_Ending_stopped,
  piled_up = motion_Ending_piled_up,
  watch_not_finite = motion_Ending_watch_not_finite,
  rates_not_finite = motion_Ending_rates_not_finite,
  step_too_small = motion_Ending_step_too_small,
  // An open run has reached the time that it was advanced to. A single run never ends this way.
  waiting = motion_Ending_waiting,
};

// What a single run found, or one advance of an open run.
struct Solution {
  Ending ending;
  std::string explanation;
  // The watch that piled up, or that wasn't finite.
  std::optional<std::size_t> culprit;
  // The time that it reached, and the state there.
  double time;
  std::vector<double> state;
  // The state at each output time that it reached.
  std::vector<std::vector<double>> values;
  // The events that it handled, in that order.
  std::vector<Event> events;
  // Events at the last moment that weren't handled, since an earlier one stopped the run.
  std::vector<Event> skipped;
  // The steps since the start of the run.
  std::int64_t step_count;
};

// May alter the state, and whatever the rates and watches read.
using Change = std::function<void(Values state)>;

// The generated types are hidden, so whatever holds one has to be.
#pragma GCC visibility push(hidden)
namespace detail {

// Calls the library for one run. It owns all the memory that the library allocates for that run.
class Caller {
 public:
  explicit Caller(const Problem& problem) : problem_(problem) {}
  Caller(const Caller&) = delete;
  Caller& operator=(const Caller&) = delete;
  ~Caller() { motion_free_heap(&heap_); }

  Solution solve() {
    motion_SolutionOrCanceledOrRefusal result;
    with_problem([&](const motion_Problem* problem, motion_F64Slice times) {
      check(motion_try_solve(&heap_, problem, times, rates, this, measure, this, handle, this,
                             &result));
    });
    if (result.kind == motion_SolutionOrCanceledOrRefusal_ok) return take(result.ok);
    if (result.failed.kind == motion_CanceledOrRefusal_Canceled) std::rethrow_exception(thrown_);
    refuse(result.failed.Refusal);
  }

  motion_OpenRun open() {
    motion_OpenRunOrRefusal result;
    with_problem([&](const motion_Problem* problem, motion_F64Slice times) {
      check(motion_try_OpenRun_new(&heap_, problem, times, &result));
    });
    if (result.kind != motion_OpenRunOrRefusal_ok) refuse(result.failed);
    return result.ok;
  }

  Solution advance(motion_OpenRun& run, double time) {
    const Busy busy(is_busy_);
    motion_SolutionOrCanceledOrMisuse result;
    check(motion_try_OpenRun_advance(&heap_, &run, time, rates, this, measure, this, handle, this,
                                     &result));
    if (result.kind != motion_SolutionOrCanceledOrMisuse_ok) pass_on(result.failed);
    return take(result.ok);
  }

  void change(motion_OpenRun& run, const Change& change) {
    const Busy busy(is_busy_);
    if (!change) throw std::invalid_argument("the change must be set");

    change_ = &change;
    motion_NothingOrCanceledOrMisuse result;
    check(motion_try_OpenRun_change(&heap_, &run, rates, this, measure, this, make_change, this,
                                    &result));
    if (result.kind != motion_NothingOrCanceledOrMisuse_ok) pass_on(result.failed);
  }

 private:
  // Marks a run as being in a call. The library can't tell if it's entered again.
  class Busy {
   public:
    explicit Busy(bool& is_busy) : is_busy_(is_busy) {
      if (is_busy) throw std::logic_error("a run can't be used from inside its own functions");
      is_busy = true;
    }
    ~Busy() { is_busy_ = false; }

   private:
    bool& is_busy_;
  };

  template <typename Use>
  void with_problem(Use use) {
    if (!problem_.rates) throw std::invalid_argument("rates must be set");

    std::vector<motion_Watch> watches;
    for (const Watch& watch : problem_.watches) {
      if (!watch.value) throw std::invalid_argument("each watch's value must be set");
      watches.push_back({.trigger = static_cast<motion_Trigger>(watch.trigger),
                         .priority = watch.priority,
                         .counts_jumps = watch.counts_jumps});
    }

    const Options& options = problem_.options;
    const motion_Problem problem{
        .start = problem_.start,
        .end = problem_.end,
        // A capacity of 0 tells the library that it may only read the list.
        .state = {const_cast<double*>(problem_.state.data()), problem_.state.size(), 0},
        .watches = {watches.data(), watches.size(), 0},
        .options = {.relative_tolerance = options.relative_tolerance,
                    .absolute_tolerance = options.absolute_tolerance,
                    .max_step = options.max_step,
                    .tie_window = options.tie_window,
                    .min_event_gap = {options.min_event_gap.has_value(),
                                      options.min_event_gap.value_or(0)}},
    };
    use(&problem, {problem_.output_times.data(), problem_.output_times.size()});
  }

  [[noreturn]] void refuse(const motion_Refusal& refusal) {
    motion_Text reason;
    check(motion_try_explain_refusal(&heap_, &refusal, &reason));
    throw std::invalid_argument(take(reason));
  }

  [[noreturn]] void pass_on(const motion_CanceledOrMisuse& failure) {
    if (failure.kind == motion_CanceledOrMisuse_Canceled) std::rethrow_exception(thrown_);

    motion_Text reason;
    check(motion_try_explain_misuse(&heap_, failure.Misuse, &reason));
    if (failure.Misuse == motion_Misuse_bad_time) throw std::invalid_argument(take(reason));
    throw std::logic_error(take(reason));
  }

  static void check(motion_TryStatus status) {
    if (status == motion_OUT_OF_MEMORY) throw std::bad_alloc();
    if (status != motion_RETURNED) throw std::runtime_error(motion_stopped());
  }

  // An exception mustn't unwind through the library, so it's kept until the call has ended.
  template <typename Work>
  bool attempt(Work work) noexcept {
    try {
      work();
      return true;
    } catch (...) {
      thrown_ = std::current_exception();
      return false;
    }
  }

  static motion_NothingOrCanceled outcome(bool has_returned) {
    motion_NothingOrCanceled result{};
    result.kind = has_returned ? motion_NothingOrCanceled_ok : motion_NothingOrCanceled_failed;
    return result;
  }

  static motion_NothingOrCanceled rates(void* context, double time, motion_F64Slice state,
                                        motion_MutableF64Slice rates) {
    Caller& call = *static_cast<Caller*>(context);
    return outcome(call.attempt([&] {
      call.problem_.rates(time, {state.data, state.size}, {rates.data, rates.size});
    }));
  }

  static motion_NothingOrCanceled measure(void* context, double time, motion_F64Slice state,
                                          motion_MutableF64Slice values) {
    Caller& call = *static_cast<Caller*>(context);
    return outcome(call.attempt([&] {
      for (std::size_t i = 0; i < values.size; i++) {
        values.data[i] = call.problem_.watches.at(i).value(time, {state.data, state.size});
      }
    }));
  }

  static motion_ReplyOrCanceled handle(void* context, const motion_Event* event,
                                       motion_MutableF64Slice state) {
    Caller& call = *static_cast<Caller*>(context);
    Reply reply = Reply::proceed;
    const bool has_returned = !call.problem_.handler || call.attempt([&] {
      reply = call.problem_.handler(convert(*event), {state.data, state.size});
    });

    motion_ReplyOrCanceled result{};
    result.kind = has_returned ? motion_ReplyOrCanceled_ok : motion_ReplyOrCanceled_failed;
    result.ok = static_cast<motion_Reply>(reply);
    return result;
  }

  static motion_NothingOrCanceled make_change(void* context, motion_MutableF64Slice state) {
    Caller& call = *static_cast<Caller*>(context);
    return outcome(call.attempt([&] { (*call.change_)({state.data, state.size}); }));
  }

  static Event convert(const motion_Event& event) {
    return {event.time, static_cast<std::size_t>(event.watch),
            static_cast<Direction>(event.direction)};
  }

  static std::vector<Event> convert(const motion_EventList& list) {
    std::vector<Event> events;
    for (const auto& event : std::span(list.data, list.size)) events.push_back(convert(event));
    return events;
  }

  static std::vector<double> convert(const motion_F64List& list) {
    return {list.data, list.data + list.size};
  }

  static std::optional<std::size_t> culprit(const motion_Ending& ending) {
    if (ending.kind == motion_Ending_piled_up) return ending.piled_up.watch;
    if (ending.kind == motion_Ending_watch_not_finite) return ending.watch_not_finite;
    return std::nullopt;
  }

  // These free what they convert, since an open run's heap lasts for any number of frames.
  std::string take(motion_Text& text) {
    std::string copy(text.data, text.size);
    check(motion_try_drop_Text(&heap_, &text));
    return copy;
  }

  Solution take(motion_Solution& found) {
    motion_Text explanation;
    check(motion_try_explain_ending(&heap_, &found.ending, found.time, &explanation));

    std::vector<std::vector<double>> values;
    for (const auto& row : std::span(found.values.data, found.values.size)) {
      values.push_back(convert(row));
    }

    Solution solution{
        .ending = static_cast<Ending>(found.ending.kind),
        .explanation = take(explanation),
        .culprit = culprit(found.ending),
        .time = found.time,
        .state = convert(found.state),
        .values = std::move(values),
        .events = convert(found.events),
        .skipped = convert(found.skipped),
        .step_count = found.step_count,
    };
    check(motion_try_drop_Solution(&heap_, &found));
    return solution;
  }

  const Problem& problem_;
  motion_Heap heap_{};
  std::exception_ptr thrown_;
  bool is_busy_ = false;
  const Change* change_ = nullptr;  // the one that's being made
};

struct OpenRun {
  Problem problem;
  Caller caller{problem};
  motion_OpenRun handle = caller.open();
};

}  // namespace detail
#pragma GCC visibility pop

// Solves a problem. A run that ends early still returns all that it found, so check its `ending`.
// Throws std::invalid_argument for a bad problem, and passes on whatever your functions throw.
// Calls share nothing, so they may be nested, or run on several threads.
[[nodiscard]] inline Solution solve(const Problem& problem) {
  return detail::Caller(problem).solve();
}

// A run that's kept open, and carried on frame by frame. Runs share nothing, but each is for one
// thread at a time. One can be moved, and not copied.
//
// A call that's refused throws, and leaves the run as it was. That's std::logic_error for any call
// from inside the run's own functions, or after one of those has thrown.
class Run {
 public:
  // Keeps its own copy of the problem. Throws std::invalid_argument for a bad one.
  explicit Run(Problem problem)
      : open_(new detail::OpenRun{std::move(problem)},
              [](void* open) { delete static_cast<detail::OpenRun*>(open); }) {}

  // Handles the events up to and including a time, and returns those and the values on the way.
  // The rates and watches may be called beyond it. Throws std::invalid_argument unless that time is
  // between the present one and the end.
  //
  // After a stop, the next advance begins with the events that were skipped. Any other ending but
  // `waiting` is final, and later advances return it again.
  [[nodiscard]] Solution advance(double time) {
    detail::OpenRun& run = open();
    return run.caller.advance(run.handle, time);
  }

  // Calls a function that makes a change at the present time. That's the only way to alter the
  // state, or what the rates and watches read, between frames. It's no event, but the rules for a
  // handler's jumps apply to it, so the next advance begins with those of marked watches. Throws
  // std::logic_error if the run has had a final ending.
  void change(const Change& change) {
    detail::OpenRun& run = open();
    run.caller.change(run.handle, change);
  }

 private:
  detail::OpenRun& open() {
    if (!open_) throw std::logic_error("the run has been moved");
    return *static_cast<detail::OpenRun*>(open_.get());
  }

  // Its type is left out, or every class of yours that held a Run would have to be hidden too.
  std::unique_ptr<void, void (*)(void*)> open_;
};

}  // namespace motion

#endif
