// Tests that open runs don't leak. It counts the bytes that the library and its header ask for,
// since malloc's own totals include its padding and caches, which shift when a type changes size.
#include <algorithm>
#include <cstddef>
#include <cstring>

#include "expect.hpp"
#include "motion.hpp"

namespace {

using motion::Ending;
using motion::Event;
using motion::Problem;
using motion::Reply;
using motion::Run;
using motion::Solution;
using motion::State;
using motion::Trigger;
using motion::Values;

std::size_t bytes_in_use = 0;

// What's kept just before each block.
struct alignas(std::max_align_t) Prefix {
  std::size_t size;
};

Prefix* prefix_of(void* block) { return static_cast<Prefix*>(block) - 1; }

void* allocate_zeros(std::size_t size) {
  auto* const prefix = static_cast<Prefix*>(std::calloc(1, sizeof(Prefix) + size));
  EXPECT(prefix);
  prefix->size = size;
  bytes_in_use += size;
  return prefix + 1;
}

void release(void* block) {
  if (!block) return;
  bytes_in_use -= prefix_of(block)->size;
  std::free(prefix_of(block));
}

void* resize(void* block, std::size_t size) {
  void* const resized = allocate_zeros(size);
  if (block) std::memcpy(resized, block, std::min(size, prefix_of(block)->size));
  release(block);
  return resized;
}

constexpr motion_Allocator counting_allocator{allocate_zeros, allocate_zeros, resize, release};

constexpr int month = 30 * 86'400, year = 365 * 86'400;

Problem room(bool& is_on) {
  return {
      .end = year,
      .state = {20},
      .rates = [&](double, State y, Values rates) { rates[0] = ((is_on ? 30 : 10) - y[0]) / 3600; },
      .watches = {{Trigger::rising, [](double, State y) { return y[0] - 21; }},
                  {Trigger::falling, [](double, State y) { return y[0] - 19; }}},
      .handler = [&](const Event& event, Values) { return is_on = event.watch, Reply::proceed; },
  };
}

void a_year_by_minutes_takes_no_more_steps_or_memory() {
  bool is_on = true;
  const Solution single = motion::solve(room(is_on));

  is_on = true;
  Run run(room(is_on));
  std::size_t events = 0, first_bytes = 0, last_bytes = 0;
  for (int time = 60; time < year; time += 60) {
    events += run.advance(time).events.size();
    if (time % 3600 != 0) continue;
    if (time <= month) first_bytes = std::max(first_bytes, bytes_in_use);
    if (time > year - month) last_bytes = std::max(last_bytes, bytes_in_use);
  }

  const Solution last = run.advance(year);
  EXPECT(last.ending == Ending::finished && events + last.events.size() == 43'654);
  EXPECT(last.step_count == 463'225 && single.step_count == 463'225 && last.state == single.state);
  EXPECT(last_bytes <= first_bytes);
}

void changes_take_no_more_memory() {
  bool is_on = true;
  Run run(room(is_on));
  std::size_t first_bytes = 0;
  for (int time = 600; time <= 3 * month; time += 600) {
    EXPECT(run.advance(time).ending == Ending::waiting);
    run.change([](Values) {});
    if (time <= month) first_bytes = std::max(first_bytes, bytes_in_use);
  }
  EXPECT(bytes_in_use <= first_bytes);
}

}  // namespace

void* operator new(std::size_t size) { return allocate_zeros(size); }
void operator delete(void* block) noexcept { release(block); }
void operator delete(void* block, std::size_t) noexcept { release(block); }

int main() {
  motion_use_allocator(&counting_allocator);
  a_year_by_minutes_takes_no_more_steps_or_memory();
  changes_take_no_more_memory();
  EXPECT(bytes_in_use == 0);
}
