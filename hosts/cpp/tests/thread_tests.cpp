// Tests calls that several threads make at the same time.
#include <thread>
#include <vector>

#include "calls.hpp"
#include "check.hpp"
#include "random_calls.hpp"
#include "vector_code.hpp"

using namespace layer_blend;

namespace {

void threads_may_share_a_source() {
  Bytes layer(200 * 200 * 4);
  fill_with_noise(layer.data(), layer.size());
  const auto paint = [&](Bytes &canvas) {
    Options options, unknown;
    options.mode = Mode::difference;
    unknown.mode = Mode(99);
    for (options.to.x = -50; options.to.x < 50; options.to.x++) {
      CHECK(blend(view(canvas, 200, 200), view(layer, 200, 200), options));
      CHECK(blend(view(canvas, 200, 200), view(layer, 200, 200), unknown).status == Status::bad_argument);
    }
  };

  Bytes expected(layer.size());
  std::vector<Bytes> canvases(4, expected);
  paint(expected);
  std::vector<std::thread> threads;
  for (Bytes &canvas : canvases) threads.emplace_back(paint, std::ref(canvas));
  for (std::thread &thread : threads) thread.join();
  for (const Bytes &canvas : canvases) CHECK(canvas == expected);
}

// The calls are tiny, so that the threads spend most of their time in the header.
void each_thread_gets_its_own_rectangle() {
  const auto keep_inverting_pixel = [](std::int64_t x) {
    Bytes canvas(4 * 4, 255), white(4, 255);
    Options options;
    options.to = {x, 0};
    options.mode = Mode::difference;
    Options dab = options;
    dab.area = Rect{0, 0, 1, 1};
    for (int i = 0; i < 200000; i++) {
      CHECK(blend(view(canvas, 4, 1), view(white, 1, 1), options).changed == (Rect{x, 0, 1, 1}));
      CHECK(blend_color(view(canvas, 4, 1), {255, 255, 255}, dab).changed == (Rect{x, 0, 1, 1}));
    }
  };

  std::vector<std::thread> threads;
  for (int x = 0; x < 4; x++) threads.emplace_back(keep_inverting_pixel, x);
  for (std::thread &thread : threads) thread.join();
}

}  // namespace

int main(int argc, char **argv) {
  choose_vector_code(argc, argv);

  threads_may_share_a_source();
  each_thread_gets_its_own_rectangle();
  std::puts("The tests of threads passed.");
}
