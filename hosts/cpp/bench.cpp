// Times whole-picture blends. The default size is a 4K screen.
#include <chrono>
#include <cstdio>
#include <cstdlib>
#include <random>
#include <vector>

#include "layer_blend.hpp"

using namespace layer_blend;
using Bytes = std::vector<std::uint8_t>;

int main(int argc, char **argv) {
  const std::int64_t width = argc == 3 ? std::atoll(argv[1]) : 3840;
  const std::int64_t height = argc == 3 ? std::atoll(argv[2]) : 2160;
  if ((argc != 1 && argc != 3) || width < 2 || height < 2) {
    std::fputs("usage: bench [WIDTH HEIGHT], each at least 2\n", stderr);
    return 2;
  }

  // Noise is the worst case, as it has no stretch that's all transparent or all opaque.
  const std::size_t size = 4 * width * height;
  Bytes noise(size + 1000), canvas(size), clear(size);
  std::generate(noise.begin(), noise.end(), std::mt19937(1));

  const auto image = [&](Bytes &bytes, Order order, Alpha alpha) {
    return Image{bytes.data(), size, width, height, 4 * width, order, alpha};
  };
  const auto time_call = [&](const char *name, const auto &call) {
    double best = 1e9;
    for (int round = 0; round < 5; round++) {
      std::copy(noise.begin() + 1000, noise.end(), canvas.begin());
      const auto start = std::chrono::steady_clock::now();
      if (!call()) std::exit(1);
      best = std::min(best, std::chrono::duration<double>(std::chrono::steady_clock::now() - start).count());
    }
    std::printf("%-40s %8.2f ms %6.2f ns a pixel\n", name, best * 1e3, best * 1e9 / (width * height));
  };
  const auto time = [&](const char *name, const Image &to, const Image &from, const Options &options) {
    time_call(name, [&] { return blend(to, from, options); });
  };

  const Image window = image(canvas, Order::bgra, Alpha::opaque);
  const Image layer = image(noise, Order::rgba, Alpha::straight);
  Options multiply, overlay, masked, scroll;
  multiply.mode = Mode::multiply;
  overlay.mode = Mode::overlay;
  masked.mask = Mask{noise.data(), size, width, height, width};
  masked.opacity = 200;
  scroll.to = {1, 1};

  time("transparent, onto a window", window, image(clear, Order::rgba, Alpha::straight), {});
  time("opaque, onto a window", window, image(noise, Order::rgba, Alpha::opaque), {});
  time("a window scrolled over itself", window, window, scroll);
  time("normal, onto a window", window, layer, {});
  time("normal through a mask, onto a window", window, layer, masked);
  time("multiply, onto a window", window, layer, multiply);
  time("normal, both premultiplied", image(canvas, Order::bgra, Alpha::premultiplied),
       image(noise, Order::bgra, Alpha::premultiplied), {});
  time("normal, both straight", image(canvas, Order::rgba, Alpha::straight), layer, {});
  time("overlay, both straight", image(canvas, Order::rgba, Alpha::straight), layer, overlay);

  const Image artwork = image(canvas, Order::rgba, Alpha::straight);
  Options erase, lock, behind;
  erase.action = BlendAction::erase;
  lock.action = BlendAction::alpha_lock;
  behind.action = BlendAction::behind;
  time("erase, both straight", artwork, layer, erase);
  time("alpha lock, both straight", artwork, layer, lock);
  time("behind, both straight", artwork, layer, behind);
  time_call("an opaque color, onto a window", [&] { return blend_color(window, {10, 20, 30}); });
  time_call("a color through a mask, onto a window", [&] { return blend_color(window, {10, 20, 30}, masked); });

  const Image photo = image(noise, Order::rgba, Alpha::opaque);
  Options left_right, top_bottom;
  left_right.flip_left_right = true;
  top_bottom.flip_top_bottom = true;
  time("opaque, flipped left to right", window, photo, left_right);
  time("opaque, flipped top to bottom", window, photo, top_bottom);
  time("normal, flipped left to right", window, layer, left_right);
  time("a window flipped left to right in place", window, window, left_right);
  time("a window flipped top to bottom in place", window, window, top_bottom);
}
