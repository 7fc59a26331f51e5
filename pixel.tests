import random
import ./model

const straight = Format { order: :rgba, alpha: :straight }

fn Recipe.blend_bytes(self, top: [u8; 4], bottom: [u8; 4], coverage: u8 = 255) -> [u8; 4] {
  @blend(top.load_le32(0), bottom.load_le32(0), coverage).le_bytes()
}

fn with_mode(mode: Mode) -> Recipe { Recipe { source: straight, destination: straight, mode } }

// Rounding to the nearest level is off by up to 0.5. The product of two translucent straight colors
// is cut to 24 bits before that, which can add 0.008.
fn expect_formula(recipe: Recipe, top: [u8; 4], bottom: [u8; 4], coverage: u8) {
  exact = model.exact_pixel(recipe, top, bottom, coverage)
  for i, byte in recipe.blend_bytes(top, bottom, coverage) {
    expect (F64(byte) - exact[i]).abs() < 0.51
  }
}

test "any pixel follows the formula" (recipe: Recipe, top: [u8; 4], bottom: [u8; 4], coverage: u8) {
  expect_formula(recipe, top, bottom, coverage)
}

test "the faintest and strongest alphas follow the formula" {
  source = Format { order: :rgba, alpha: each(Alpha.all) }
  destination = Format { order: :abgr, alpha: each(Alpha.all) }
  recipe = Recipe { source, destination, mode: each(Mode.all), action: each(Action.all) }
  levels: [u8; 5] = [0, 1, 128, 254, 255]
  for a in levels {
    for b in levels {
      for coverage in levels {
        expect_formula(recipe, [255, 127, 1, a], [b, 200, 0, 255], coverage)
      }
    }
  }
}

test "each mode, on opaque pixels, as worked out by hand" {
  answers: [(Mode, [u8; 4]); 11] = [
    (:normal, [255, 102, 51, 255]),
    (:multiply, [51, 82, 20, 255]),
    (:screen, [255, 224, 133, 255]),
    (:overlay, [102, 194, 41, 255]),
    (:hard_light, [255, 163, 41, 255]),
    (:darken, [51, 102, 51, 255]),
    (:lighten, [255, 204, 102, 255]),
    (:difference, [204, 102, 51, 255]),
    (:exclusion, [204, 143, 112, 255]),
    (:add, [255, 255, 153, 255]),
    (:subtract, [0, 102, 51, 255]),
  ]

  for (mode, answer) in answers {
    expect with_mode(mode).blend_bytes([255, 102, 51, 255], [51, 204, 102, 255]) == answer
  }
}

test "straight RGBA goes onto premultiplied ARGB" {
  recipe = Recipe {
    ..with_mode(:normal),
    destination: Format { order: :argb, alpha: :premultiplied },
  }

  expect recipe.blend_bytes([255, 100, 0, 51], [0, 0, 0, 0]) == [51, 51, 20, 0]
}

test "an opaque format's fourth byte is ignored and kept" {
  window = Format { order: :bgra, alpha: :opaque }
  recipe = Recipe { source: window, destination: window, mode: :normal }
  expect recipe.blend_bytes([1, 2, 3, 0], [9, 9, 9, 77]) == [1, 2, 3, 77]
}

test "the faintest pixel keeps its color on an empty layer" {
  expect with_mode(each(Mode.all)).blend_bytes([201, 13, 77, 1], [5, 5, 5, 0]) == [201, 13, 77, 1]
}

test "a transparent pixel changes nothing, even if it has a color" (
  recipe: Recipe,
  bottom: [u8; 4],
) {
  source = Format { order: :rgba, alpha: each(Alpha.straight, Alpha.premultiplied) }
  expect Recipe { ..recipe, source }.blend_bytes([255, 9, 80, 0], bottom) == bottom
}

test "an erased pixel is wiped only once its alpha byte is 0" {
  eraser = Recipe { ..with_mode(each(Mode.all)), action: :erase }
  expect eraser.blend_bytes([0, 0, 0, 127], [9, 8, 7, 1]) == [9, 8, 7, 1]
  expect eraser.blend_bytes([0, 0, 0, 128], [9, 8, 7, 1]) == [0, 0, 0, 0]
  expect eraser.blend_bytes([0, 0, 0, 255], [9, 8, 7, 0]) == [9, 8, 7, 0]
}

test "erasing counts a premultiplied color that's above its alpha as equal to it" {
  destination = Format { order: :rgba, alpha: :premultiplied }
  eraser = Recipe { ..with_mode(:normal), destination, action: :erase }
  expect eraser.blend_bytes([0, 0, 0, 51], [200, 50, 0, 100]) == [80, 40, 0, 80]
  expect eraser.blend_bytes([0, 0, 0, 51], [200, 50, 0, 100], 0) == [200, 50, 0, 100]
}

test "alpha lock gives the same color however faint the pixel is, unless it has no alpha" {
  lock = Recipe { ..with_mode(:normal), action: :alpha_lock }
  for alpha in 1..=255 {
    expect lock.blend_bytes([0, 0, 255, 255], [200, 100, 50, u8(alpha)], 102)
      == [120, 60, 132, u8(alpha)]
  }

  expect lock.blend_bytes([0, 0, 255, 255], [7, 7, 7, 0], 102) == [7, 7, 7, 0]
}

test "multiplying by white with alpha lock leaves no halo" (bottom: [u8; 4], coverage: u8) {
  lock = Recipe { ..with_mode(:multiply), action: :alpha_lock }
  expect lock.blend_bytes([255, 255, 255, 255], bottom, coverage) == bottom
}

test "paint that goes behind shows only where the pixel isn't opaque" {
  behind = with_mode(each(Mode.all)).doing(:behind)
  expect behind.blend_bytes([0, 0, 255, 255], [255, 0, 0, 255]) == [255, 0, 0, 255]
  expect behind.blend_bytes([0, 0, 255, 255], [255, 0, 0, 102]) == [102, 0, 153, 255]
  expect behind.blend_bytes([0, 0, 255, 255], [5, 5, 5, 0]) == [0, 0, 255, 255]

  // This is too faint to give the pixel any alpha.
  expect behind.blend_bytes([0, 0, 255, 1], [5, 5, 5, 0], 1) == [5, 5, 5, 0]
}

fn any_words(edit rng: random.Rng, format: Format, is_solid: Bool) -> Words {
  var words = [u32(0); lanes]
  for edit word in words {
    alpha: u32 = if is_solid { 255 } else { any_level(edit rng) }
    word = format.pack(any_level(edit rng), any_level(edit rng), any_level(edit rng), alpha, 99)
  }

  words
}

fn any_level(edit rng: random.Rng) -> Level {
  u32(if rng.below(2) == 0 { rng.below(256) } else { [0, 1, 254, 255][rng.below(4)] })
}

// A block only takes a shortcut for the action `over` in normal mode, and only if all of its lanes
// allow it, which random pixels never would. So this forces each mix of those conditions.
test "a block gives what its pixels would alone" (any_recipe: Recipe, seed: u64) {
  var rng = random.new(seed)
  for forced in 0..32 {
    var recipe = any_recipe
    if (forced & 1) != 0 { recipe.action = :over }
    if (forced & 2) != 0 { recipe.mode = :normal }
    top = any_words(edit rng, recipe.source, is_solid: (forced & 4) != 0)
    bottom = any_words(edit rng, recipe.destination, is_solid: (forced & 8) != 0)
    var coverage: Levels = [255; lanes]
    if (forced & 16) == 0 {
      for edit level in coverage { level = any_level(edit rng) }
    }

    for k, pixel in recipe.blend_block(top, bottom, coverage) {
      expect pixel == recipe.blend(top[k], bottom[k], coverage[k])
    }
  }
}
