// Why `Recipe.blend` finds each channel where its format says, and keeps that format.
part of pixel

// A pixel has nothing but its four channels.
pub proof fn same_channels(order: Order, one: u32, other: u32) {
  require channels_of(order, one) == channels_of(order, other)
  claim one == other
}

proof fn finds_channels(order: Order, pixel: u32) {
  claim channels_of(order, pixel) == Channels {
    red: level_at(pixel, order.red),
    green: level_at(pixel, order.green),
    blue: level_at(pixel, order.blue),
    alpha: level_at(pixel, order.alpha),
  }
}

proof fn packs(format: Format, red: Level, green: Level, blue: Level, alpha: Level, was: u32) {
  claim channels_of(format.order, format.pack(red, green, blue, alpha, was)) == Channels {
    red,
    green,
    blue,
    alpha: if format.alpha is :opaque { channels_of(format.order, was).alpha } else { alpha },
  }
}

spec fn Recipe.new_alpha(self, top: u32, bottom: u32, coverage: Level) -> Int {
  (@weight(top, bottom, coverage) + full_squared / 2) / full_squared
}

proof fn color_fits(
  recipe: Recipe,
  top: u32,
  bottom: u32,
  coverage: Level,
  from: Shift,
  to: Shift,
) {
  spec color = recipe.color(top, bottom, coverage, from, to)
  claim color <= 255
  claim if recipe.destination.alpha is :premultiplied {
    color <= recipe.new_alpha(top, bottom, coverage)
  }
}

// What `Recipe.blend` gives, channel by channel.
spec fn Recipe.new_channels(self, top: u32, bottom: u32, coverage: Level) -> Channels {
  (from, to) = (@source.order, @destination.order)
  (was, alpha) = (channels_of(to, bottom), @new_alpha(top, bottom, coverage))
  if @source.alpha_of(top) == 0 or coverage == 0 { return was }
  if alpha == 0 { return channels_of(to, @vanished(bottom)) }
  Channels {
    red: @color(top, bottom, coverage, from.red, to.red),
    green: @color(top, bottom, coverage, from.green, to.green),
    blue: @color(top, bottom, coverage, from.blue, to.blue),
    alpha: if @destination.alpha is :opaque { was.alpha } else { alpha },
  }
}

proof fn blends_channels(recipe: Recipe, top: u32, bottom: u32, coverage: Level) {
  spec from = recipe.source.order
  spec to = recipe.destination.order
  claim channels_of(to, recipe.blend(top, bottom, coverage))
    == recipe.new_channels(top, bottom, coverage)

  packs(
    recipe.destination,
    recipe.color(top, bottom, coverage, from.red, to.red),
    recipe.color(top, bottom, coverage, from.green, to.green),
    recipe.color(top, bottom, coverage, from.blue, to.blue),
    u32(recipe.new_alpha(top, bottom, coverage)),
    bottom,
  )
}

pub proof fn blend_keeps_format(recipe: Recipe, top: u32, bottom: u32, coverage: Level) {
  require not erases_opaque(recipe)
  claim keeps_format(recipe.destination, bottom, recipe.blend(top, bottom, coverage))

  spec from = recipe.source.order
  spec to = recipe.destination.order
  blends_channels(recipe, top, bottom, coverage)

  // Rounding a color and its alpha separately can't lift the color above the alpha.
  color_fits(recipe, top, bottom, coverage, from.red, to.red)
  color_fits(recipe, top, bottom, coverage, from.green, to.green)
  color_fits(recipe, top, bottom, coverage, from.blue, to.blue)
}
