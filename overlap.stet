// Blends a run that may overlap its own source.
import ./pixel { Recipe }
import ./run {
  Span, blend_run, blended, is_blended, is_change, joined, level_of, mask_part, piece_width,
  pixel_at,
}

// Does what `blend_run` would with a copy of the source. The two runs start at the bytes `to` and
// `from` of `memory`. It copies a piece at a time to the stack, starting from the end at which a
// piece can't land on source pixels that are still to be read.
pub fn blend_run_within(
  edit memory: [u8],
  to: Size,
  from: Size,
  width: Size,
  mask: [u8]?,
  recipe: Recipe,
  opacity: u8,
) -> Span? {
  require to + 4 * width <= memory.size, from + 4 * width <= memory.size
  require if mask is some(levels) { levels.size == width }
  spec end = to + 4 * width
  spec was = (old memory)[to..end]
  spec source = (old memory)[from..from + 4 * width]
  claim is_blended(memory[to..end], was, :forward(source), mask, recipe, opacity)
  claim is_change(result, memory[to..end], was, width)
  claim every i in 0..memory.size { to <= i < end or memory[i] == (old memory)[i] }

  var piece = [u8(0); 4 * piece_width], done: Size = 0, changed: Span? = none
  while done < width {
    spec low = if to <= from { 0 } else { width - done }

    invariant every i in 0..memory.size {
      to + 4 * low <= i < to + 4 * (low + done) or memory[i] == (old memory)[i]
    }

    invariant every x in low..low + done {
      pixel_at(memory[to..end], 4 * x) == blended(
        recipe,
        pixel_at(source, 4 * x),
        pixel_at(was, 4 * x),
        level_of(mask, x),
        opacity,
      )
    }

    // The span fits the pixels that are blended so far.
    invariant is_change(changed, memory[to..end], was, width)

    count = min(piece_width, width - done)
    x = if to <= from { done } else { width - done - count }
    (start, size) = (to + 4 * x, 4 * count)
    piece[..size].copy_from(memory[from + 4 * x..from + 4 * x + size])
    levels = mask_part(mask, x, count)
    spec before = memory

    prove every i in x..x + count {
      pixel_at(before[start..start + size], 4 * (i - x)) == pixel_at(was, 4 * i)
    }

    prove every i in x..x + count { pixel_at(before[to..end], 4 * i) == pixel_at(was, 4 * i) }
    span = blend_run(edit memory[start..start + size], piece[..size], levels, recipe, opacity)
    prove every i in 0..width {
      pixel_at(memory[to..end], 4 * i)
        == if x <= i < x + count {
          pixel_at(memory[start..start + size], 4 * (i - x))
        } else {
          pixel_at(before[to..end], 4 * i)
        }
    }

    changed = joined(changed, span, x)
    done += count
  }

  changed
}
