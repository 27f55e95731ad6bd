// Blends the cables that share a pixel, in order of their depths there.

import shading { Rgb }
import ./blend {
  blended, in_play, inserted, is_in_order, most_neighbors, nearest_first, rank, settled, stacked,
  tinted,
}
import ./coverage { smaller }
import ./layer { Layer }
import ./run { Spot }
import ./tile { Tile }

part proofs/layers

// `previous` counts the links up to the pixel's last one before this, and is 0 if it has none.
data Link { layer: Layer, pixel: u32, previous: Size }

// Each pixel has a chain of links, and `latest` counts the links up to its last one. Of two solid
// layers in a row, just the nearer is kept. So memory goes to ribbons and the edges of tubes,
// however many tubes fill the picture.
pub type Layers {
  links: List<Link>,
  latest: List<Size>,
  pub readonly added: ProofOnly<List<List<Layer>>>,
}
  claim @added.size == @latest.size
  claim every link in @links { link.layer.depth > 0.0 }
  claim every at, link in @links {
    link.pixel < @latest.size
      and at < @latest[link.pixel]
      and is_latest(@links, link.pixel, link.previous, at)
  }

  claim every pixel, count in @latest {
    is_latest(@links, pixel, count, @links.size) and stands_for(kept(@links, pixel), @added[pixel])
  }

pub fn Layers.new(pixel_count: Size) -> Layers {
  claim result.added.size == pixel_count and every each in result.added { each.size == 0 }

  Layers {
    links: [],
    latest: List.filled(pixel_count, 0),
    added: proof_only(nothing_in(pixel_count)),
  }
}

// Of two layers at the same depth, the one that's added first is in front.
pub inline fn Layers.add(edit self, pixel: u32, layer: Layer) {
  from layer

  proved require pixel < @added.size and layer.depth > 0.0

  claim identical(@added, (old @added).with_item_at(pixel, (old @added)[pixel] + [layer]))

  spec before = @links
  proof adding_one(kept(before, pixel), @added[pixel], layer)
  @added = proof_only(@added.with_item_at(pixel, @added[pixel] + [layer]))
  previous = @latest[pixel]
  if previous > 0 and layer.is_solid() and @links[previous - 1].layer.is_solid() {
    edit last = @links[previous - 1].layer
    if layer.depth < last.depth { last = layer }
    proof editing_latest(before, @links, previous - 1)
  } else {
    @links.push(Link { layer, pixel, previous })
    @latest[pixel] = @links.size
  }
}

// Blends each of the tile's pixels over its color.
pub fn Layers.finish(self, edit colors: [Rgb], tile: Tile) {
  proved require colors.size == @added.size == tile.depths.size

  claim every pixel, color in colors {
    identical(color, blended(@added[pixel], tile.spot(pixel), (old colors)[pixel]))
  }

  var stack = List<Layer>()
  for at, link in @links {
    invariant every pixel, color in colors {
      background = (old colors)[pixel]
      is_done = 0 < @latest[pixel] <= at
      identical(
        color,
        if is_done { blended(@added[pixel], tile.spot(pixel), background) } else { background },
      )
    }

    if @latest[link.pixel] != at + 1 { continue }

    edit color = colors[link.pixel]
    if @blend_few(at, color, proof_only(tile.spot(link.pixel))) is some(few) {
      color = few
    } else {
      @gather(edit stack, link.pixel)
      color = blend_all(edit stack, tile.spot(link.pixel), color)
    }
  }
}

// Most pixels have just one layer, or two that are well apart, and those need no list or sort.
// Returns none for any other. `at` is the index of the pixel's last link.
inline fn Layers.blend_few(self, at: Size, background: Rgb, spot: ProofOnly<Spot>) -> Rgb? {
  proved require at < @links.size and @latest[@links[at].pixel] == at + 1

  claim if result is some(color) {
    identical(color, blended(kept(@links, @links[at].pixel), spot, background))
  }

  (last, previous) = (@links[at].layer, @links[at].previous)
  proof last_link(@links, @links[at].pixel, at + 1, @links.size)
  if previous == 0 {
    // Blending a list of one layer just puts it over the background.
    proof blend.one_alone(last, spot, background)
    return last.over(background)
  }

  first = @links[previous - 1].layer
  has_more = @links[previous - 1].previous > 0
  if has_more or first.is_close_to(last) or last.is_close_to(first) { return none }

  proof blend.two_apart(first, last, spot, background)
  if last.depth < first.depth {
    last.over(first.over(background))
  } else {
    first.over(last.over(background))
  }
}

// Replaces the stack with a pixel's layers, in the order that they were added.
inline fn Layers.gather(self, edit stack: List<Layer>, pixel: u32) {
  from self

  proved require pixel < @latest.size

  claim identical(stack, kept(@links, pixel))

  stack.clear()

  // A chain only leads backward, so `count` is never over `end`. The loop's test says so too, which
  // shows an importer that it ends without their having to prove the claims on Layers.
  var count = @latest[pixel], end = @links.size
  while 0 < count <= end {
    invariant identical(kept(@links[..end], pixel) + stack.reversed(), kept(@links, pixel))
    decreases end

    proof last_link(@links, pixel, count, end)
    end = count - 1
    stack.push(@links[end].layer)
    count = @links[end].previous
  }

  stack.reverse()
}

fn blend_all(edit stack: List<Layer>, spot: Spot, background: Rgb) -> Rgb {
  claim identical(result, blended(old stack, spot, background))

  // Positive floats are in the same order as their bits.
  stack.sort_by_int(layer => Int(layer.depth.bits()))
  proof blend.sorting_agrees(stack, old stack)
  proof blend.in_play_by_first_solid(stack)
  if stack.find_where(layer => layer.is_solid()) is some(first) and first + 1 < stack.size {
    var behind = stack.split_off(first + 1)
    behind.retain(layer => not layer.is_solid())
    stack.append(behind)
  }

  spec unsettled = stack
  var color = background, least = F32.infinity()
  for at in reverse 0..stack.size {
    invariant identical(stack, unsettled[..at] + settled(unsettled[at..], spot))
    invariant identical(color, stacked(settled(unsettled[at..], spot), background))

    // No layer behind this one could be nearer than `least`, so most have none to look at.
    invariant least == least
      and every each in unsettled[at..] { not (each.depth - each.depth_margin < least) }

    top = stack[at]
    if least < top.depth + top.depth_margin {
      stack[at].color = tinted(top, stack[at + 1..min(at + 1 + most_neighbors, stack.size)], spot)
    }

    color = stack[at].over(color)
    least = smaller(top.depth - top.depth_margin, least)
  }

  color
}
