// Stacks a load's shares of water into the layers of the bucket diagram.
import ./account { Account, Share }
import ./ingredient { Kind }

// `from` and `to` are the masses of water below the layer and below its surface.
pub data Layer { share: Share, from: Int, to: Int }

pub fn kind_of(share: Share) -> Kind {
  match share.source {
    :ticket(item) => item.kind
    :drum => :drum_water
    :site => :added_water
  }
}

// The plant's water is at the bottom, and what's added on site is on top, next to the limit.
pub fn in_pouring_order(shares: [Share]) -> List<Share> {
  claim is_permutation(result, shares)

  shares.sorted_by(share => match kind_of(share) {
    :water | :ice => 0
    :added_water => 2
    else => 1
  })
}

// The water that dry aggregate soaks up drains out of the bottom layers.
pub fn layers(sums: Account) -> List<Layer> {
  require sums.thirst >= 0
  claim is_permutation(result.map(layer => layer.share), sums.shares)

  // The layers have no gap or overlap, and fill the bucket to just the mixing water.
  claim every at, layer in result {
    layer.from == if at == 0 { 0 } else { result[at - 1].to }
  }

  claim (result.last()?.to else 0) == max(0, sums.shares.sum(share => share.water) - sums.thirst)

  // Each is as thick as its share, less whatever thirst the layers below it haven't met.
  claim every at, layer in result {
    layer.to - layer.from
      == left_after(layer.share.water, sums.thirst - result[..at].sum(below => below.share.water))
  }

  var stacked = List<Layer>(), level = -sums.thirst
  ordered = in_pouring_order(sums.shares)
  for at, share in ordered {
    invariant stacked.map(layer => layer.share) == ordered[..at]

    stacked.push(Layer { share, from: max(0, level), to: max(0, level + share.water) })
    level += share.water
  }

  stacked
}

spec fn left_after(water: Int, thirst: Int) -> Int { max(0, water - max(0, thirst)) }

// Moves labels apart until they're `gap` from each other and between 0 and `top`. `wanted` rises,
// and there has to be room for them all.
pub fn spread(wanted: [F64], gap: F64, top: F64) -> List<F64> {
  var heights = List<F64>()
  for height in wanted { heights.push(max(height, (heights.last() else -gap) + gap)) }

  var ceiling = top
  for at in reverse 0..heights.size {
    heights[at] = min(heights[at], ceiling)
    ceiling = heights[at] - gap
  }

  heights
}
