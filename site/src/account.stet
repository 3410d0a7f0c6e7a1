// Adds up a load's water and its cement.
import ./ingredient { Ingredient }
import ./limits { Limits }
import ./units { Mass }

// The water that the inspector knows of, and that isn't on the ticket.
pub data Extra { in_drum: Mass = 0, on_site: Mass = 0 }

pub type Source = ticket(Ingredient) | drum | site
pub data Share { source: Source, water: Mass }

// `water` is the mixing water: every share, less the thirst of dry aggregate. `absorbed` is inside
// the aggregate, and is no part of it.
pub data Account { shares: List<Share>, thirst: Int, water: Int, absorbed: Int, cement: Int }

// What one ingredient does to the mixing water. Absorbed water appears nowhere in this.
pub spec fn mixing_water(item: Ingredient, limits: Limits) -> Int {
  match item.kind {
    :water | :ice | :drum_water | :added_water => item.mass()
    :admixture => (item.mass() * limits.admixture_water.units + 99_999) / 100_000
    :sand | :stone => if item.split() is some(parts) { parts.free - parts.thirst } else { 0 }
    :cement | :supplement | :dry_additive => 0
  }
}

pub spec fn all_water(items: [Ingredient], extra: Extra, limits: Limits) -> Int {
  max(0, items.sum(item => mixing_water(item, limits)) + extra.in_drum + extra.on_site)
}

pub spec fn all_absorbed(items: [Ingredient]) -> Int {
  items.sum(item => item.split()?.absorbed else 0)
}

pub spec fn all_thirst(items: [Ingredient]) -> Int {
  items.sum(item => item.split()?.thirst else 0)
}

pub spec fn all_cement(items: [Ingredient], limits: Limits) -> Int {
  items.sum(item => match item.kind {
    :cement => item.mass()
    :supplement if limits.counts_supplements => item.mass()
    else => 0
  })
}

// The shares that the bucket is drawn from are the same water that's judged, each under the name of
// its own source.
pub spec fn is_itemized(sums: Account, items: [Ingredient], extra: Extra, limits: Limits) -> Bool {
  sums.absorbed == all_absorbed(items)
    and sums.thirst == all_thirst(items)
    and sums.water == max(0, sums.shares.sum(share => share.water) - sums.thirst)
    and sums.shares.all(share => is_true_share(share, items, extra, limits))
}

spec fn is_true_share(share: Share, items: [Ingredient], extra: Extra, limits: Limits) -> Bool {
  match share.source {
    :ticket(item) => items.has(item) and share.water == mixing_water(item, limits)
    :drum => share.water == extra.in_drum
    :site => share.water == extra.on_site
  }
}

pub fn add_up(items: [Ingredient], extra: Extra, limits: Limits) -> Account {
  claim result.water == all_water(items, extra, limits)
  claim result.cement == all_cement(items, limits)
  claim is_itemized(result, items, extra, limits)
  claim result.cement >= 0

  var shares = List<Share>(), thirst = 0, absorbed = 0, cement = 0
  if extra.in_drum > 0 { shares.push(Share { source: :drum, water: extra.in_drum }) }
  for at, item in items {
    invariant shares.sum(share => share.water) - thirst
      == extra.in_drum + items[..at].sum(done => mixing_water(done, limits))

    water = water_brought(item, limits)
    if water > 0 { shares.push(Share { source: :ticket(item), water }) }
    if item.split() is some(parts) {
      thirst += parts.thirst
      absorbed += parts.absorbed
    }

    if counts_as_cement(item, limits) { cement += item.mass() }
  }

  if extra.on_site > 0 { shares.push(Share { source: :site, water: extra.on_site }) }
  water = max(0, shares.sum(share => share.water) - thirst)
  Account { shares, thirst, water, absorbed, cement }
}

fn water_brought(item: Ingredient, limits: Limits) -> Mass {
  match item.kind {
    :water | :ice | :drum_water | :added_water => item.mass()
    :admixture => units.fraction_up(item.mass(), limits.admixture_water.units, units.whole)
    :sand | :stone => item.split()?.free else 0
    :cement | :supplement | :dry_additive => 0
  }
}

pub fn counts_as_cement(item: Ingredient, limits: Limits) -> Bool {
  item.kind == :cement or (item.kind == :supplement and limits.counts_supplements)
}
