// Takes each aggregate apart into stone, absorbed water and free water.
import ../ingredient { Ingredient }
import ../moisture { Split }
import ../show
import ../state/desk
import ../wording

pub view Aggregates() {
  live items = desk.checked.items.filter(item => item.kind.is_aggregate())

  // The bars share one scale, so that the wettest aggregate has the longest.
  live longest =
    @items.filter_map(item => item.split()).map(parts => bar_length(parts)).max() else 0

  <section class="panel" aria-labelledby="aggregates-title">
    <h2 id="aggregates-title">"Stone, and the water it carries"</h2>
    <p class="note">
      "Sand and stone are weighed wet. Water inside their pores stays there, and only the free water "
      "on their surface joins the mix."
    </p>
    for item in @items key item.id { <Aggregate item={item} longest={@longest}/> }
    if @items.is_empty() { <p>"No sand or stone has been counted."</p> }
  </section>
}

fn bar_length(parts: Split) -> Int { parts.absorbed + parts.free + parts.thirst }

view Aggregate(item: Ingredient, longest: Int) {
  <article class="aggregate" data-kind={item.kind}>
    <header>
      <h3>{item.label}</h3>
      <span class="wet">"{show.amount(item.actual, item.unit)} as weighed"</span>
      if item.moisture is some(wetness) {
        <span class="note">{wording.describe_moisture(wetness)}</span>
      }
    </header>
    if item.split() is some(parts) {
      <Parts
        parts={parts}
        longest={longest}
        knows_absorption={item.moisture is not some(:free(_, none))}
      />
    } else if item.lacks_moisture() {
      <p class="missing">"Its water can’t be separated until its moisture figures are complete."</p>
    }
  </article>
}

view Parts(parts: Split, longest: Int, knows_absorption: Bool) {
  <div class="bar" aria-hidden="true">
    <span class="solid"></span>
    <span class="water">
      <span class="absorbed" style.width="{percent_of(parts.absorbed, longest)}%"></span>
      <span class="free" style.width="{percent_of(parts.free, longest)}%"></span>
      <span class="thirst" style.width="{percent_of(parts.thirst, longest)}%"></span>
    </span>
  </div>
  <dl>
    <div>
      <dt>
        <i class="solid"></i>if knows_absorption { "Dry weight" } else { "Surface-dry weight" }
      </dt>
      <dd>{show.weight(parts.solid, desk.system)}</dd>
    </div>
    <div>
      <dt><i class="absorbed"></i>"Absorbed"</dt>
      if knows_absorption { <Water mass={parts.absorbed}/> } else { <dd>"Not given"</dd> }
    </div>
    <div>
      if parts.thirst > 0 {
        <dt><i class="thirst"></i>"Will soak up"</dt>
        <Water mass={parts.thirst}/>
      } else {
        <dt><i class="free"></i>"Free water"</dt>
        <Water mass={parts.free}/>
      }
    </div>
  </dl>
}

view Water(mass: Int) {
  <dd>"{show.weight(mass, desk.system)} " <small>"({show.water(mass, desk.system)})"</small></dd>
}

fn percent_of(mass: Int, longest: Int) -> F64 {
  if longest == 0 { 0.0 } else { F64(mass) * 100.0 / F64(longest) }
}
