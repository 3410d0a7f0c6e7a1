// Traces each share of the water into a bucket, which is marked with the project's limit.
import ../account { Share }
import ../allowance
import ../bucket { Layer }
import ../show
import ../state/desk
import ../wording
import ./bucket_shape { Shape, label_edge, label_gap, middle, rim }

live sums = desk.checked.judgment.account
live layers = bucket.layers(@sums)
live unknown = desk.checked.items.filter(item => item.lacks_moisture())

live limit = if @sums.cement > 0 {
  desk.checked.limits.max_ratio.map(ratio => allowance.most_water(@sums.cement, ratio))
} else {
  none
}

live shape = Shape(max(@sums.water, @limit else 0), @layers.size + @unknown.size)

// A label for each layer, and then one for each aggregate whose water isn't known.
live label_heights = bucket.spread(
  @layers.map(layer => @shape.height_of((layer.from + layer.to) / 2))
    + @unknown.map(_ => @shape.height_of(@sums.water)),
  label_gap,
  @shape.depth() + 20.0,
)

// With no labels beside it, the bucket is centered.
live left_edge = if @label_heights.is_empty() {
  middle - F64(bucket_shape.width) / 2.0
} else {
  0.0
}

pub view BucketDiagram() {
  <svg
    class="bucket"
    viewBox="{@left_edge} 0 {bucket_shape.width} {@shape.floor + 78.0}"
    role="img"
    aria-label={wording.describe_bucket(desk.checked)}
  >
    <Patterns/>
    for i, layer in @layers key i {
      <Stream layer={layer} y={@shape.floor - @label_heights[i]}/>
    }
    for i, item in @unknown key i {
      <UnknownStream name={item.label} y={@shape.floor - @label_heights[@layers.size + i]}/>
    }
    <path
      class="handle"
      d="M{middle - 96.0} {rim} C{middle - 80.0} -6 {middle + 80.0} -6 {middle + 96.0} {rim}"
    />
    <path class="inside" d={@shape.outline()}/>
    <g clip-path="url(#bucket-inside)">
      for i, layer in @layers key i {
        <Band
          class="layer"
          data-kind={bucket.kind_of(layer.share)}
          from={layer.from}
          to={layer.to}
        />
      }
      if @limit is some(most) { <Headroom most={most}/> }
    </g>
    <path class="wall" d={@shape.outline()}/>
    <rect class="lip" x={middle - 104.0} y={rim - 5.0} width="208" height="8" rx="4"/>
    if @limit is some(most) { <LimitMark most={most}/> }
    if @sums.water > 0 { <Total/> }
    if desk.checked.items.any(item => item.split() is not none) { <Stones/> }
  </svg>
}

view Patterns() {
  <defs>
    <clipPath id="bucket-inside"><path d={@shape.outline()}/></clipPath>
    <pattern
      id="hatch"
      width="7"
      height="7"
      patternUnits="userSpaceOnUse"
      patternTransform="rotate(45)"
    >
      <rect class="hatch" width="2.5" height="7"/>
    </pattern>
  </defs>
}

view Band(from: Int, to: Int, ...rect) {
  <rect
    x={middle - 100.0}
    width="200"
    y={@shape.level_of(to)}
    height={@shape.height_of(to - from)}
    ...
  />
}

view Stream(layer: Layer, y: F64) {
  <g class="share" data-kind={bucket.kind_of(layer.share)}>
    <path class="stream" d={@shape.stream(y, layer.from, layer.to)}/>
    <Label
      name={wording.source_of(layer.share)}
      amount={show.water(layer.share.water, desk.system)}
      y={y}
    />
  </g>
}

view UnknownStream(name: Str, y: F64) {
  <g class="share unknown">
    <path d="M{label_edge + 10.0} {y} L{middle - 80.0} {@shape.level_of(@sums.water)}"/>
    <Label name={name} amount="unknown" y={y}/>
  </g>
}

view Label(name: Str, amount: Str, y: F64) {
  <rect class="spout" x={label_edge + 6.0} y={y - 14.0} width="5" height="28" rx="2"/>
  <text class="name" x={label_edge} y={y - 3.0}>{shortened(name)}</text>
  <text class="amount" x={label_edge} y={y + 14.0}>{amount}</text>
}

// Text in a drawing doesn't wrap, and capitals are wider.
fn shortened(name: Str) -> Text {
  room = if name == name.upper_ascii() { 13 } else { 18 }
  if name.char_count() > room { "{name.first_chars(room - 1)}…" } else { name }
}

// The space between the water and the limit, on whichever side of the limit that is.
view Headroom(most: Int) {
  (from, to) = (min(@sums.water, most), max(@sums.water, most))

  match desk.checked.judgment.allowance {
    some(:remaining(_)) => <Band class="room" from={from} to={to}/>
    some(:over_by(_)) => <Band class="excess" from={from} to={to}/>
    none => return
  }
  <Band fill="url(#hatch)" from={from} to={to}/>
}

view LimitMark(most: Int) {
  y = @shape.level_of(most)
  radius = @shape.radius_at(y)

  <g class="limit">
    <path d="M{middle - radius} {y} H{bucket_shape.width - 6}"/>
    <text class="name" x={bucket_shape.width - 6} y={y - 23.0}>
      if desk.checked.judgment.verdict == :undecided { "Limit so far" } else { "Limit" }
    </text>
    <text class="amount" x={bucket_shape.width - 6} y={y - 6.0}>
      {show.water(most, desk.system)}
    </text>
  </g>
  <g class="left">
    (count, word) = match desk.checked.judgment.allowance {
      some(:remaining(units)) => (show.whole_units(units, desk.system), "left")
      some(:over_by(units)) => (show.whole_units(units, desk.system), "over")
      none => ("?", "left")
    }
    <text
      class="amount"
      class.good={desk.checked.judgment.verdict == :passes}
      class.bad={desk.checked.judgment.allowance is some(:over_by(_))}
      x={bucket_shape.width - 6}
      y={y + 21.0}
    >
      {count}
    </text>
    <text class="name" x={bucket_shape.width - 6} y={y + 37.0}>{word}</text>
  </g>
}

view Total() {
  <g class="total">
    <rect x={middle - 60.0} y={@shape.floor - 64.0} width="120" height="50" rx="8"/>
    <text class="amount" x={middle} y={@shape.floor - 41.0}>
      {show.water(@sums.water, desk.system)}
    </text>
    <text class="name" x={middle} y={@shape.floor - 23.0}>
      if desk.checked.judgment.verdict == :undecided { "counted so far" } else { "mixing water" }
    </text>
  </g>
}

// The absorbed water is drawn outside the bucket, since it's no part of the mixing water.
view Stones() {
  y = @shape.floor + 50.0

  <g class="stones" transform="translate({middle} {y})">
    for (x, turn) in [(-60, 10), (-20, 130), (21, 250), (62, 65)] key x {
      <g transform="translate({x} 0) rotate({turn})">
        <path class="pebble" d="M-17 -6 L-7 -16 L10 -14 L18 -1 L11 14 L-10 15 Z"/>
        <path
          class="pores"
          d="M-11 -3 l3 -2 M-3 -10 l4 1 M8 -7 h0 M-2 -1 l2 2 M9 2 l2 -1 M-7 8 h0 M3 9 l3 -1"
        />
      </g>
    }
  </g>
  <g class="absorbed">
    <text class="name" x={label_edge + 68.0} y={y - 3.0}>"Inside the stone, not counted"</text>
    <text class="amount" x={label_edge + 68.0} y={y + 14.0}>{wording.absorbed(desk.checked)}</text>
  </g>
  if @sums.thirst > 0 {
    <g class="thirst">
      <path d="M{middle} {@shape.floor + 5.0} v22 m-6 -7 l6 7 l6 -7"/>
      <text x={middle + 14.0} y={@shape.floor + 23.0}>
        "{show.water(@sums.thirst, desk.system)} soaked up"
      </text>
    </g>
  }
}
