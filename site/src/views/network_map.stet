// The tree of the network, drawn as a neighborhood at night.
import unicode
import extra/zoomable { Zoomable }
import ../drawing/glow { Glow, glow_into, output_rings, shaded_branches }
import ../drawing/map_layout { Position, lay_out }
import ../drawing/map_sizes {
  blame_y, bubble_bottom, bubble_half_length, bubble_height, bubble_tail_half_width, bubble_top,
  change_y, marker_above, marker_half_width, marker_height, marker_width, name_y, widest_label,
}
import ../rules/levels { signed }
import ../rules/network { PointId }
import ../rules/standings { Standing, standing_at }
import ../scene
import ../store
import ./lettering { Lettering }

const longest_label = 13
const label_end = 6
const phone_width = 600

pub view NetworkMap() {
  var window_width = Window.size().0
  var too_wide = Set<PointId>()

  live network = store.book.network
  live layout = lay_out(@network, if @window_width < phone_width { :narrow } else { :wide })
  live cables = @layout.spots
    .map(spot => (spot, glow_into(@network.points[spot.id], scene.all, scene.found)))
    .sorted_by(((_, look)) => Int(look))
  live labels = @network.points.values().map(point => (point.id, shortened(point.name)))
  live rings = output_rings(scene.all, scene.found)

  task follow_the_window {
    loop {
      await Window.wait_for(["resize"])
      @window_width = Window.size().0
    }
  }

  // The window's width counts too, since the letters are larger on a phone.
  task measure_labels {
    restart on @labels, @window_width

    await next_draw()
    widths = Lettering.widths(@labels.map(it => it.1))
    @too_wide = Set<PointId>()
    for i, (id, _) in @labels {
      if widths[i] > widest_label { @too_wide.add(id) }
    }
  }

  <div class="map dark">
    <Legend/>
    <Zoomable label="Network map">
      <svg viewBox="0 0 {@layout.width} {@layout.height}" class="tree">
        for branch in shaded_branches(@layout, @network, scene.found) {
          area = branch.area
          <rect
            class="branch"
            x={area.x}
            y={area.y}
            width={area.width}
            height={area.height}
            rx="14"
          />
        }
        for (spot, look) in @cables key spot.id {
          <path id="cable-{spot.id}" class="cable {look.name}" d={spot.cable}/>
          if look == :clear { <path class="pulse" d={spot.cable}/> }
        }
        <HeadEnd at={@layout.head_end}/>
        for spot in @layout.spots {
          <Marker
            it={standing_at(scene.all, spot.id)}
            at={spot.at}
            ring={@rings.get(spot.id)}
            is_too_wide={@too_wide.has(spot.id)}
          />
        }
      </svg>
    </Zoomable>
  </div>
}

view HeadEnd(at: Position) {
  <g class="head-end" transform="translate({at.x} {at.y})">
    <circle class="halo" r="21"/>
    <circle r="10"/>
    // `BrowserLettering` reads the font of all the names from this one.
    <text id="head-end-name" class="name" y="38">"Head end"</text>
  </g>
}

view Marker(it: Standing, at: Position, ring: Glow?, is_too_wide: Bool) {
  live is_next = scene.suggestions.first()?.point.id == it.point.id

  <g
    id="marker-{it.point.id}"
    class="marker {it.status.name}"
    transform="translate({at.x} {at.y})"
    role="button"
    tabindex="0"
    aria-label="{it.point.name}: {it.status.label}"
    aria-description={ring.map(look => "Outputs: {look.label}")}
    aria-pressed={scene.selected_id == it.point.id}
    on.click={scene.select(it.point.id)}
    on.keydown.enter={scene.select(it.point.id)}
    on.keydown.space.prevent={scene.select(it.point.id)}
  >
    <rect
      class="target"
      x={-marker_half_width}
      y={-marker_above}
      width={marker_width}
      height={marker_height}
      rx="12"
    />
    if ring is some(look) {
      <rect class="cable outputs {look.name}" x="-19" y="-18" width="38" height="36" rx="10"/>
    }
    match it.point.kind {
      :box => {
        <rect class="body" x="-15" y="-14" width="30" height="28" rx="7"/>
        <path class="splitter" d="M-8 0 H8 M-3 0 L8 -7 M-3 0 L8 7"/>
      }
      :home => {
        <path class="body" d="M0 -15 L15 -3 V14 H-15 V-3 Z"/>
        <rect class="window" x="-5" y="-2" width="10" height="10" rx="2"/>
      }
    }
    // A wide label would run under its neighbor's, so it's squeezed to fit the marker.
    <text
      class="name"
      y={name_y}
      textLength={if is_too_wide { widest_label } else { none }}
      lengthAdjust="spacingAndGlyphs"
    >
      {shortened(it.point.name)}
    </text>
    if it.recent_change() is some(change) {
      <text class="change" y={change_y}>"{signed(change)} dB"</text>
    }
    if ring == :suspect { <text class="blame" y={blame_y}>"Suspect outputs"</text> }
    if @is_next { <Bubble/> }
  </g>
}

view Bubble() {
  (end, tail, radius) = (bubble_half_length, bubble_tail_half_width, F64(bubble_height) / 2.0)
  round_end = "a{radius} {radius} 0 0 1 0"
  top = "M{-end} {-bubble_top} H{end}"
  bottom = "H{tail} L0 {-marker_above} L{-tail} {-bubble_bottom} H{-end}"

  <g class="next">
    <path d="{top} {round_end} {bubble_height} {bottom} {round_end} {-bubble_height} Z"/>
    <text y={F64(-bubble_bottom) - 4.5}>"Read next"</text>
  </g>
}

// Names on one street often differ only at the end. An accent may be stored apart from its letter,
// so this counts characters as a person sees them.
fn shortened(name: Str) -> Text {
  letters = unicode.graphemes(name).list()
  if letters.size <= longest_label { return name }
  "{letters[..label_end].join("")}…{letters[letters.size - label_end..].join("")}"
}

view Legend() {
  <ul class="legend" aria-label="Legend">
    for look in Glow.all.reversed() {
      <li>
        <svg viewBox="0 0 26 10" aria-hidden="true">
          <path class="cable {look.name}" d="M3 5 H23"/>
        </svg>
        {look.label}
      </li>
    }
  </ul>
}
