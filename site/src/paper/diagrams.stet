import ../drawing/picture { Picture, assembled, exploded }
import ../drawing/solids { listed }
import ../drawing/units { Unit, ingredients }
import ../rules/sheet { Block }
import ./figures { Cuboid }

// A subassembly or the finished product, all put together.
pub view Assembled(unit: Unit) {
  live drawn = assembled(unit)

  <span class="figure" aria-hidden="true">
    if not @drawn.marks.is_empty() {
      <svg class="ink" viewBox={@drawn.frame.view_box()}><Marks drawn={@drawn}/></svg>
    }
  </span>
}

// A step's drawing. What it adds is colored, and what was built earlier is left white.
pub view Exploded(unit: Unit, block: Block) {
  live items = ingredients(block.step).map(it => it.item)
  live drawn = exploded(unit, @items)

  if not @drawn.marks.is_empty() {
    <svg
      class="ink exploded"
      role="img"
      aria-label="How {block.name} goes together"
      viewBox={@drawn.frame.view_box()}
    >
      <Marks drawn={@drawn}/>
      for balloon in @drawn.balloons {
        <polyline class="leader" points={listed([balloon.at, balloon.target])}/>
      }
      for balloon in @drawn.balloons {
        <g
          class="balloon"
          transform="translate({balloon.at.x} {balloon.at.y}) scale({@drawn.balloon_radius / 10.0})"
        >
          if balloon.item is :part(_) {
            <circle r="10"/>
          } else {
            <rect x="-9" y="-9" width="18" height="18" rx="3"/>
          }
          <text y="4">{block.mark_of(balloon.item)}</text>
        </g>
      }
    </svg>
  }
}

view Marks(drawn: Picture) {
  for at, mark in drawn.marks key at {
    match mark {
      :cuboid(faces, finish, _) => <g class="solid {finish.name}"><Cuboid faces={faces}/></g>
      :guide(ends) => <polyline class="guide" points={listed(ends)}/>
    }
  }
}
