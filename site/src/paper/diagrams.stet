import ../drawing/assembly { ingredients }
import ../drawing/picture { Balloon, Picture, assembled, exploded }
import ../drawing/solids { Frame, listed }
import ../drawing/units { Unit }
import ../rules/sheet { Block }
import ./figures { Cuboid }

// A subassembly or the finished product, all put together.
pub view Assembled(unit: Unit) {
  live drawn = assembled(unit)

  <span class="figure" aria-hidden="true">
    if not @drawn.marks.is_empty() {
      <svg class="ink" viewBox={@drawn.frame.view_box()}><Marks drawn={@drawn}/></svg>
    }
  </span>
}

const balloon_ems = 1.3

// A drawing starts out this many pixels long, and the style sheet shrinks it onto its easel.
const oversize = 10000.0

// A step's drawing. What it adds is colored, and what was built earlier is left white.
pub view Exploded(unit: Unit, block: Block) {
  live items = ingredients(block.step).map(it => it.item)
  live drawn = exploded(unit, @items)

  // A long stack of balloons needs more than an easel's usual height.
  live least_ems = @drawn.frame.height / (2.0 * @drawn.balloon_radius) * balloon_ems

  if @drawn.marks.is_empty() {
    <div class="easel"></div>
  } else {
    <div class="easel" style.--least-height="{@least_ems}em">
      // Only the inner drawing is scaled, so the balloons keep their size.
      <svg
        class="ink exploded"
        role="img"
        aria-label="How {block.name} goes together"
        width={@drawn.frame.width / @drawn.frame.span() * oversize}
        height={@drawn.frame.height / @drawn.frame.span() * oversize}
      >
        <svg viewBox={@drawn.frame.view_box()}>
          <Marks drawn={@drawn}/>
          for balloon in @drawn.balloons {
            <polyline class="leader" points={listed([balloon.at, balloon.target])}/>
          }
        </svg>
        for balloon in @drawn.balloons {
          <Label balloon={balloon} frame={@drawn.frame} mark={block.mark_of(balloon.item)}/>
        }
      </svg>
    </div>
  }
}

view Label(balloon: Balloon, frame: Frame, mark: Str) {
  <svg
    class="balloon"
    x="{(balloon.at.x - frame.left) / frame.width * 100.0}%"
    y="{(balloon.at.y - frame.top) / frame.height * 100.0}%"
    width="{balloon_ems}em"
    height="{balloon_ems}em"
    viewBox="0 0 20 20"
  >
    if balloon.item is :part(_) {
      <circle r="10"/>
    } else {
      <rect x="-9" y="-9" width="18" height="18" rx="3"/>
    }
    <text y="4">{mark}</text>
  </svg>
}

view Marks(drawn: Picture) {
  for at, mark in drawn.marks key at {
    match mark {
      :cuboid(faces, finish, _) => <g class="solid {finish.name}"><Cuboid faces={faces}/></g>
      :guide(ends) => <polyline class="guide" points={listed(ends)}/>
    }
  }
}
