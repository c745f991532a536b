// Small pictures of parts and tools. Each stands beside its name, so screen readers skip them.
import ../drawing/glyphs { fitting_path, profile, tool_path }
import ../drawing/solids { Faces, Frame, Solid, listed, standing }
import ../rules/parts { Fastener, Shape }
import ../rules/steps { Tool }

// On a page, 1em is printed as this many millimeters.
const millimeters_per_em = 4.0

pub view PartFigure(shape: Shape) {
  <span class="figure" aria-hidden="true">
    match shape {
      :panel(panel) => {
        faces = Solid { size: standing(panel) }.faces()
        <svg class="ink wood" viewBox={Frame.around(faces.corners(), 0.04).view_box()}>
          <Cuboid faces={faces}/>
        </svg>
      }
      :fastener(fastener) => <RealSize fastener={fastener}/>
      :fitting(fitting) => <svg class="ink" viewBox="0 0 32 32">
        <path d={fitting_path(fitting)}/>
      </svg>
    }
  </span>
}

pub view ToolFigure(tool: Tool) {
  <span class="figure" aria-hidden="true">
    <svg class="ink" viewBox="0 0 32 32"><path d={tool_path(tool)}/></svg>
  </span>
}

pub view RealSize(fastener: Fastener) {
  live side = profile(fastener)

  <svg
    class="ink real-size"
    aria-hidden="true"
    viewBox="{@side.left} {-@side.height / 2.0} {@side.width} {@side.height}"
    width="{@side.width / millimeters_per_em}em"
    height="{@side.height / millimeters_per_em}em"
  >
    <path class="outline" d={@side.outline}/>
    <path d={@side.marks}/>
  </svg>
}

pub view Cuboid(faces: Faces) {
  <polygon class="top" points={listed(faces.top)}/>
  <polygon class="front" points={listed(faces.front)}/>
  <polygon class="right" points={listed(faces.right)}/>
}
