// Line drawings of hardware and tools, as SVG paths.
import ../rules/parts { Fastener, Fitting }
import ../rules/steps { Tool }

// Fittings and tools are drawn in a square of 32.
pub table fitting_path(fitting: Fitting) -> Str {
  :cam     => "M5 12a11 6 0 0 0 22 0v9a11 6 0 0 1-22 0z M5 12a11 6 0 1 0 22 0a11 6 0 1 0-22 0 M11 14l10-4 M13 27v-5h6v5"
  :runner  => "M2 12h28v8H2z M2 15h20 M6 17.5h1 M15 17.5h1 M24 16a2 2 0 1 0 4 0a2 2 0 1 0-4 0"
  :hinge   => "M4 7h10v18H4z M18 7h10v18H18z M14 5h4v22h-4z M14 12h4 M14 20h4 M8 12h2 M8 20h2 M22 12h2 M22 20h2"
  :knob    => "M13 17l-2 10h10l-2-10 M6 11a10 6 0 1 0 20 0a10 6 0 1 0-20 0 M11 10q2-2 5-2"
  :handle  => "M3 22v-7q0-5 5-5h16q5 0 5 5v7h-4v-6q0-2-2-2H9q-2 0-2 2v6z"
  :leg     => "M9 8h14l-4 22h-6z M14.5 8V2h3v6 M14.5 5h3"
  :bracket => "M5 6l10-3v15l13 6-10 4-13-7z M5 21l10-3 M10 9v4 M16 23l3 1"
  :washer  => "M5 16a11 11 0 1 0 22 0a11 11 0 1 0-22 0 M11 16a5 5 0 1 1 10 0a5 5 0 1 1-10 0"
  :other   => "M16 4l11 6v12l-11 6-11-6V10z M5 10l11 6 11-6 M16 16v12"
}

pub table tool_path(tool: Tool) -> Str {
  :cross_driver => "M8 4q4-3 8 0v11H8z M11 15v12l1 3 1-3V15 M12 6v6 M20 24h8 M24 20v8"
  :flat_driver  => "M8 4q4-3 8 0v11H8z M11 15v10l-1 5h4l-1-5V15 M12 6v6 M20 24h8"
  :hex_key      => "M9 29V8q0-5 5-5h10v4h-9q-2 0-2 2v20z"
  :hammer       => "M14 10h4l1 20h-6z M6 3h14q6 1 8 8-4-2-7-1H6z M10 3v7"
  :drill        => "M4 6h17v9h-7l-1 9h3v4H4v-4h2l1-9H4z M21 8h4v5h-4z M25 10.5h6"
  :level        => "M2 11h28v10H2z M11 14h10v4H11z M15 14v4 M17 14v4 M6 14v4 M26 14v4"
  :pencil       => "M4 28l2-8L22 4l6 6-16 16z M6 20l6 6 M19 7l6 6"
  :helper       => "M5 9a4 4 0 1 0 8 0a4 4 0 1 0-8 0 M19 9a4 4 0 1 0 8 0a4 4 0 1 0-8 0 M3 27v-5a6 6 0 0 1 12 0v5z M17 27v-5a6 6 0 0 1 12 0v5z"
}

// A fastener from the side, in millimeters. Its stated length runs along the x axis from 0. That
// includes a head that sinks into the wood, but not one that stands on it.
pub data Profile { outline: Text, marks: Text, left: F64, width: F64, height: F64 }

pub fn profile(fastener: Fastener) -> Profile {
  (radius, length) = (F64(fastener.diameter.units) / 20.0, F64(fastener.length))
  left = -max(4.0, radius * 1.4) - 0.5
  Profile {
    outline: outline(fastener, radius, length),
    marks: marks(fastener, radius, length),
    left,
    width: length + 0.5 - left,
    height: radius * 4.0 + 1.0,
  }
}

fn outline(fastener: Fastener, r: F64, length: F64) -> Text {
  (head, taper) = (r * 1.9, min(r * 2.0, length / 3.0))
  pointed = "H{length - taper}L{length} 0L{length - taper} {r}"
  match fastener.kind {
    :countersunk => "M0 {-head}L{taper / 2.0} {-r}{pointed}H{taper / 2.0}L0 {head}z"
    :pan_head => "M0 {-r}{pointed}H0z M0 {-head}a{r * 1.3} {head} 0 0 0 0 {head * 2.0}z"
    :bolt => "M0 {-r}H{length}V{r}H0z M0 {-head}h{-r * 1.3}V{head}H0z"
    :nail => "M0 {-r}{pointed}H0z M0 {-head}h0.6V{head}H0z"
    :dowel =>
      "M1 {-r}H{length - 1.0}l1 {r / 4.0}v{r * 1.5}l-1 {r / 4.0}H1l-1 {-r / 4.0}v{-r * 1.5}z"
  }
}

// A screw's thread, or a dowel's grooves.
fn marks(fastener: Fastener, r: F64, length: F64) -> Text {
  if fastener.kind == :dowel {
    return [-0.5, 0.0, 0.5].map(share => "M2 {r * share}H{length - 2.0}").join("")
  }

  if not fastener.kind.is_screw { return "" }

  var path = "", x = r * 1.5
  while x < length - r * 2.0 {
    path.add("M{x.to_fixed(2)} {r * 1.2}l{r * 0.5} {-r * 2.4}")
    x += max(1.0, r * 0.8)
  }

  path
}
