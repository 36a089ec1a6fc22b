// The printing press. Every picture is made of the same few inks, and is printed twice: in red and
// gold above the waterline, and in drowned greens below it.
import browser
import math { tau }

pub const poster_width = 1200.0
pub const poster_height = 850.0

// The picture sits inside the paper's margin, with the title above it and the tallies below.
pub const margin = 30.0
pub const picture_top = 112.0
pub const picture_bottom = 742.0
pub const ground_y = 700.0

const wood_type = `Rockwell, Clarendon, "DejaVu Serif", Georgia, serif`

pub table Ink | dry: Str  | drowned: Str {
  paper       | "#f3e2b8" | "#bfe6c4"
  gold        | "#eeb335" | "#7ccb98"
  ochre       | "#c47f27" | "#48a17c"
  red         | "#cd3421" | "#1d806b"
  crimson     | "#a11e1c" | "#126157"
  wine        | "#84181b" | "#0e514b"
  maroon      | "#561119" | "#093a3b"
  black       | "#24101a" | "#042024"
  slate       | "#76838a" | "#5f9c9a"
  silver      | "#c2c8c2" | "#c4f0e4"
  foam        | "#e9fff0" | "#e9fff0"
  alarm       | "#ff3b24" | "#ff3b24"
}

pub type Inking = dry | drowned

pub data Point { x: F64, y: F64 }
pub data Press { pen: CanvasRenderingContext2D, inking: Inking = :dry }

// The rules measure up from the ground, and the canvas measures down from its top.
pub fn y_of(height: Int) -> F64 { ground_y - F64(height) }

// Goes gently from 0 to 1 as `value` goes from `from` to `to`.
pub fn ease(value: F64, from: F64, to: F64) -> F64 {
  part = ((value - from) / (to - from)).clamp(0.0, 1.0)
  part * part * (3.0 - 2.0 * part)
}

pub fn mix(from: F64, to: F64, part: F64) -> F64 { from + (to - from) * part }

// A number from 0 to 1 that looks random, but is the same in every frame.
pub fn scatter(index: Int, salt: Int) -> F64 {
  ((F64(index) * 12.9898 + F64(salt) * 78.233).sin() * 43758.5453).floor_mod(1.0)
}

// Paths are written as they are in SVG.
pub fn path_through(points: [Point]) -> Text {
  "M" + points.map(point => "{point.x} {point.y}").join(" ")
}

pub fn star_path(points: Int, outer: F64, inner: F64) -> Text {
  corners = List.filled_by(2 * points, i => {
    radius = if i % 2 == 0 { outer } else { inner }
    angle = tau * F64(i) / F64(2 * points)
    Point { x: radius * angle.sin(), y: -radius * angle.cos() }
  })

  path_through(corners) + "Z"
}

pub fn Press.inked(self, inking: Inking) -> Press { Press { pen: @pen, inking } }

fn Press.color(self, ink: Ink) -> Str {
  match @inking {
    :dry => ink.dry
    :drowned => ink.drowned
  }
}

pub fn Press.fill(self, ink: Ink, path: Str) {
  @pen.fill_style = @color(ink)
  @pen.fill(Path2D(path))
}

pub fn Press.line(self, ink: Ink, width: F64, path: Str) {
  @pen.stroke_style = @color(ink)
  @pen.line_width = width
  @pen.stroke(Path2D(path))
}

pub fn Press.dots(self, ink: Ink, width: F64, gap: F64, path: Str) {
  @pen.save()
  @pen.set_line_dash([0.01, gap])
  @line(ink, width, path)
  @pen.restore()
}

// A filled shape with a black outline.
pub fn Press.shape(self, ink: Ink, path: Str) {
  @fill(ink, path)
  @line(:black, 2.2, path)
}

// A thick line with a black outline.
pub fn Press.limb(self, ink: Ink, width: F64, path: Str) {
  @line(:black, width + 4.0, path)
  @line(ink, width, path)
}

pub fn oval(x: F64, y: F64, across: F64, up: F64) -> Text {
  "M{x - across} {y}a{across} {up} 0 1 0 {2.0 * across} 0a{across} {up} 0 1 0 {-2.0 * across} 0"
}

pub fn circle(x: F64, y: F64, radius: F64) -> Text { oval(x, y, radius, radius) }

pub fn box(x: F64, y: F64, width: F64, height: F64) -> Text {
  "M{x} {y}h{width}v{height}h{-width}Z"
}

pub fn picture_box() -> Text {
  box(margin, picture_top, poster_width - 2.0 * margin, picture_bottom - picture_top)
}

// Wood type with a black edge, centered on the origin.
pub fn Press.letter(self, ink: Ink, size: F64, text: Str, widest: F64 = poster_width) {
  @pen.font = "900 {size}px {wood_type}"
  @pen.text_align = :center
  @pen.stroke_style = @color(:black)
  @pen.line_width = 2.0 + size / 20.0
  @pen.stroke_text(text, 0, size * 0.36, widest)
  @pen.fill_style = @color(ink)
  @pen.fill_text(text, 0, size * 0.36, widest)
}

// Prints with the origin at (x, y). `across` and `up` stretch what's printed, or mirror it.
pub fn Press.at(
  self,
  x: F64,
  y: F64,
  turn: F64 = 0.0,
  size: F64 = 1.0,
  across: F64 = 1.0,
  up: F64 = 1.0,
  print: fn(),
) {
  @pen.save()
  @pen.translate(x, y)
  @pen.rotate(turn)
  @pen.scale(size * across, size * up)
  print()
  @pen.restore()
}

// Whether the origin has been put at a place that's given in the rules' units.
pub spec fn has_moved_to(x: Int, height: Int) -> Bool {
  Press.at(x: F64(x), y: y_of(height)) called
}

// Prints with level lines tilted by `slope`, and upright ones by `lean`.
pub fn Press.sheared(self, slope: F64, lean: F64, print: fn()) {
  @pen.save()
  @pen.transform(1, slope, lean, 1, 0, 0)
  print()
  @pen.restore()
}

pub fn Press.faded(self, strength: F64, print: fn()) {
  if strength <= 0.0 { return }
  @pen.save()
  @pen.global_alpha = min(strength, 1.0)
  print()
  @pen.restore()
}

pub fn Press.inside(self, path: Str, print: fn()) {
  @pen.save()
  @pen.clip(Path2D(path))
  print()
  @pen.restore()
}

// Sizes and wipes a canvas, and returns a press that prints on it in the poster's units.
pub fn press_for(canvas: HTMLCanvasElement, pixels_across: Int) -> Press {
  scale = F64(pixels_across) / poster_width
  canvas.width = pixels_across
  canvas.height = (poster_height * scale).round()
  pen = canvas.get_context("2d") else panic("this browser has no 2D canvas")
  pen.scale(scale, scale)
  pen.line_cap = :round
  pen.line_join = :round
  Press { pen }
}

// A browser may wipe any canvas, as when its GPU restarts. That also undoes what `press_for` set.
pub fn Press.is_wiped(self) -> Bool { @pen.line_cap != :round }
