// Pictures that are slow to paint, and so are painted only once. A reset of the browser's graphics
// wipes whatever is on the GPU, so each has an original that's kept off it, and a copy that's quick
// to draw from.
import browser
import ./brush { Pen }

pub type Baked { original: HTMLCanvasElement, copier: Pen }

// A pen to paint an original with.
pub fn new_pen(width: Int, height: Int) -> Pen { spare_pen(width, height, is_off_gpu: true) }

pub fn Baked.new(painted: Pen) -> Baked {
  original = painted.canvas
  Baked { original, copier: spare_pen(original.width, original.height, is_off_gpu: false) }
}

// The copy, which is blank until it's refreshed.
pub fn Baked.canvas(self) -> HTMLCanvasElement { @copier.canvas }

pub fn Baked.refresh(self) {
  @copier.clear_rect(0, 0, @original.width, @original.height)
  @copier.draw_image(@original, 0, 0)
}

// A pen for a new canvas that isn't on the page.
fn spare_pen(width: Int, height: Int, is_off_gpu: Bool) -> Pen {
  canvas = document.create_element("canvas")
  canvas.width = width
  canvas.height = height
  canvas.get_context("2d", will_read_frequently: is_off_gpu)
    else panic("a new canvas has a 2D context")
}
