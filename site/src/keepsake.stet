// Saves the group portrait as a picture.
import browser
import ./draw/frame { draw_portrait }
import ./draw/shapes { fresh_pen, night, view_width }
import ./ride/portrait { Portrait }

// Returns false if the browser couldn't make the picture.
pub fn save_portrait(portrait: Portrait, time: F64) -> Bool {
  claim before Files.download(_) { draw_portrait(portrait: portrait) returned _ }

  canvas = document.create_element("canvas")
  pen = fresh_pen(canvas, view_width, view_width, 2.0) else return false
  pen.fill_style = night
  pen.fill_rect(-view_width / 2.0, -view_width / 2.0, view_width, view_width)
  draw_portrait(pen, portrait, time)
  picture = await canvas.blob("image/png") else return false
  Files.download(File([picture], "children-in-the-foam.png", type: "image/png"))
  true
}
