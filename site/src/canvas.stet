// Shows a grid of colors, one to a canvas pixel. The style sheet scales it up without smoothing.
import browser
import ./color { Color }
import ./raster { Raster, height, width }

pub view Canvas(colors: Frozen<Raster>, ...canvas) {
  var pen: CanvasRenderingContext2D? = none

  task repaint {
    restart on colors, @pen

    if @pen is some(pen) {
      pen.put_image_data(ImageData(Uint8ClampedArray(bytes_of(colors.value)), width, height), 0, 0)
    }
  }

  <canvas
    class="pixels"
    width={width}
    height={height}
    on.mount={@pen = element.get_context("2d")}
    ...
  ></canvas>
}

fn bytes_of(colors: [Color]) -> List<u8> {
  var bytes = List<u8>()
  for color in colors {
    bytes.extend([color.red, color.green, color.blue, color.alpha])
  }

  bytes
}
