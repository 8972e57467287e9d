// Saves the replay as a picture.
import browser
import codec
import widgets/toasts
import ../rules/lick { Lick }
import ../scene/brush
import ./exposures { Exposure }
import ./plate { Plate }

// Nothing here waits, so the picture is saved before the player can change or leave the replay.
pub fn save(shown: HTMLCanvasElement, turn: F64, exposures: [Exposure], lick: Lick, caption: Str) {
  if png_of(shown, turn, exposures, lick, caption) is some(png) {
    Files.download(Files.from_bytes("clay-lick.png", "image/png", png))
  } else {
    toasts.show("The picture couldn’t be saved.", kind: :error, duration: 10s)
  }
}

fn png_of(
  shown: HTMLCanvasElement,
  turn: F64,
  exposures: [Exposure],
  lick: Lick,
  caption: Str,
) -> List<u8>? {
  pen = try brush.new_pen(1, 1, is_in_memory: true)
  (width, height) = brush.fit(pen, shown)
  plate = Plate { width, height, turn }
  plate.clear(pen, lick, caption)
  for exposure in exposures { plate.expose(pen, exposure) }

  address = try pen.canvas.to_data_url("image/png").as_text()

  // A canvas that the browser has lost takes no paint, so its corner is still clear.
  if pen.get_image_data(0, 0, 1, 1).data.list()[3] == 0 { return none }
  codec.from_base64(try address.strip_prefix("data:image/png;base64,"))
}
