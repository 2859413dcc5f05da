// What has to fit, and stay clear of what, on a phone.
import test_tabs { BoundingBox, BrowserTab, css, wait }
import ./looking { Reader, Words, read_picture }
import ./picture/lettering { Lettering }
import ./playing { open_game }
import ./rules/villages { Village }

with test_tabs, Lettering = Reader {}

const phones = [(390, 800), (320, 568), (844, 390)]

fn box_round(words: Words, canvas: BoundingBox, width: F64, height: F64) -> BoundingBox {
  BoundingBox {
    x: canvas.x + words.x - width / 2.0,
    y: canvas.y + words.y - height / 2.0,
    width,
    height,
  }
}

// Every height has two zeros at its end, and no pin's number does.
fn heights() -> List<Words> { read_picture().filter(it => it.text.ends_with("00")) }

fn heights_under_buttons(tab: BrowserTab) -> List<Text> {
  (canvas, buttons) = (tab.bounding_box(css("canvas")), tab.bounding_boxes(css(".stage button")))
  heights()
    .filter(it => buttons.any(button => button.overlaps(box_round(it, canvas, 38.0, 14.0))))
    .map(it => it.text)
}

// No board is smaller than this, in any common font.
fn board(sign: Words, canvas: BoundingBox) -> BoundingBox {
  box_round(sign, canvas, 4.5 * F64(sign.text.char_count()) + 12.0, 17.0)
}

fn overlapping_signs(tab: BrowserTab) -> List<Text> {
  canvas = tab.bounding_box(css("canvas"))
  signs = read_picture().filter(it => Village.all.any(village => it.text.ends_with(village.title)))
  expect signs.size == 8
  signs
    .filter(sign => signs.count(it => board(it, canvas).overlaps(board(sign, canvas))) > 1)
    .map(it => it.text)
}

fn controls_out_of_sight(tab: BrowserTab, window_height: F64) -> List<Text> {
  controls: List<Text> = ["Let go at", "Lift", "Parachute", css(".release")]
  controls.filter(control => {
    box = tab.bounding_box(control)
    box.y < 0.0 or box.y + box.height > window_height
  })
}

// The first ring has melted by the time that this returns.
fn open_phone(width: Int, height: Int) -> BrowserTab {
  tab = open_game()
  tab.resize(width, height)
  wait(8s)
  tab
}

test "on a phone, Day 1's top height is written, and isn't under a button" {
  (width, height) = each(phones)
  tab = open_phone(width, height)
  expect heights().any(it => it.text == "2,700")
  expect heights_under_buttons(tab) == []
}

test "on a phone, the Kettles' signs stand apart on Day 1" {
  (width, height) = each(phones)
  expect overlapping_signs(open_phone(width, height)) == []
}

test "on a phone that's held sideways, the sliders and Release need no scrolling" {
  expect controls_out_of_sight(open_phone(844, 390), 390.0) == []
}
