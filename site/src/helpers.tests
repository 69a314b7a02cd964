import json
import test_tabs { BoundingBox, BrowserTab, TestColor, css, open_blank_tab, open_tab, wait }
import ./rules/camera { Camera }
import ./rules/hills { Hill }
import ./rules/layout { Layout, Piece }
import ./rules/progress { Progress }
import ./rules/samples { the_four }
import ./rules/vector { Area, Vector }

pub fn hillside() -> Text { css("#hillside") }

pub fn open_game() -> BrowserTab {
  tab = open_tab("/")
  tab.set_frame_rate(5)
  settle()
  tab
}

// Waits for the canvas to be painted.
pub fn settle() { wait(450ms) }

// Where a point of the world is on the canvas, until someone pans or zooms.
pub fn pixel(tab: BrowserTab, x: F64, y: F64) -> Vector {
  box = tab.bounding_box(hillside())
  Camera.home(Vector(box.width.round(), box.height.round())).to_pixel(Vector(x, y))
}

pub fn color(tab: BrowserTab, x: F64, y: F64) -> TestColor {
  settle()
  at = pixel(tab, x, y)
  tab.color_at(hillside(), at.x, at.y)
}

// Whether the dark eye in the middle of the stone is drawn here.
pub fn has_stone_at(tab: BrowserTab, x: F64, y: F64) -> Bool {
  color(tab, x, y) == TestColor { r: 0x5d, g: 0x51, b: 0x48, a: 255 }
}

pub fn headline(tab: BrowserTab) -> Text { tab.texts(css(".report h2")).join("") }

pub fn point_at(tab: BrowserTab, x: F64, y: F64) {
  at = pixel(tab, x, y)
  tab.point_at(hillside(), at.x, at.y)
}

pub fn click_at(tab: BrowserTab, x: F64, y: F64) {
  point_at(tab, x, y)
  tab.pointer_down()
  tab.pointer_up()
}

// This looks for the red handle, which is to the right of the tip.
pub fn has_chisel_at(tab: BrowserTab, x: F64, y: F64) -> Bool {
  color(tab, x + 32.0, y) == TestColor { r: 0xa8, g: 0x3f, b: 0x28, a: 255 }
}

pub fn has_plank_at(tab: BrowserTab, x: F64, y: F64) -> Bool {
  color(tab, x, y + 5.0) == TestColor { r: 0xe0, g: 0xb1, b: 0x72, a: 255 }
}

pub fn spares(tab: BrowserTab) -> List<Text> { tab.texts(css(".spare")) }

pub fn choose_hill(tab: BrowserTab, title: Str) {
  tab.click(css("[role=tab]", text: title))
  settle()
}

pub fn set_four_chisels(tab: BrowserTab) {
  for tip in Layout(:bank, the_four()).course().chisels { click_at(tab, tip.x, tip.y) }
}

pub fn roll_to_the_end(tab: BrowserTab) {
  tab.click("Tip the block")
  tab.click("Skip to the end")
}

pub fn stone_card(tab: BrowserTab) -> List<Text> { tab.texts(css(".stone-card p")) }

pub fn open_last_hill(pieces: List<Piece>) -> BrowserTab { open_hill(:rise, pieces) }

pub fn open_hill(hill: Hill, pieces: List<Piece>) -> BrowserTab {
  var kept = Progress { hill: hill.name }
  kept.drafts[hill.name] = pieces
  tab = open_game()
  tab.store(:local, "knocking-off-the-corners", json.encode(kept))
  tab.reload()
  tab
}

// A touch screen has larger buttons and larger text than a window of the same size.
pub fn open_phone(width: Int, height: Int, hill: Hill, pieces: List<Piece> = []) -> BrowserTab {
  var kept = Progress { hill: hill.name }
  kept.drafts[hill.name] = pieces
  tab = open_blank_tab()
  tab.add_touch_screen()
  tab.resize(width, height)
  tab.store(:local, "knocking-off-the-corners", json.encode(kept))
  tab.visit("/")
  tab.set_frame_rate(5)
  settle()
  tab
}

pub fn area_of(box: BoundingBox) -> Area {
  Area.around(Vector(box.x, box.y), Vector(box.x + box.width, box.y + box.height))
}

pub fn saved_progress(tab: BrowserTab) -> Progress {
  json.decode<Progress>(tab.stored(:local, "knocking-off-the-corners") else return Progress {})
}

pub fn saved_pieces(tab: BrowserTab) -> List<Piece> {
  kept = saved_progress(tab)
  kept.draft(kept.last_hill()).pieces
}

// Rolls the stone, and waits for the miller's plan.
pub fn ask_the_miller(tab: BrowserTab) {
  roll_to_the_end(tab)
  tab.click("Ask the miller")
  settle()
}
