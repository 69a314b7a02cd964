// How tests open the page, work its controls, and read its cards and its storage.
import json
import test_tabs { BrowserTab, css, open_blank_tab, wait }
import ./picture { click_at }
import ./rules/hills { Hill }
import ./rules/layout { Layout }
import ./rules/piece { Piece }
import ./rules/progress { Progress }
import ./rules/samples { the_four }

// Only a phone has a touch screen, which gets larger buttons and text than a window of its size.
pub type Screen = desktop | window(width: Int, height: Int) | phone(width: Int, height: Int)

// Opens the game as it was last saved.
pub fn open_game() -> BrowserTab { start(open_blank_tab()) }

// Opens a saved game that has nothing in it but these pieces.
pub fn open_hill(hill: Hill, pieces: List<Piece> = [], screen: Screen = :desktop) -> BrowserTab {
  tab = open_blank_tab()
  if screen is :phone(_, _) { tab.add_touch_screen() }
  if screen is :window(width, height) | :phone(width, height) { tab.resize(width, height) }
  var kept = Progress { hill: hill.name }
  kept.drafts[hill.name] = pieces
  store_progress(tab, kept)
  start(tab)
}

fn start(tab: BrowserTab) -> BrowserTab {
  tab.visit("/")
  tab.set_frame_rate(5)
  settle()
  tab
}

// Waits for the canvas to be painted.
pub fn settle() { wait(450ms) }

pub fn headline(tab: BrowserTab) -> Text { tab.texts(css(".report h2")).join("") }

pub fn spares(tab: BrowserTab) -> List<Text> { tab.texts(css(".spare")) }

pub fn choose_hill(tab: BrowserTab, title: Str) {
  tab.click(css("[role=tab]", text: title))
  settle()
}

pub fn set_four_chisels(tab: BrowserTab) {
  for tip in Layout(:bank, the_four()).course().chisels { click_at(tab, tip.x, tip.y) }
}

pub fn roll_to_the_end(tab: BrowserTab) {
  tab.click("Tip the block")
  tab.click("Skip to the end")
}

pub fn stone_card(tab: BrowserTab) -> List<Text> { tab.texts(css(".stone-card p")) }

// Rolls the stone, and waits for the miller's plan.
pub fn ask_the_miller(tab: BrowserTab) {
  roll_to_the_end(tab)
  tab.click("Ask the miller")
  settle()
}

// This isn't taken from saved.stet, so that a change there, which would lose games, fails a test.
pub const storage_key = "knocking-off-the-corners"

// An open page hears this as it would another tab's save.
pub fn store_progress(tab: BrowserTab, kept: Progress, is_heard: Bool = true) {
  tab.store(:local, storage_key, json.encode(kept), is_heard: is_heard)
}

pub fn saved_text(tab: BrowserTab) -> Text? { tab.stored(:local, storage_key) }

pub fn saved_progress(tab: BrowserTab) -> Progress {
  json.decode<Progress>(saved_text(tab) else return Progress {})
}

// The pieces that are saved for the hill that's open.
pub fn saved_pieces(tab: BrowserTab) -> List<Piece> {
  kept = saved_progress(tab)
  kept.draft(kept.last_hill()).pieces
}
