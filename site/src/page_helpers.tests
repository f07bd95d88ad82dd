import json
import test_tabs { BoundingBox, BrowserTab, css, open_tab }
import ./game { Game }
import ./gift { Gift }
import ./music { Note }
import ./names { Name }
import ./speaker { Speaker }

// The page takes this as another tab's save. A tab that's frozen wouldn't hear of it.
pub fn store_game(tab: BrowserTab, saved: Game, is_heard: Bool = true) {
  tab.store(:unsent, "game", json.encode(saved), is_heard: is_heard)
}

pub fn open_game(saved: Game, browser: Str = "tab") -> BrowserTab {
  tab = open_tab("/", browser: browser)
  store_game(tab, saved)
  tab.reload()
  tab
}

pub fn saved_game(tab: BrowserTab) -> Game {
  json.decode<Game>(tab.stored(:unsent, "game") else panic("Nothing was saved."))
}

pub fn type_letters(tab: BrowserTab, letters: Str) {
  for letter in letters.chars { tab.press("{letter}") }
}

pub fn spell(tab: BrowserTab, word: Str) {
  type_letters(tab, word)
  tab.press("enter")
}

// Returns the three charms that are offered.
pub fn begin_birthday(tab: BrowserTab) -> ignorable Text {
  tab.click(css("footer .primary"))
  shown(tab, ".offer text")
}

pub fn try_charm(tab: BrowserTab, offer: Int, gap: Int) {
  tab.click(css(".offer:nth-child({offer + 1})"))
  tab.click(css("[data-gap='{gap}']"))
}

// Returns the three charms that were offered.
pub fn have_birthday(tab: BrowserTab, offer: Int, gap: Int) -> ignorable Text {
  offered = begin_birthday(tab)
  try_charm(tab, offer, gap)
  tab.click("Add the charm")
  offered
}

// Returns the three charms that the next birthday offers, and puts it off.
pub fn peek_at_offers(tab: BrowserTab) -> Text {
  offered = begin_birthday(tab)
  tab.click("Not yet")
  offered
}

pub const take_back_button = "Take back this birthday"

pub fn take_back_birthday(tab: BrowserTab) { tab.click(take_back_button) }

// Returns the text of everything that matches, with spaces between.
pub fn shown(tab: BrowserTab, selector: Str) -> Text { tab.texts(css(selector)).join(" ") }

// This expects to be asked, so a word must still be hiding.
pub fn close_the_clasp(tab: BrowserTab) {
  tab.click("Close the clasp and listen")
  tab.click("Close it")
}

// Puts a game of eighteen years on the stage with its clasp open, and closes it.
pub fn finish_game(tab: BrowserTab, played: Game) {
  tab.store(
    :unsent,
    "game",
    json.encode(played).replace(`"is_finished":true`, `"is_finished":false`),
  )
  tab.visit("/")
  tab.click("Close the clasp and listen")
  if tab.is_visible(css("dialog")) { tab.click("Close it") }
}

pub fn begin_again(tab: BrowserTab, button: Str = "Start over") {
  tab.click(button)
  tab.click("Begin again")
}

// Opens the box, and returns the names in it.
pub fn boxed(tab: BrowserTab) -> List<Text> {
  tab.click("Open the jewelry box")
  tab.texts(css(".tile h3"))
}

pub fn open_latest(tab: BrowserTab) {
  tab.click("Open the jewelry box")
  tab.click(css("li:first-child > .tile"))
}

pub fn rename_to(tab: BrowserTab, name: Str) {
  tab.click("Rename")
  tab.type("Name", name)
  tab.press("enter")
}

// These two return a link without its site.
pub fn gift_link(given: Game, name: Name = "") -> Text {
  "/#" + gift.wrap(Gift { name, game: given })
}

pub fn give_it(tab: BrowserTab) -> Text {
  tab.click("Give this bracelet")
  link = tab.value("Link")
  expect tab.copied() == link and link.starts_with("http") and link.size < 2000
  expect tab.is_visible("The link is copied. Send it to anyone you like.")
  tab.click("Done")
  link[link.find_last('/') else 0..]
}

pub fn remove_it(tab: BrowserTab) {
  tab.click("Remove")
  tab.click("Remove it")
}

pub fn screen_of(width: F64, height: F64) -> BoundingBox {
  BoundingBox { x: 0.0, y: 0.0, width, height }
}

pub fn are_all_inside(tab: BrowserTab, selector: Str, frame: BoundingBox) -> Bool {
  tab.bounding_boxes(css(selector)).all(part => {
    frame.x <= part.x <= frame.x + frame.width - part.width
      and frame.y <= part.y <= frame.y + frame.height - part.height
  })
}

pub data SilentSpeaker {}

pub SilentSpeaker is Speaker {
  fn play(self, _notes: [Note]) {}
  fn hush(self) {}
  fn silence(self) {}
  fn set_muted(self, _is_muted: Bool) {}
}

pub fn last_notes() -> List<Note> {
  call = Speaker.play.calls.last() else return []
  call.args.notes
}

// Returns the pitches that the page last played, without the accompaniment.
pub fn last_pitches() -> List<Int> {
  last_notes().filter(note => note.chime.voice != :harp).map(note => note.chime.pitch)
}
