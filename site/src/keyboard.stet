// What the keys do. The page's outermost element passes on its keys and clicks from every screen,
// since a click or a Tab on one screen can decide what Enter does on the next.
import ./letters
import ./party
import ./play
import ./screen

// A click leaves the focus on its button just as Tab does, and Enter has to tell them apart.
var is_focus_from_click = false

pub fn pointer_down() { @is_focus_from_click = true }

pub fn key_down(event: KeyEvent) {
  note_tab(event)
  if screen.current != :game or play.current.is_finished { return }

  if party.is_on {
    if event.key == "Escape" { party.leave() }
  } else if event.key == "Enter" {
    press_enter(event)
  } else if not has_command_key(event) {
    edit_letters(event)
  }
}

// If Tab comes from the browser's own bar, the page only hears it let go.
pub fn key_up(event: KeyEvent) { note_tab(event) }

// Enter rings the waiting letters, whatever was clicked last. It's left to press the button that
// has the focus if Tab moved to that button, or if no letters are waiting.
fn press_enter(event: KeyEvent) {
  is_on_stage = Window.find("#stage", "id").any(((_, has_focus)) => has_focus)
  if is_shortcut(event, is_on_stage) { return }

  is_on_button = not is_on_stage and not event.target_is_self
  if is_on_button and (not @is_focus_from_click or letters.taps.places.is_empty()) { return }

  letters.ring()
  event.prevent_default()

  // If Enter is held down, it would go on to press the button.
  if is_on_button { Window.focus("stage") }
}

// Ctrl, Alt or Meta makes Enter a shortcut, which is left to the browser. On the stage itself it
// takes Shift instead, and Shift alone doesn't count if there's been a click since the last Tab.
fn is_shortcut(event: KeyEvent, is_on_stage: Bool) -> Bool {
  if not is_on_stage { return has_command_key(event) }
  event.shift and (has_command_key(event) or not @is_focus_from_click)
}

fn edit_letters(event: KeyEvent) {
  key = event.key.lower_ascii()
  if key.size == 1 and key[0] is 'a'..='z' {
    letters.type_letter(key[0])

    // Enter should ring this word, and not press whichever button was used last.
    Window.focus("stage")
  } else if key == "backspace" {
    letters.step_back()
  } else if key == "escape" {
    letters.clear()
  } else {
    return
  }

  event.prevent_default()
}

// A dialog gives the focus back when it closes, so a Tab in there doesn't count.
fn note_tab(event: KeyEvent) {
  if event.key != "Tab" or has_command_key(event) { return }
  if Window.find("dialog", "id").is_empty() { @is_focus_from_click = false }
}

fn has_command_key(event: KeyEvent) -> Bool { event.ctrl or event.meta or event.alt }
