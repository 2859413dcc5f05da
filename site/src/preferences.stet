// How the player likes to play, which is kept between visits.
import json { Json }
import storage

data Preferences { uses_pencil: Bool = true, is_hurrying: Bool = false, has_sound: Bool = true }
Preferences is Json

live saved = storage.slot("preferences", Preferences {})

pub live uses_pencil = @saved.value.uses_pencil
pub live is_hurrying = @saved.value.is_hurrying
pub live has_sound = @saved.value.has_sound

pub fn set_pencil(is_on: Bool) { @saved.change(it => it.uses_pencil = is_on) }

// A press asks for the opposite of what this tab shows, even if it has missed another's change.
pub fn toggle_hurry() {
  is_on = not @is_hurrying
  @saved.change(it => it.is_hurrying = is_on)
}

pub fn toggle_sound() {
  is_on = not @has_sound
  @saved.change(it => it.has_sound = is_on)
}
