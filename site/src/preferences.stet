// How the player likes to play, which is kept between visits.
import json { Json }
import storage

data Preferences { uses_pencil: Bool = true, is_hurrying: Bool = false, has_sound: Bool = true }
Preferences is Json

live saved = storage.slot("preferences", Preferences {})

pub live uses_pencil = @saved.value.uses_pencil
pub live is_hurrying = @saved.value.is_hurrying
pub live has_sound = @saved.value.has_sound

pub fn set_pencil(is_on: Bool) {
  @saved.set(Preferences { ..@saved.value, uses_pencil: is_on })
}

pub fn toggle_hurry() {
  @saved.set(Preferences { ..@saved.value, is_hurrying: not @is_hurrying })
}

pub fn toggle_sound() {
  @saved.set(Preferences { ..@saved.value, has_sound: not @has_sound })
}
