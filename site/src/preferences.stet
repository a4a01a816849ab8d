// The choices that belong to this device, and outlast a season.
import json { Json }
import storage
import ./lag { Delay, longest_delay, shortest_delay }

data Preferences { is_spoken: Bool = true, delay: Delay = 0 }
Preferences is Json

live saved = storage.slot("preferences", Preferences {}, shows_notice: false)

pub live are_unsaved = @saved.has_failed
pub live is_spoken = @saved.value.is_spoken
pub live delay: Int = @saved.value.delay
pub var are_eyes_shut = false

pub fn toggle_speech() { @saved.change(it => it.is_spoken = not it.is_spoken) }
pub fn toggle_eyes() { @are_eyes_shut = not @are_eyes_shut }

pub fn set_delay(ms: Int) {
  @saved.change(it => it.delay = ms.clamp(shortest_delay, longest_delay))
}
