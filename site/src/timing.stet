// The offer to match the headphone delay to your stamps. lag.stet has the rule.
import ./lag { offer_for }
import ./preferences
import ./session
import ./speaker { Speaker }

live stamps = session.game.dance.water.stamps

// How many stamps had landed when the delay last changed. Those say nothing about the new one.
var stale_stamps = 0

task skip_stale_stamps {
  restart on preferences.delay

  @stale_stamps = @stamps.size
}

pub fn begin_dance() { @stale_stamps = 0 }

// The lag that the browser reported as the latest beat was sent.
var latency = 0

pub fn note_latency() { @latency = Speaker.latency() }

live offer = offer_for(@stamps[@stale_stamps..], preferences.delay, @latency)

// It's none while there's no offer.
pub live lateness = @offer?.lateness

// Whether you've taken the offer since you last danced or were in Settings.
pub var is_matched = false

pub fn take_offer() {
  if session.screen == :playing { return }
  taken = @offer else return
  preferences.set_delay(taken.delay)
  @is_matched = true
}

pub fn forget_match() { @is_matched = false }
