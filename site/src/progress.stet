// How far the season has come, and whether the dance on the screen still belongs to it.
import page
import ./place { Place }
import ./saves
import ./season { Season }
import ./water { Water }

pub live furthest = Place.lagoon(saves.season.furthest())

pub fn is_open(place: Place) -> Bool {
  if place is :lagoon(lagoon) { saves.season.is_open(lagoon) } else { true }
}

// The season that the dance was set up in. A try in the pool belongs to none.
var began_in: Season? = Season()

pub fn begin_dance(place: Place) {
  @began_in = if place is :lagoon(_) { saves.season } else { none }
}

task follow_season {
  restart on saves.season

  if edit @began_in is some(season) { season.keep_up_with(saves.season) }
}

// Whether a new season has begun since the dance did.
pub live is_out_of_season = @began_in is some(season) and not saves.season.continues(season)

pub fn save_dance(water: Water) {
  its_season = @began_in else return
  new_id = page.uuid()
  saves.change(season => season.finish(water, its_season, new_id))
}
