// The planner's figures, and their forecast once it's been worked out. That can take many seconds,
// and meanwhile there's none, so an earlier one can't be shown or saved with them.
import ./forecast { Forecast }
import ./rules
import ./season { Season }

pub type Work { pub readonly season: Season, pub readonly forecast: Forecast? = none }
  claim rules.has_sound_records(@season)
  claim if @forecast is some(forecast) { forecast.season == @season }

pub fn Work.new(take season: Season) -> Work {
  proved require rules.has_sound_records(season)

  Work { season }
}

pub fn Work.is_planned(self) -> Bool { @forecast is not none }

// This is the slow part.
pub fn Work.planned(self) -> Work {
  claim result.season == @season and result.is_planned()

  Work { season: @season, forecast: Forecast.new(@season) }
}
