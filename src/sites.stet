// Loads what the rules need to know about a plot.
import error
import sql { Row }
import time { Date }
import server/db { Tx }
import server/http { SignedIn }
import ./access
import ./calendar { Calendar, Crop, Span }
import ./growing { Area }
import ./place { Point }
import ./season { Season }

pub data Ground is Row { id: Int, square: Point, area_m2: Area, season: Season }

// Someone else's plot gets 404, as if it didn't exist.
pub fn own_ground(edit tx: Tx, gardener: SignedIn<Text>, plot_id: Int) -> Ground {
  error.found(tx.find<Ground>(access.own_plots(gardener), plot_id))
}

data CropRow is Row { sow_on: Date, clear_on: Date, area_m2: Area }

// The calendar has the crops that are in the ground today, or will be.
pub fn calendar_of(edit tx: Tx, gardener: SignedIn<Text>, ground: Ground, today: Date) -> Calendar {
  rows = tx.all<CropRow>("""
    select sow_on, clear_on, area_m2 from {access.own_plantings(gardener)}
    where plot_id = {ground.id} and clear_on >= {today}
    """)
  crops = rows.map(row => {
    Crop { in_ground: Span.of_dates(row.sow_on, row.clear_on), area: row.area_m2 }
  })

  Calendar(today.day_number(), ground.season, ground.area_m2, crops)
}

const max_crops = 500  // for each plot, not counting those that have been cleared

pub fn check_crop_quota(plot: Calendar) {
  if plot.crops.size >= max_crops {
    fail error.conflict("That plot has as many crops as are allowed.", code: "too_many_crops")
  }
}
