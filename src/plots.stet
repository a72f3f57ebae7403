// Gardeners register their plots. A plot is shown to nobody but its gardener.
import error
import json { Json }
import sql { Row }
import server/db { Page, Tx }
import server/http { Created, SignedIn }
import server/row
import server/row_ids { Id }
import server/verbs { Verbs }
import ./access { Plots }
import ./api { NewName, Paging }
import ./growing { Area }
import ./place { Latitude, Longitude }
import ./season { Season }

pub fn add_routes(edit router: http.Router<Text>) {
  router.read("GET /plots", list_plots)
  router.change("POST /plots", create_plot)
}

const max_plots = 20  // for each gardener

type Address = Text where it.char_count() <= 300

data Plot is Json, Row {
  id: Id<Plots>,
  name: Text,
  address: Text?,
  latitude: F64,
  longitude: F64,
  area_m2: Area,
  season: Season,
}

Plot is row_ids.Searchable { skip season }  // It's part of the plot's own row.

fn list_plots(gardener: SignedIn<Text>, paging: Paging) -> Page<Plot> {
  db.page<Plot>(access.own_plots(gardener), "id", paging.page())
}

// Distance is measured from a plot's one point, which says too little of where a field's plants
// are. Plots that were registered before this limit may be larger.
type NewArea = growing.SquareMeters
  where 0 < it, it <= 2_500, "is over 2,500 square meters, so register it as several plots"

data NewPlot is Json {
  name: NewName,
  address: Address? = none,
  latitude: Latitude,
  longitude: Longitude,
  area_m2: NewArea,
  season: Season,
}

fn create_plot(gardener: SignedIn<Text>, edit tx: Tx, new: NewPlot) -> Created<Plot> {
  plots = access.own_plots(gardener)
  if row.required(tx.one<Int>("select count(*) from {plots}")) >= max_plots {
    fail error.conflict("You have as many plots as are allowed.", code: "too_many_plots")
  }

  square = place.square_of(new.latitude, new.longitude)
  Created(row.required(tx.execute_one<Plot>("""
    insert into {plots} (name, address, latitude, longitude, x, y, z, area_m2, opens_on, closes_on)
    values (
      {new.name}, {new.address}, {new.latitude}, {new.longitude}, {square.x}, {square.y},
      {square.z}, {new.area_m2}, {new.season.opens_on}, {new.season.closes_on})
    returning *
    """)))
}

// The reply to a planting or a commitment in a plot that's at its quota.
pub fn too_many_crops(advice: Literal = "") -> error.Error {
  error.conflict("That plot has as many crops as are allowed.{advice}", code: "too_many_crops")
}
