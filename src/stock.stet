// The library's stock of each variety: how old it is, and how many are renewing it. Everyone's
// commitments and harvests go into this, and it says nothing of whose they are.
import format
import json { Json }
import sql { Row }
import time { Date }
import server/http
import ./access { Variety }

// A variety, as every reply shows it.
pub data Stock is Json, Row {
  variety: format.Flat<Variety>,
  stock_harvested_on: Date,
  renewals: Int,  // how many of its commitments are under way
}

// A commitment with no harvest is under way for this long after its ripe day.
const days_to_report = 60

// The date is worked out on each read, so it falls back as soon as a harvest stops being accepted.
// A harvest that's pending always has its commitment, so it's counted in that one's place.
pub fn as_of(today: Date) -> sql.Rows<Stock> {
  harvests = access.any_harvests()
  commitments = access.any_renewals()
  """
    select id, species_id, name, min_plants, area_per_plant_m2,
      days_to_first_flower, days_to_last_flower, days_to_maturity, isolation_m,
      greatest(
        stock_harvested_on,
        (select max(ripe_on) from {harvests} where variety_id = variety.id and status = 'accepted')
      ) as stock_harvested_on,
      (select count(*) from {harvests} where variety_id = variety.id and status = 'pending') + (
        select count(*) from {commitments}
        where variety_id = variety.id and ripe_on >= {today}::date - {days_to_report}::int
          and not exists (select 1 from {harvests} where commitment_id = commitment.id)
      ) as renewals
    from {access.varieties()}
    """
}

// A Bool would be read from other words too, such as "1".
type TrueOrFalse = Text where it == "true" or it == "false", "has to be true or false"

pub data Filter { taken: TrueOrFalse? = none }
pub Filter is http.Query { null_is_none = false }

pub fn Filter.stocks(self, today: Date) -> sql.Rows<Stock> {
  all = as_of(today)
  taken = @taken else return all
  all.where(if taken == "true" { "renewals > 0" } else { "renewals = 0" })
}
