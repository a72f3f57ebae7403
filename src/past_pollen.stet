// Removing a crop can't call back its pollen, and seed may be committed to after it has flowered.
// So the days up to a removal are kept, in two records:
//
// - `removed_crop` has the pollen that a crop shed. It counts against anyone's relatives nearby,
//   and `sites.neighbors_of` loads it with the crops that are still there. It doesn't say whose it
//   was.
// - `past_risk` has the days on which a commitment was warned, since its warnings go with it. It
//   only counts against that gardener's sown seed of that variety, and `warned_of` loads it.
//
// Neither can stand in for the other. A crop that warned nobody leaves no days at risk, but may
// have flowered beside seed that's committed to later. A planting that a librarian clears as a
// mistake leaves no removed crop, but the warning that it raised mustn't be shed by committing
// again (rule 7).
import sql { Row }
import time { Date }
import server/db { Tx }
import server/http { MaybeStaff, SignedIn }
import ./access { Commitments, LeavingCrop, PastRisk, Plantings, Variety }
import ./calendar { Span }
import ./crossing { Bloom }
import ./sites { Ground }

// ## Removed crops

pub fn keep_plantings(edit tx: Tx, leaving: sql.Rows<Plantings>, today: Date) {
  crops: sql.Rows<LeavingCrop> = """
    select plot_id, species_id, variety_id, flowers_from, flowers_until, null::int as isolation_m
    from {leaving}
    """
  keep_days_in_flower(edit tx, crops, today)
}

pub fn keep_commitments(edit tx: Tx, leaving: sql.Rows<Commitments>, today: Date) {
  crops: sql.Rows<LeavingCrop> = """
    select plot_id, species_id, variety_id, flowers_from, flowers_until, isolation_m from {leaving}
    """
  keep_days_in_flower(edit tx, crops, today)
}

fn keep_days_in_flower(edit tx: Tx, crops: sql.Rows<LeavingCrop>, today: Date) {
  so_far: sql.Rows<LeavingCrop> = """
    select plot_id, species_id, variety_id, isolation_m,
      flowers_from, least(flowers_until, {today}) as flowers_until
    from {crops} where flowers_from <= {today}
    """
  tx.execute(access.add_removed_crops(so_far))
}

// ## Days at risk

pub fn keep_days_at_risk(
  edit tx: Tx,
  user: MaybeStaff<Text>,
  leaving: sql.Rows<Commitments>,
  today: Date,
) {
  so_far: sql.Rows<PastRisk> = """
    select distinct gardener_id, plot_id, commitment.variety_id,
      at_risk_from, least(at_risk_until, {today}) as at_risk_until
    from {access.visible_warnings(user)} join {leaving} on commitment.id = commitment_id
    where at_risk_from <= {today}
    """
  tx.execute(access.add_past_risks(user, so_far))
}

data DaysAtRisk is Row { at_risk_from: Date, at_risk_until: Date }

// Returns the days since a sowing on which the gardener's seed of this variety was at risk in this
// square, each as a relative that flowered there. They come from `past_risk` and from warnings that
// are still there. They don't say where a removed plot was, so its days count everywhere.
pub fn warned_of(
  edit tx: Tx,
  gardener: SignedIn<Text>,
  ground: Ground,
  variety: Variety,
  since: Date,
) -> List<Bloom> {
  square = ground.square
  rows = tx.all<DaysAtRisk>("""
    select distinct at_risk_from, at_risk_until
    from (
      select plot_id, commitment.variety_id, at_risk_from, at_risk_until
      from {access.own_warnings(gardener)}
      join {access.own_commitments(gardener)} on commitment.id = commitment_id
      union all
      select plot_id, variety_id, at_risk_from, at_risk_until from {access.own_past_risks(gardener)}
    ) risk
    left join {access.own_plots(gardener)} on plot.id = risk.plot_id
    where variety_id = {variety.id} and at_risk_until >= {since}
      and (plot_id is null or (x = {square.x} and y = {square.y} and z = {square.z}))
    """)
  rows.map(row => Bloom {
    species_id: variety.species_id,
    variety_id: none,
    flowering: Span.of_dates(row.at_risk_from, row.at_risk_until),
    square,
    isolation_m: none,
  })
}
