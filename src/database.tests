import keys
import sql
import server/scenarios
import server/test_db
import ./scenes { add_gardener, add_plot, add_species, add_variety, added, commit, with_server }

with scenarios, Keys, keys.KeyChecks = scenes.server_keys()

// Sends a statement straight to the database, as a route with a bug might.
fn is_saved(statement: sql.Statement) -> Bool {
  with db.Pool = db.new_pool(), db.Db = test_db.of_scene() {
    db.transaction(tx => tx.execute(statement)) catch _ { return false }
  }

  true
}

fn copy_of_first(plot_id: Int, variety_id: Int, plants: Int) -> sql.Statement {
  """
    insert into commitment (
      gardener_id, plot_id, species_id, variety_id, plants, area_m2, isolation_m,
      sow_on, flowers_from, flowers_until, ripe_on)
    select gardener_id, {plot_id}, species_id, {variety_id}, {plants}::int, {plants}::int * 0.5,
      isolation_m, sow_on, flowers_from, flowers_until, ripe_on
    from commitment where id = 1
    """
}

test "the database itself refuses an unsafe commitment" {
  with_server(() => {
    (ann, squash) = (add_gardener("ann"), add_species())
    (delicata, acorn) = (add_variety(squash, "Delicata"), add_variety(squash, "Acorn"))
    _ = added(commit(ann, add_plot(ann), delicata))
    (near, far) = (add_plot(ann, north_m: 800), add_plot(ann, north_m: -1_150))

    expect not is_saved(copy_of_first(near, acorn, plants: 20))
    expect not is_saved(copy_of_first(far, acorn, plants: 19))
    expect not is_saved(copy_of_first(far, acorn, plants: 201))
    expect not is_saved("update commitment set isolation_m = 1")
    expect is_saved(copy_of_first(far, acorn, plants: 20))
    expect is_saved(copy_of_first(near, delicata, plants: 20))
  })
}
