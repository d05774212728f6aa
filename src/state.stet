// The stored data, and the rules that every change to it follows.
import server/saved_state { Tx }
import server/store
import ./loops { has_no_loops }
import ./units { Units, has_sound_definitions }

pub type State { pub units: Units = store.Table() }
pub State is store.Tables

pub proof fn new_state_has_no_loops() { claim has_no_loops(State {}.units) }
pub proof fn new_state_is_sound() { claim has_sound_definitions(State {}.units) }

pub const database = saved_state.Database<State>.new()

pub State is saved_state.Stored {
  keeps_members = true

  fn rules(before: State, after: State, edit tx: Tx) {
    State { units } = after  // A new table won't compile until it's listed here.

    // Every member is an editor, and `user_id` is empty in a change that no member made.
    by_an_editor = units.all_changes(before.units, (_, _, _) => tx.user_id != "")
    tx.guard_rule("only editors change units", by_an_editor)

    // With the next rule, this means that a chain only has stored units.
    none_removed = units.all_changes(before.units, (_, _, unit) => unit is not none)
    kept_none_removed = tx.keeps_rule("no unit is removed", none_removed)
    proved require kept_none_removed

    references_exist = units.all_new_values(
      before.units,
      unit => unit.history,
      history => history.definitions.all(definition => units.has(definition.unit)),
    )
    tx.guard_rule("a definition refers to a stored unit", references_exist)

    // Derived factors are remembered by their units' revisions, so one must never be used again.
    revised = units.all_changes(before.units, (_, was, now) => match (was, now) {
      (some(a), some(b)) => a.history == b.history or a.history.revision < b.history.revision
      else => true
    })

    kept_revised = tx.keeps_rule("a redefined unit gets a higher revision", revised)
    proved require kept_revised

    // `editing` searches for loops and checks each definition. These show that no change gets
    // around it.
    if not tx.skips_proof {
      proved require if has_no_loops(before.units) { has_no_loops(units) }
      proved require if has_sound_definitions(before.units) { has_sound_definitions(units) }
      proved require if has_sound_definitions(before.units) { references_exist }
    }
  }
}
