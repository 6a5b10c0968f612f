// The stored data, and the rules that every change to it has to follow.
import server/saved_state { Tx }
import server/store
import ./acceptance
import ./access { manager_role }
import ./units { Weight }

pub data Product { label_grams: Weight, limits: acceptance.Limits }

pub type State {
  pub products: store.Table<Text, Product> = store.Table(),  // by code
}

pub State is store.Tables

pub const database = saved_state.Database<State>.new()

pub State is saved_state.Stored {
  fn rules(before: State, after: State, edit tx: Tx) {
    // A new table won't compile until it's listed here.
    State { products } = after

    by_manager = products.all_changes(before.products, (_, _, _) => tx.role >= manager_role)
    tx.guard_rule("only the manager sets limits", by_manager)
  }
}
