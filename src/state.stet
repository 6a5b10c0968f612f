// The stored data, and the rules that every change to it has to follow.
import error
import server/saved_state { Tx }
import server/store
import ./acceptance { Terms }
import ./access { manager_role }
import ./units { Code, Head }

pub data Line { heads: Head }

pub type State {
  pub products: store.Table<Code, Terms> = store.Table(),
  pub lines: store.Table<Code, Line> = store.Table(),
}

pub State is store.Tables

pub const database = saved_state.Database<State>.new()

pub fn State.product(self, code: Code) -> Terms {
  @products.get(code) else fail error.new(404, "there's no such product", code: "unknown_product")
}

pub State is saved_state.Stored {
  fn rules(before: State, after: State, edit tx: Tx) {
    // A new table won't compile until it's listed here.
    State { products, lines: _ } = after

    by_manager = products.all_changes(before.products, (_, _, _) => tx.role >= manager_role)
    tx.guard_rule("only the manager sets limits", by_manager)
  }
}
