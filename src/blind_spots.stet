// When a fault could go unseen, so that a line with no alerts can't be called steady. These read
// the line's latest saved bags, since its watch forgets all that came before a product change.
import ./history { is_product_change }
import ./patterns { longest_span }
import ./state { Line, State }
import ./units { Code }

// Each change ends every alert and starts runs afresh. One is an ordinary changeover, but two that
// are this close leave no time for each head to show a run.
pub fn keeps_changing_product(state: State, code: Code, line: Line) -> Bool {
  claim if succeeds {
    result == history.keeps_changing_product(state.bags, code, line)
  }

  // This is the bag before those that are counted, if there is one.
  first = max(line.bags - longest_span * line.heads, 1)
  if line.bags < first { return false }

  var previous = state.bag(code, first).product, has_changed = false
  for number in first + 1..line.bags + 1 {
    invariant state.bags.row((code, number - 1))?.product == some(previous)
    invariant has_changed == any it in first + 1..number { is_product_change(state.bags, code, it) }
    invariant every earlier in first + 1..number {
      every later in earlier + 1..number {
        not (is_product_change(state.bags, code, earlier)
          and is_product_change(state.bags, code, later))
      }
    }

    product = state.bag(code, number).product
    prove is_product_change(state.bags, code, number) == (product != previous)
    if product == previous { continue }
    if has_changed { return true }
    (previous, has_changed) = (product, true)
  }

  false
}
