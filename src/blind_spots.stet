// When a fault could go unseen, so that a line with no alerts can't be called steady. These read
// the line's latest saved bags, since its watch forgets all that came before a product change.
import ./history { count_filled, is_product_change }
import ./patterns { longest_span }
import ./state { Line, State }
import ./units { Code, Head }

pub fn has_any(state: State, code: Code, line: Line) -> Bool {
  fills_without_limits(state, code, line) or keeps_changing_product(state, code, line)
}

// Each change ends every alert and starts runs afresh. One is an ordinary changeover, but two that
// are this close leave no time for each head to show a run.
fn keeps_changing_product(state: State, code: Code, line: Line) -> Bool {
  claim if succeeds {
    result == history.keeps_changing_product(state.bags, code, line)
  }

  // This is the bag before those that are counted, if there is one.
  first = max(line.bags - longest_span * line.heads, 1)
  if line.bags < first { return false }

  var previous = state.bag(code, first).product, has_changed = false
  for number in first + 1..line.bags + 1 {
    invariant state.bags.row((code, number - 1))?.product == some(previous)
    invariant has_changed == any it in first + 1..number { is_product_change(state.bags, code, it) }

    product = state.bag(code, number).product
    if product == previous { continue }
    if has_changed { return true }
    (previous, has_changed) = (product, true)
  }

  false
}

// A head without limits raises no alert, whatever it fills.
fn fills_without_limits(state: State, code: Code, line: Line) -> Bool {
  claim if succeeds { result == history.fills_without_limits(state, code, line) }

  if line.bags == 0 { return false }
  setup = state.current_setup(code, state.bag(code, line.bags).product)
  limits = state.control_limits(code, line.heads, setup)
  if every i in 0..line.heads { limits[i] is not none } { return false }

  // Once a head has filled nine, those that haven't been seen have stopped.
  var filled = List.filled(line.heads, 0)
  for number in reverse 1..line.bags + 1 {
    invariant every head: Head {
      count = count_filled(state.bags, code, number - 1, line.bags, head)
      count == (filled.get(head - 1) else 0) and count < 9
    }

    invariant every it in number..=line.bags {
      state.bags.row((code, it)) is some(later)
        and (later.product == setup.product and later.baseline == setup.baseline)
        and history.saved_limits(state, code, setup, later.head) is not none
    }

    bag = state.bag(code, number)
    if bag.product != setup.product or bag.baseline != setup.baseline { return false }
    prove history.is_recent(state.bags, code, line, setup, number)
    filled[bag.head - 1] += 1
    if limits[bag.head - 1] is none { return true }
    if filled[bag.head - 1] == longest_span {
      proof history.earlier_bags_count_too(state.bags, code, number - 1, line.bags, bag.head)
      return false
    }
  }

  false
}
