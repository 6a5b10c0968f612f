import ./state { Bag, Line }
import ./watch { Watch }
import ./acceptance

test "a period with more bags than the limit is refused, and isn't cut short" {
  var plant = State {}
  limits = acceptance.Limits { min_average_grams: 500, light_below_grams: 485, max_light_bags: 1 }
  plant.products.put("whole", acceptance.Terms { label_grams: 500, limits })
  plant.lines.put("north", Line { heads: 1, watch: Watch(1) })
  at = Moment.epoch()
  for number in 1..=3 {
    plant.bags.put(("north", number), Bag { lot: "L1", product: "whole", head: 1, grams: 500, at })
  }

  expect weights_by_head(plant, "north", "whole", at, at, 3)[0].size == 3
  expect weights_by_head(plant, "north", "whole", at, at, 2) fails error.Error { status: 422, .. }
}
