// What a lot has to meet.
import json { Json }
import ./units { Weight }

// A bag is light if it weighs less than `light_below_grams`.
pub data Limits is Json {
  min_average_grams: Weight,
  light_below_grams: Weight,
  max_light_bags: Size,
}
