// Every reason for which the library rejects a grower or an event.

pub module

pub table Problem        | message: Str {
  unknown_grower         | "there's no such grower"
  duplicate_grower       | "the grower is listed twice"
  more_bins_than_offered | "more bins were filled and refused than were offered"
  weight_without_bins    | "there's a weight, but no bins were filled"
  bins_without_weight    | "bins were filled, but there's no weight"
  reason_missing         | "refused bins need a reason"
  already_finished       | "the grower has finished, so a new estimate has to come first"
  too_large              | "a total is too large to count"
}
