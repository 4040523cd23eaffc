part of merge_all

proof fn merge_spares_lower(made: Suggestion) {
  claim every lower: Run {
    if is_beneath(lower, made.run) {
      layers_in(made.after.layers, lower) == layers_in(made.before.layers, lower)
    }
  } by {
    merged = level(made.after.layers, made.run.path)[made.run.from]
    swap_spares_lower(made.before.layers, made.after.layers, made.run, [merged], lower)
  }
}
