// Reads a request for a batch or a row of tiles.
part of orders

// What it takes to decide a batch or a row.
trait GlazeRequest {
  cup_weight(self) -> Weight

  // Each of these fails for an unknown recipe.
  title(self, state: State) -> Text fails error.Error
  method(self, state: State, term: Term) -> Method fails error.Error

  // The same row with no extra, if it could be poured and isn't.
  poured_instead(self, state: State) -> Row? fails error.Error
}

data Batch is Json { recipe: Text, grams: Weight }

Batch is GlazeRequest {
  fn cup_weight(self) -> Weight { @grams }
  fn title(self, state: State) -> Text { state.recipe(@recipe).name }
  fn method(self, state: State, _term: Term) -> Method { :weighed([state.recipe(@recipe).mix]) }
  fn poured_instead(self, _state: State) -> Row? { none }
}

data TileRow {
  from: Text,
  to: Text,
  tiles: TileCount,
  grams: Weight,
  poured: Bool = false,
  extra: WeightOrZero?,
} where poured or extra is none, "only a poured row can have extra"

TileRow is Json { null_is_none = false }

fn TileRow.row(self, state: State, extra: Steps = 0) -> Row {
  Row { from: state.recipe(@from).mix, to: state.recipe(@to).mix, tiles: @tiles, extra }
}

TileRow is GlazeRequest {
  fn cup_weight(self) -> Weight { @grams }

  fn title(self, state: State) -> Text { "{state.recipe(@from).name} to {state.recipe(@to).name}" }

  fn method(self, state: State, term: Term) -> Method {
    row = @row(state, term.steps_in(@extra else 0))
    if @poured { :poured(row) } else { :weighed(mix.line_blend(row.from, row.to, row.tiles)) }
  }

  fn poured_instead(self, state: State) -> Row? {
    if @poured { none } else { @row(state) }
  }
}
