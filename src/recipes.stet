// The routes for recipes, which the whole class shares.
import error
import json { Json }
import server/http { Created, Reply, Request, Response, SignedIn }
import server/verbs { Verbs }
import ./access
import ./inputs { NoBody, NoQuery }
import ./mix { Material, Mix, Portion }
import ./pages { Page, Wanted }
import ./state { database, Recipe, RecipeLine, Source, State }
import ./supply { Name }

// These bound the work that one order can take. The bits allow some 30 different recipes inside one
// at the very worst, and hundreds with ordinary numbers.
const max_materials = 50
const max_proportion_bits = 1_024

pub fn add_routes(edit router: http.Router<Text>) {
  router.write("POST /recipes", create)
  router.read("GET /recipes", list)
  router.read("GET /recipes/:id", show)
  router.write("DELETE /recipes/:id", delete)
}

type Percent = Decimal(4)
data Proportion { material: Material, percent: Percent }

data RecipeView is Json {
  id: Text,
  name: Text,
  lines: List<RecipeLine>,
  expanded: List<Proportion>,
}

fn view(id: Str, recipe: Recipe) -> RecipeView {
  total = recipe.mix.total().to_integer()
  var expanded = List<Proportion>()
  for at, part in recipe.mix.parts {
    millionths = part.to_integer().mul_int(1_000_000).div_rounded(total, :half_up)?.to_int()
      else panic("a part is at most the total, which isn't 0")
    expanded.push(Proportion {
      material: recipe.mix.materials[at],
      percent: Percent.units(millionths),
    })
  }

  RecipeView { id, name: recipe.name, lines: recipe.lines, expanded }
}

spec fn stands_for(inner: Mix, source: Source, state: State) -> Bool {
  match source {
    :ingredient(name) => inner.materials == [:ingredient(name)]
    :recipe(id) => state.recipes.row(id) is some(recipe) and identical(inner, recipe.mix)
    :leftover(id) => inner.materials == [:leftover(id)]
  }
}

spec fn are_portions_for(portions: [Portion], lines: [RecipeLine], state: State) -> Bool {
  portions.size == lines.size and every at, portion in portions {
    portion.parts == lines[at].parts.units and stands_for(portion.mix, lines[at].of, state)
  }
}

fn mix_of(state: State, source: Source) -> Mix {
  claim if succeeds { stands_for(result, source, state) }

  match source {
    :ingredient(name) => {
      if not state.current_term().1.supply.stocks(name) {
        fail error.new(
          422,
          "This term's supply has no such ingredient.",
          code: "unknown_ingredient",
        )
      }

      Mix.only(:ingredient(name))
    }
    :recipe(id) => state.recipe(id).mix
    :leftover(id) => {
      if not state.shelf.has(id) {
        fail error.new(422, "The shelf has no such leftover.", code: "unknown_leftover")
      }

      Mix.only(:leftover(id))
    }
  }
}

fn expand(state: State, lines: [RecipeLine]) -> Mix {
  claim if succeeds {
    any portions: List<Portion> {
      are_portions_for(portions, lines, state) and result.is_blend_of(portions)
    }
  }

  var portions = List<Portion>()
  for at, line in lines {
    invariant are_portions_for(portions, lines[..at], state)

    inner = mix_of(state, line.of) catch e { fail error.with_field(e, "lines[{at}]") }
    portions.push(Portion { mix: inner, parts: line.parts.units })
  }

  expanded = mix.blend(portions)
  if expanded.materials.size > max_materials {
    fail error.new(
      422,
      "A recipe can come to at most {max_materials} materials.",
      code: "too_complex",
    )
  }

  if expanded.total().bit_length() > max_proportion_bits {
    fail error.new(422, "This recipe has too many recipes inside it.", code: "too_complex")
  }

  expanded
}

// This limits a recipe as it's written, and `max_materials` limits what it expands to.
const max_lines = 50

type Lines = List<RecipeLine> where 1 <= it.size <= max_lines
data NewRecipe is Json { name: Name, lines: Lines }

fn create(caller: SignedIn<Text>, request: Request, new: NewRecipe, _: NoQuery) -> Response {
  database.write(request, caller, (state, tx) => {
    _ = access.writer_for(state, tx)
    id = tx.new_id()
    recipe = Recipe {
      name: new.name,
      author: tx.user_id,
      lines: new.lines,
      mix: expand(state, new.lines),
    }

    state.recipes.insert(id, recipe)
    Created(view(id, recipe)).respond()
  })
}

fn list(caller: SignedIn<Text>, request: Request, wanted: Wanted) -> Page<RecipeView> {
  database.read(request, state => {
    _ = access.viewer_for(state, caller)
    pages.of(state.recipes.all().page(wanted.from, wanted.limit, (id, recipe) => view(id, recipe)))
  })
}

fn show(caller: SignedIn<Text>, request: Request, id: Str) -> RecipeView {
  database.read(request, state => {
    _ = access.viewer_for(state, caller)
    view(id, error.found(state.recipes.get(id)))
  })
}

fn delete(caller: SignedIn<Text>, request: Request, id: Str, _: NoQuery, _: NoBody) -> Response {
  database.write(request, caller, (state, tx) => {
    viewer = access.writer_for(state, tx)
    if not viewer.acts_for(error.found(state.recipes.get(id)).author) {
      fail error.forbidden("Only its author or the teacher can delete a recipe.", code: "not_yours")
    }

    state.recipes.remove(id)
    http.empty(204)
  })
}
