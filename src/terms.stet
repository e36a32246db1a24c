// The routes for a term's scale and supply.
import error
import json { Json }
import server/http { Created, Reply, Request, Response, SignedIn, Staff }
import server/verbs { Verbs }
import ./access
import ./inputs { NoQuery }
import ./scale { Grams, Scale }
import ./state { database, Term }
import ./supply { Name, Supply }

pub fn add_routes(edit router: http.Router<Text>) {
  router.write("POST /terms", start_term)
  router.read("GET /term", show_term)
  router.write("PUT /term", revise_term)
}

data Setup is Json { name: Name, scale: Scale, supply: Supply }

data TermView is Json {
  name: Text,
  scale: Scale,
  supply: Supply,
  shares: Map<Text, Grams>,
  left_in_jars: Map<Text, Grams>,
}

fn view(term: Term) -> TermView {
  names = term.supply.jars.keys()
  TermView {
    name: term.name,
    scale: term.scale,
    supply: term.supply,
    shares: Map.of(names, name => (name, term.supply.share(name))),
    left_in_jars: Map.of(names, name => (name, term.supply.jar(name) - term.drawn.of(name))),
  }
}

fn start_term(teacher: Staff<Text>, request: Request, setup: Setup, _: NoQuery) -> Response {
  database.write(request, teacher, (state, tx) => {
    term = Term { name: setup.name, scale: setup.scale, supply: setup.supply }
    state.terms.insert(tx.new_id(), term)
    Created(view(term)).respond()
  })
}

fn show_term(caller: SignedIn<Text>, request: Request) -> TermView {
  database.read(request, state => {
    _ = access.viewer_for(state, caller)
    view(state.current_term().1)
  })
}

fn revise_term(teacher: Staff<Text>, request: Request, setup: Setup, _: NoQuery) -> Response {
  database.write(request, teacher, (state, _) => {
    (id, term) = state.current_term()
    revised = Term { ..term, name: setup.name, scale: setup.scale, supply: setup.supply }
    state.terms.put(id, revised)
    if not state.is_covered(id)
        or not revised.supply.is_within_jars(revised.drawn)
        or not state.keeps_what_is_held(id, term, revised) {
      fail error.conflict(
        "That wouldn't cover this term's students and what they've used.",
        code: "supply_too_small",
      )
    }

    http.json_of(200, view(revised))
  })
}
