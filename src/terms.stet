// The routes for a term's scale and supply.
import json { Json }
import server/http { Created, Reply, Request, Response, Staff }
import server/verbs { Verbs }
import ./scale { Grams, Scale }
import ./state { database, Term }
import ./supply { Name, Supply }

pub fn add_routes(edit router: http.Router<Text>) { router.write("POST /terms", start_term) }

data Setup is Json { name: Name, scale: Scale, supply: Supply }
data TermView is Json { name: Text, scale: Scale, supply: Supply, shares: Map<Text, Grams> }

fn view(term: Term) -> TermView {
  TermView {
    name: term.name,
    scale: term.scale,
    supply: term.supply,
    shares: Map.of(term.supply.jars.keys(), name => (name, term.supply.share(name))),
  }
}

fn start_term(teacher: Staff<Text>, request: Request, setup: Setup) -> Response {
  database.write(request, teacher, (state, tx) => {
    term = Term { name: setup.name, scale: setup.scale, supply: setup.supply }
    state.terms.insert(tx.new_id(), term)
    Created(view(term)).respond()
  })
}
