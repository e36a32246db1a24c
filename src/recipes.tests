import server/scenarios
import ./classroom { Class, inner, post_recipe, put_term, raw, recipe, spring, with_class }

with scenarios

test "a recipe can include a classmate's, and outlasts it" {
  with_class(class => {
    Class { teacher, ann, bo, .. } = class
    earlier = ann.get("/recipes").int_at("items.size")
    base = recipe(ann, [raw("frit", 3), raw("silica", 1)])
    outer = recipe(bo, [inner(base, 98), raw("cobalt", 2)])

    expect bo.delete("/recipes/{base}").status() == 403
    expect ann.delete("/recipes/{base}").status() == 204
    shown = ann.get("/recipes/{outer}")
    expect shown.json_at("expanded.0") == `{"material":{"ingredient":"cobalt"},"percent":2.0000}`
    expect shown.json_at("expanded.1.percent") == "24.5000"
    expect shown.json_at("expanded.2.percent") == "73.5000"
    expect ann.get("/recipes").int_at("items.size") == earlier + 1
    expect teacher.delete("/recipes/{outer}").status() == 204
  })
}

test "a recipe with a bad line is refused" {
  with_class(class => {
    Class { ann, .. } = class
    misspelled = post_recipe(ann, [raw("frit", 9), raw("cobolt", 1)])
    expect misspelled.text_at("error") == "unknown_ingredient"
      and misspelled.text_at("field") == "lines[1]"
    expect post_recipe(ann, [raw("", 1)]).text_at("error") == "unknown_ingredient"
    expect post_recipe(ann, [inner("nothing", 1)]).text_at("error") == "unknown_recipe"
    expect post_recipe(ann, [raw("frit", 0)]).status() == 400
    expect post_recipe(ann, []).status() == 400
  })
}

test "recipes nest deeply, but not without end" {
  with_class(class => {
    Class { ann, .. } = class
    var id = recipe(ann, [raw("cobalt", 1)])
    for _ in 0..44 { id = recipe(ann, [inner(id, 0.001), raw("frit", 10_000)]) }

    expect post_recipe(ann, [inner(id, 0.001), raw("frit", 10_000)]).text_at("error")
      == "too_complex"
  })
}

test "a recipe comes to at most 50 materials" {
  with_class(class => {
    Class { teacher, .. } = class
    names = List.filled_by(50, at => "clay {at}")
    expect put_term(teacher, spring.with_only_plentiful(names)).status() == 200
    full = recipe(teacher, names.map(name => raw(name, 1)))
    expect post_recipe(teacher, [inner(full, 1), raw("cobalt", 1)]).text_at("error")
      == "too_complex"
  })
}
