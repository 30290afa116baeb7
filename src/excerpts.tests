import random
import ./fixtures { four_territories, ingredient, nearly_alike, program }
import ./spans

test "a long ingredient's excerpt for a territory gives the same windows and reasons" (seed: u32) {
  var rng = random.new(seed)
  theme = Ingredient {
    ..ingredient(nearly_alike(32, edit rng), nearly_alike(2, edit rng)),
    id: "theme",
  }

  show = program([ingredient(nearly_alike(3, edit rng)), theme], nearly_alike(1, edit rng))
  var cache = Excerpts([Program { ..program([theme]), id: "pilot" }, show])
  for territory in four_territories {
    market = Market { territory, outlet: "tv" }
    local =
      cache.local(show, territory) else panic("the theme is long, and the pilot used it first")
    expect local.ingredients[1].licenses.all(entry => entry.is_for(territory))
    for from in [spans.first_day, 6, 11] {
      expect cache.listing(show, market, from) == listing.find(show, market, from)
    }
  }
}
