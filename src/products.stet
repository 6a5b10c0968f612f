// The routes for products and their acceptance limits.
import error
import json { Json }
import server/http { Created, Reply, Request, Response }
import server/verbs { Verbs }
import ./acceptance
import ./access { Manager }
import ./state { database, Product }
import ./units { Code, Weight }

pub fn add_routes(edit router: http.Router<Text>) { router.write("POST /products", add) }

data ProductJson is Json { product: Code, label_grams: Weight, limits: acceptance.Limits }

fn add(manager: Manager, request: Request, new: ProductJson) -> Response {
  database.write(request, manager, (state, _) => {
    if state.products.has(new.product) {
      fail error.conflict("there's already a product with that code", code: "product_exists")
    }

    state.products.insert(new.product, Product { label_grams: new.label_grams, limits: new.limits })
    Created(copy new).respond()
  })
}
