// The routes for products and their acceptance limits.
import error
import json { Json }
import server/http { Created, Reply, Request, Response }
import server/verbs { Verbs }
import ./acceptance { Terms }
import ./access { Manager, Operator }
import ./paging { Page, Wanted }
import ./state { database }
import ./units { Code, Weight }

pub fn add_routes(edit router: http.Router<Text>) {
  router.read("GET /products", list)
  router.write("POST /products", add)
  router.write("PUT /products/:product/limits", set_limits)
}

data ProductJson is Json { product: Code, label_grams: Weight, limits: acceptance.Limits }

fn to_json(code: Code, terms: Terms) -> ProductJson {
  ProductJson { product: code, label_grams: terms.label_grams, limits: terms.limits }
}

fn list(_: Operator, request: Request, wanted: Wanted) -> Page<ProductJson> {
  database.read(request, state => {
    page = state.products.all()
      .page(wanted.cursor, wanted.limit, (code, terms) => some(to_json(code, terms)))
    Page { items: page.items, next: page.next }
  })
}

fn add(manager: Manager, request: Request, new: ProductJson) -> Response {
  database.write(request, manager, (state, _) => {
    if state.products.has(new.product) {
      fail error.conflict("there's already a product with that code", code: "product_exists")
    }

    state.products.insert(new.product, Terms { label_grams: new.label_grams, limits: new.limits })
    Created(copy new).respond()
  })
}

fn set_limits(
  manager: Manager,
  request: Request,
  product: Code,
  limits: acceptance.Limits,
) -> Response {
  database.write(request, manager, (state, _) => {
    changed = Terms { ..state.product(product), limits }
    state.products.put(product, changed)
    http.json_of(200, to_json(product, changed))
  })
}
