// The routes for packing lines.
import error
import json { Json }
import server/http { Created, Reply, Request, Response }
import server/verbs { Verbs }
import ./access { Manager, Operator }
import ./paging { Page, Wanted }
import ./state { database, Line }
import ./units { Code, Head }
import ./watch { Watch }

pub fn add_routes(edit router: http.Router<Text>) {
  router.read("GET /lines", list)
  router.write("POST /lines", add)
}

data LineJson is Json { line: Code, heads: Head }

fn list(_: Operator, request: Request, wanted: Wanted) -> Page<LineJson> {
  database.read(request, state => {
    page = state.lines.all().page(wanted.cursor, wanted.limit, (code, line) => some(LineJson {
      line: code,
      heads: line.heads,
    }))

    Page { items: page.items, next: page.next }
  })
}

fn add(manager: Manager, request: Request, new: LineJson) -> Response {
  database.write(request, manager, (state, _) => {
    if state.lines.has(new.line) {
      fail error.conflict("there's already a line with that code", code: "line_exists")
    }

    state.lines.insert(new.line, Line { heads: new.heads, watch: Watch(new.heads) })
    Created(copy new).respond()
  })
}
