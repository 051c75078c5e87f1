// The operators' JSON routes for links.
import json { Json }
import server/http { Created, Reply, Request, Response, SignedIn }
import server/verbs { Verbs }
import ./listing { Listing, Paging }
import ./policy { Kbps }
import ./state { database, Link, Name }

pub fn add_routes(edit router: http.Router<Text>) {
  router.read("GET /api/links", list)
  router.write("POST /api/links", create)
  router.read("GET /api/links/:name", show)
  router.write("PUT /api/links/:name", set_capacity)
}

data LinkView is Json { name: Text, capacity_kbps: Kbps, reserved_kbps: Kbps, free_kbps: Kbps }

fn view(name: Str, link: Link) -> LinkView {
  LinkView {
    name,
    capacity_kbps: link.capacity_kbps,
    reserved_kbps: link.reserved_kbps,
    free_kbps: link.free_kbps(),
  }
}

fn list(_: SignedIn<Text>, request: Request, paging: Paging) -> Listing<LinkView> {
  database.read(request, state => {
    Listing(state.links.all().page(paging.from, paging.limit, (name, link) => view(name, link)))
  })
}

data NewLink is Json { name: Name, capacity_kbps: Kbps }

fn create(caller: SignedIn<Text>, request: Request, new: NewLink) -> Response {
  database.write(request, caller, (state, _) => {
    state.add_link(new.name, new.capacity_kbps)
    Created(view(new.name, state.link(new.name))).respond()
  })
}

fn show(_: SignedIn<Text>, name: Name) -> LinkView { view(name, database.state().link(name)) }

data NewCapacity is Json { capacity_kbps: Kbps }

fn set_capacity(
  caller: SignedIn<Text>,
  request: Request,
  name: Name,
  new: NewCapacity,
) -> Response {
  database.write(request, caller, (state, _) => {
    state.set_capacity(name, new.capacity_kbps)
    http.json_of(200, view(name, state.link(name)))
  })
}
