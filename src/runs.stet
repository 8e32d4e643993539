// The contractor's routes for planning runs.
import json { Json }
import server/http { Created, Reply, Request, Response, SignedIn }
import server/private_rows { Private }
import server/verbs { Verbs }
import ./plan { Plan }
import ./state { database, Run }

pub fn add_routes(edit router: http.Router<Text>) {
  router.with(http.Options { max_body: 512 << 10 }, group => group.write("POST /runs", create))
}

data NewRun is Json { id: Text }

fn create(caller: SignedIn<Text>, request: Request, planned: Plan) -> Response {
  database.write(request, caller, (state, tx) => {
    id = tx.new_id()
    state.runs.insert((tx.user_id, id), Private(tx.user_id, Run { plan: planned }))
    Created(NewRun { id }).respond()
  })
}
