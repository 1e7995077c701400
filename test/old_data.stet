// Opens a store that an earlier release wrote, and expects that release's answers.
//
// Its one site accepted a round under its first tolerances, and another under a reference tolerance
// of 10 mm. That was set back to 1 mm, and then Eve previewed accepting a third round.
import exec
import io
import json { Json }
import ./run

const store = embed "old_data/store/"

// Each line has a path, a space, and what a GET of that path gave.
const answers: Str = embed "old_data/answers.txt"

const site = "066490324118389fb9b65eafac81700a"
const open_preview = `{"preview":"d5e0b53f-244d-407d-b6e8-885ce0b7e022"}`

data Approval is Json { revision: Int }

fn main() {
  io.make_folders("data")
  for (name, bytes) in store { io.save("data/{name}", bytes) }
  server = run.start()
  eve = run.log_in("eve")

  for line in answers.lines() {
    (path, answer) = line.cut(' ')
    url = Url.inside("/", path) else panic("{path} isn't a path")
    if eve.get(url).text() != answer { panic("{path} doesn't read as it did") }
  }

  if eve.post_json<Approval>("/sites/{site}/approvals", open_preview).revision != 4 {
    panic("the open preview should be approved as revision 4")
  }

  if exec.stop(server, :term, 30s) is not :exited(0) { panic("the server didn't stop cleanly") }
}
