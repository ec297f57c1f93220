// Takes the same actions on the server and in model.tests, and compares all that anyone is told.
import server/scenarios { close, wait }
import /src/main { with_server }
import ./helpers { hello, join, send }
import ./model { Member, Model, compliance, keep_steps }

with scenarios

type Place = Int where 0 <= it <= 3

// An abort names the program at a place in the queue, and a fetch or a forget one that's kept.
type Action =
  | submit(Member)
  | abort(Member, Place)
  | list(Member)
  | results(Member)
  | fetch(Member, Place, after: Place)
  | forget(Member, Place)
  | reconnect(Member)
  | wait_an_hour

type Actions = List<Action> where it.size <= 40

// Sends a line that the model has already acted on, and expects what the model says.
fn expect_agreement(edit model: Model, member: Member, line: Str) {
  expect send(member.name, line) == model.take_unread(member)
}

fn act_on_both(edit model: Model, action: Action) {
  match action {
    :submit(member) => {
      level = 100 * model.next_id()
      model.submit(member)
      expect_agreement(edit model, member, "pulses {level}:3600000 -{level}:3600000\n")
    }
    :abort(member, place) => {
      id = model.queued_id(place)
      model.abort(member, id)
      expect_agreement(edit model, member, "abort {id}\n")
    }
    :list(member) => {
      model.show_queue(member)
      expect_agreement(edit model, member, "queue\n")
    }
    :results(member) => {
      model.show_results(member)
      expect_agreement(edit model, member, "results\n")
    }
    :fetch(member, place, after) => {
      id = model.kept_id(place)
      model.fetch(member, id, after)
      expect_agreement(edit model, member, "fetch {id} {after}\n")
    }
    :forget(member, place) => {
      id = model.kept_id(place)
      model.forget(member, id)
      expect_agreement(edit model, member, "forget {id}\n")
    }
    :reconnect(member) => {
      model.reconnect(member)
      close(member.name)
      expect_agreement(edit model, member, hello(member.name_given, member.key))
    }
    :wait_an_hour => {
      model.pass_an_hour()
      wait(1h)
    }
  }
}

test "every student is told just what a plain list of programs says" (actions: Actions) {
  with_server(["--compliance", "{compliance}", "--keep-steps", "{keep_steps}"], () => {
    for member in Member.all { join(member.name_given, member.key, on: member.name) }

    var model = Model.new()
    for action in actions {
      act_on_both(edit model, action)
      for member in Member.all { expect_agreement(edit model, member, "") }
    }
  })
}
