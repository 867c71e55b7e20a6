// Takes the server through random histories, and compares it with a plain model after each step.
import server/scenarios { power_loss, start }
import /src/main { with_server }
import ./client { archive_of, install, layers_of, publish, staff, upload, visit }
import ./samples { FilePicks, Subject, picked_files }

with scenarios

// There are few, so that setups often share a file. The first two differ only in their marks.
const few_files: List<Text?> = ["=same", "*=same", "={"x".repeat(600)}", none]

type SmallLimit = Int where 1 <= it <= 3

type Action =
  | upload(Subject, FilePicks)
  | publish(subjects: Set<Subject>, limit: SmallLimit?, regroup: Bool)
  | remove(Subject)
  | power_cut

type Actions = List<Action> where it.size <= 8

// What the rules in NOTES.md promise, with no notion of how layers are chosen.
type Model {
  uploaded: Map<Subject, List<Text>> = Map(),
  published: Map<Subject, List<Text>> = Map(),
  layers: Map<Subject, List<Text>> = Map(),
  archives: Map<Text, List<u8>> = Map(),
  limit: Int = 8,
}

fn Model.take_step(edit self, action: Action) {
  match action {
    :upload(subject, picks) => {
      files = picked_files(picks, few_files)
      _ = upload(subject.name, files)
      @uploaded[subject] = files
    }
    :publish(subjects, limit, regroup) => @publish_on_both(subjects, limit, regroup)
    :remove(subject) => {
      status = staff().delete("/setups/{subject.name}").status()
      expect status == if @uploaded.has(subject) { 204 } else { 404 }
      _ = @uploaded.swap_remove(subject)
      _ = @published.swap_remove(subject)
      _ = @layers.swap_remove(subject)
    }
    :power_cut => {
      power_loss()
      start([])
    }
  }
}

fn Model.publish_on_both(edit self, subjects: Set<Subject>, new_limit: SmallLimit?, regroup: Bool) {
  status = publish(subjects.map(subject => subject.name), new_limit, regroup).status()
  limit: Int = new_limit else @limit
  if subjects.any(subject => not @uploaded.has(subject)) {
    expect status == 404
  } else if @layers.any((subject, ids) => ids.size > limit and not subjects.has(subject)) {
    expect status == 409
  } else {
    expect status == 200
    @limit = limit
    for subject in subjects {
      is_unchanged = @published.get(subject) == @uploaded[subject]
      if is_unchanged and not regroup and @layers[subject].size <= limit { continue }
      @published[subject] = @uploaded[subject]
      @layers[subject] = layers_of(subject.name)
    }
  }
}

fn Model.compare(edit self) {
  for subject, ids in @layers {
    expect layers_of(subject.name) == ids and ids.size <= @limit
    expect install(subject.name) == @published[subject]
    for id in ids { _ = @archives.get_or_insert_by(id, () => archive_of(id)) }
  }

  for subject in Subject.all {
    if not @layers.has(subject) { expect visit([subject.name], []).status() == 404 }
  }
}

test "the server keeps its promises through any history" (first: [FilePicks; 3], actions: Actions) {
  set_time_limit(120s)
  with_server(() => {
    var model = Model {}
    for subject in Subject.all { model.take_step(:upload(subject, first[Int(subject)])) }
    model.take_step(:publish(Set.of(Subject.all), 3, false))
    model.compare()
    for action in actions {
      model.take_step(action)
      model.compare()
    }

    for id, tar in model.archives { expect archive_of(id) == tar }
  })
}
