// The rules that every change to the stored data has to pass.
part of state

// Returns whether these layers, put together, are the setup's latest upload.
fn State.is_exact(self, name: SetupName, setup: Published) -> Bool {
  claim if result {
    every id in setup.layers { @layers.row(id) is not none }
  }

  claim if result {
    @uploads.row(name) is some(sent) and is_permutation(@unpacked(setup.layers), sent.files)
  }

  upload = @uploads.get(name) else return false
  var combined = List<FileId>()
  for id in setup.layers {
    layer = @layers.get(id) else return false
    combined.extend(layer.files)
  }

  combined.sort()
  setup.version == upload.version and combined == upload.files
}

pub State is saved_state.Stored {
  // This runs after every change. If a rule is broken, nothing is saved.
  fn rules(before: State, after: State, edit tx: Tx) {
    // A new table won't compile until it's listed here.
    State { contents, files, uploads, layers, published, layer_limit } = after

    // A layer's archive is written from these three tables, so no route may edit or remove a row.
    kept_contents =
      tx.keeps_rule("a content never changes", contents.all_old_rows(before.contents, _ => false))
    proved require kept_contents

    kept_files = tx.keeps_rule("a file never changes", files.all_old_rows(before.files, _ => false))
    proved require kept_files
    proved require tx.skips_proof or after.keeps_files_of(before)

    kept_layers =
      tx.keeps_rule("a layer never changes", layers.all_old_rows(before.layers, _ => false))
    proved require kept_layers

    // With its layers fixed, a setup's downloads depend only on its row in `published`.
    leaves_others = uploads.all_changes(before.uploads, (name, _, _) => {
      published.all_changes(before.published, (altered, _, _) => altered == name)
    })

    kept_others = tx.keeps_rule("an upload or a removal alters no other setup", leaves_others)
    proved require kept_others

    stay_published = published.all_changes(before.published, (name, _, new_setup) => {
      new_setup is not none or not uploads.has(name)
    })

    kept_published = tx.keeps_rule("a setup has downloads until it's removed", stay_published)
    proved require kept_published

    are_stored = files.all_changes(before.files, (_, _, new_file) => {
      file = new_file else return true
      contents.get(file.sha256)?.size == file.size
    })

    tx.guard_rule("a file's content is stored", are_stored)

    are_exact = published.all_changes(before.published, (name, _, new_setup) => {
      after.is_exact(name, new_setup else return true)
    })

    tx.guard_rule("a setup's layers are exactly its upload", are_exact)

    within_limit = if layer_limit < before.layer_limit {
      published.all().values().all(setup => setup.layers.size <= layer_limit)
    } else {
      published.all_new_values(
        before.published,
        setup => setup.layers.size,
        size => size <= layer_limit,
      )
    }

    tx.guard_rule("no setup exceeds the layer limit", within_limit)

    // Those last two are proved as well. Only tests can skip a proof (package.stet).
    if not tx.skips_proof {
      proved require every name: SetupName {
        now = published.row(name)
        now is none or now == before.published.row(name) or after.has_exact_layers(name)
      }

      proved require if before.has_stored_layers_within_limit() {
        after.has_stored_layers_within_limit()
      }
    }
  }
}
