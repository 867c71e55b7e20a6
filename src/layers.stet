// The routes that list and download a layer.
import error
import json { Json }
import server/http { Request, SignedIn }
import server/verbs { Verbs }
import ./digest { Digest }
import ./downloads
import ./file_sets { File }
import ./state { database, State }

pub fn add_routes(edit router: http.Router<Text>) {
  router.with(http.Options { memory: 1 << 30, cpu: 10s }, group => {
    group.read("GET /layers/:id", show)
    group.stream("GET /layers/:id/tar", download)
  })
}

// `files` is in the order of their paths.
data LayerView is Json { id: Digest, bytes: Size, files: List<File> }

fn view(state: State, id: Digest) -> LayerView {
  claim succeeds == (state.layers.row(id) is not none)
  claim if succeeds {
    state.layers.row(id) is some(stored)
      and result.id == id
      and result.bytes == stored.bytes
      and is_permutation(result.files, state.files_of(stored.files))
      and file_sets.are_in_path_order(result.files)
  }

  layer = error.found(state.layers.get(id))
  var files = layer.files.map(file => state.file(file))
  files.sort_by(file => file.path[..])
  LayerView { id, bytes: layer.bytes, files }
}

fn show(_: SignedIn<Text>, request: Request, id: Digest) -> LayerView {
  claim if succeeds {
    any view(_, asked) returned made { asked == id and identical(made, result) }
  }

  database.read(request, state => view(state, id))
}

fn download(_: SignedIn<Text>, edit out: http.Stream, id: Digest, request: Request) {
  claim before downloads.send_archive(_, _, files, bytes) {
    any view(_, asked) returned made { asked == id and files == made.files and bytes == made.bytes }
  }

  layer = database.read(request, state => view(state, id))
  downloads.send_archive(edit out, "{id}.tar", layer.files, layer.bytes)
}
