// Sends stored contents as an archive, for a layer or for a top-up.
import server/http
import ./archive
import ./contents
import ./file_sets { File }

// `bytes` is the length of these files' archive.
pub fn send_archive(edit out: http.Stream, name: Str, files: [File], bytes: Size) {
  out.send_with(http.download(name, []), to => {
    to.set_length(bytes)
    for file in files {
      to.add(archive.header(file))
      contents.read(file.sha256, chunk => to.add(chunk))
      to.add(archive.padding(file.size))
    }

    to.add(archive.end_marker)
  })
}
