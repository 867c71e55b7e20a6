test "a path can't leave its folder, or be spelled in two ways" {
  for path in ["a", "a/b.txt", ".profile", "a/..b", "Música/año 1", "libc6:amd64.list"] {
    expect is_file_path(path)
  }

  for path in ["", "/a", "a/", "a//b", ".", "./a", "../a", "a/../b", "C:/a", "..\\a", "a\nb"] {
    expect not is_file_path(path)
  }

  expect is_file_path("a".repeat(4096)) and not is_file_path("a".repeat(4097))
}

test "a path clashes with itself, and with a folder of the same name" {
  expect find_clash([]) is none
  expect find_clash(["a", "ab/c", "a.txt", "b/a", "A"]) is none
  expect find_clash(["a", "b", "a"]) == "a"
  expect find_clash(["a/b/c/d", "a/b.txt", "a/b"]) == "a/b"
}

test "a listing's digest is what sha256sum gives" {
  // From `touch a; sha256sum a | sha256sum`.
  var listing = Listing.new()
  listing.add(File { path: "a", sha256: digest.finish(Sha256.new()), size: 0 })
  expect listing.digest() == "fba1930570cf2d33a2a05ff43a4fea532382611f43876988fc9c31fd9ce102d1"
}

test "an executable file's line is what sha256sum --binary gives, and no path can pass for it" {
  // From `touch a; sha256sum --binary a | sha256sum`.
  marked = File { path: "a", sha256: digest.finish(Sha256.new()), size: 0, executable: true }
  expect name_of([marked]) == "b0741db1ea69578d2b1bc941122f2c377a43615d189d2f0a40018ed875e7d157"
  unmarked = File { ..marked, path: each("a", "*a", " *a", "a*"), executable: false }
  expect name_of([unmarked]) != name_of([marked])
}
