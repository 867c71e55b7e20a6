# Notes

## Open questions about the spec
None.

## Rules that must always hold
1. A setup's layers unpack to exactly the paths and bytes that were uploaded for it. Nothing is
   missing, nothing is extra, and no path comes twice.
2. No setup has more layers than the limit.
3. A layer that I downloaded once is the same whenever I download it again. Its id and its size are
   those of its files.
4. Uploading, publishing or removing one setup never changes what I download for another. A published
   setup has downloads until it's removed.
5. If I fetch what a visit's list says, I have every layer of every setup that I named. It never has
   me fetch a layer twice, one that I hold, or one that I don't need. It gives each setup's own
   layers and the true sizes, and calls a layer spare just when I hold it and don't need it.
6. Only imaging staff can change anything, and only they and technicians can read anything.
7. Without `after`, `skip` or `through`, a top-up and the layers that I hold have every content of
   the layers that I asked for. It never has a content twice, one that I hold, or one that I don't
   need, and its length is what my visit said, unless a held layer was first published in between.
8. A layer that the command rebuilds is, byte for byte, the archive that the store sends for that id.
9. A file unpacks as executable just when it was uploaded as executable.
10. If the store is sound and reachable, and the archives fit on my disk, running the command again
    finishes the job, whatever earlier runs left.
11. Unless its archives are deleted or damaged, each setup in `visit.json` unpacks from the folder to
    exactly the version that's listed.

## Other rules
- Uploading and publishing are separate. An upload changes no download, and a publication gives new
  layers only to the setups that it names.
- There's one layer limit for the whole store. It's lowered in one publication, which has to name
  every setup that's over it.
- A file is a path, bytes and whether it's marked as executable. Other permissions, owners, times,
  links and empty folders aren't kept.
- In a layer's archive a marked file has mode 755, and any other 644. A top-up's entries all have 644.
- `executable` is `true`, `false` or left out. Anything else, even `null`, gets 400.
- Changing only a mark changes the file, so it gives a new version and new layers, but adds nothing
  to a top-up. Setups that mark a file differently share its content, and not a layer that has it.
- The upload command marks a file just when its owner may execute it, whoever runs the command.
- On Windows it marks just the names that end in `.exe`, `.com`, `.bat` or `.cmd`, so a setup for Linux
  or Mac laptops is uploaded from one of those systems.
- The laptops run several systems, so paths are compared byte for byte, and staff answer for names
  that suit theirs. `Readme` beside `README`, `CON` and a name of over 255 bytes are all accepted.
- The store deletes no layer or content. It refuses new data once memory is three quarters full.
- Uploading a setup doesn't reread its stored contents, so only a download finds a damaged one.
- An update replaces whole layers, which top-ups make cheap.
- A path is relative, has `/` between its names, and is at most 4,096 bytes. It can't have an empty
  name, `.`, `..`, a backslash, an ASCII control character or a drive such as `C:`.
- The upload command checks every path before it reads or sends a file. It lists each one that the store
  would refuse, with one reason. An empty folder's name isn't checked.
- Both commands accept an address that ends in `/`.
- A setup can't list a path twice, or use one for both a file and a folder (400 `path_clash`).
- A setup's name is up to 100 ASCII letters, digits, `.`, `_` and `-`, and doesn't begin with `.`.
  Any other name in an address gets 404, as does a hash that isn't in lower case.
- A setup may have no files, and then has no layers.
- A setup has at most 250,000 files, in a request of up to 64 MiB, and a file at most 1 TiB. The
  layer limit is 1 to 100.
- A publication may be 1 MiB, which fits 10,000 setups with the longest names. A visit names at most
  1,000 setups, in up to 16 MiB, which fits twice as many held layers as it can need.
- Publishing takes a setup's latest upload, even if the setup is only named to lower the limit.
  Until then, visits get the version that was published last, or 404 if there's none.
- Publishing a setup whose files haven't changed keeps its layers, unless it's regrouped or is over
  the limit.
- A publication publishes nothing, and gets 409, if something changes while it's being worked out:
  - `setup_changed` if a named setup's files do, or if another publication gives it different layers
    that this one would have had to keep.
  - `limit_changed` if the limit does, unless this publication sets a limit of its own.
- A held layer that the store doesn't know is listed as spare.
- A layer's download that breaks off starts again from the beginning. A top-up can go on after its
  last whole content.
- A top-up's request may be 32 MiB, which fits the longest `held` that a visit takes together with
  the longest `fetch` that it gives, and 100,000 contents in `skip`.
- A top-up may be shorter than its visit said, if a held layer was first published in between.
  Sending the visit's `sources` as `held` avoids that, and the command does.
- In a technician's folder, any file that's named by 64 hex digits in lower case and `.tar` is the
  command's own. So `--prune` removes one that isn't needed, even if it's unknown or damaged.
- The command asks for no top-up if it lacks no content, and then prints 0 bytes.
- The command doesn't retry. After a broken download it fails, and the next run goes on from there,
  even if it names other setups or they've been updated.
- Whatever happened in between, going on takes at most about twice as long as the same run in an empty
  folder, besides checking the folder's archives as any run does. The store sends it no more top-up
  than for an empty folder, and no content that had arrived whole.
- The command's working files have names that begin with `.top-up.`. A second run in a folder is
  refused while the first is at work.
- No working file that a run writes is larger than its largest new archive, so a FAT32 stick only has
  to take each archive. A write that fails names its file.
- If the disk fills up, and the archives would fit without the working files, the command removes
  those and downloads the remaining layers whole, so rule 10 outranks not downloading a content twice.
  Spare archives count among those that have to fit, even with `--prune`.
- `visit.json` is the reply to the run's last visit, in which no archive that it found damaged is
  held, with any earlier setups added. It's saved before pruning, so a run that fails or is killed
  while it prunes leaves the new one.
- An earlier setup is listed once, even if its run named it twice. One entry that isn't a name, a
  version and layers makes all of `visit.json` count as listing none.
- The server won't start without both lists of tokens, or if a token is in both.
