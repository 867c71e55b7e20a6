# Notes

## Open questions about the spec
None.

## Rules that must always hold
1. A setup's layers unpack to exactly the paths and bytes that were uploaded for it. Nothing is
   missing, nothing is extra, and no path comes twice.
2. No setup has more layers than the limit.
3. A layer that I downloaded once is the same whenever I download it again. Its id and its size are
   those of its files.
4. Uploading, publishing or removing one setup never changes what I download for another. A published
   setup has downloads until it's removed.
5. If I fetch what a visit's list says, I have every layer of every setup that I named. It never has
   me fetch a layer twice, one that I hold, or one that I don't need. It gives each setup's own
   layers and the true sizes, and calls a layer spare just when I hold it and don't need it.
6. Only imaging staff can change anything, and only they and technicians can read anything.
7. Without `after`, `skip` or `through`, a top-up and the layers that I hold have every content of
   the layers that I asked for. It never has a content twice, one that I hold, or one that I don't
   need, and its length is what my visit said, unless a held layer was first published in between.
   Then it may be shorter. Sending the visit's `sources` as `held` avoids that, and the command does.
8. A layer that the command rebuilds is, byte for byte, the archive that the store sends for that id.
9. A file unpacks as executable just when it was uploaded as executable.
10. If the store is sound and reachable, and the archives fit on my disk, running the command again
    finishes the job, whatever earlier runs left.
11. Unless its archives are deleted or damaged, each setup in `visit.json` unpacks from the folder to
    exactly the version that's listed.

## Other rules
These are the ones that neither SPEC.md nor README.md gives.

**Setups and files**
- A setup's name is up to 100 ASCII letters, digits, `.`, `_` and `-`, and doesn't begin with `.`.
  Any other name in an address gets 404, as does a hash that isn't in lower case.
- A path is relative, has `/` between its names, and is at most 4,096 bytes. It can't have an empty
  name, `.`, `..`, a backslash, an ASCII control character or a drive such as `C:`. A setup can't list
  a path twice, or use one for both a file and a folder (400 `path_clash`).
- The laptops run several systems, so paths are compared byte for byte, and staff answer for names
  that suit theirs. `Readme` beside `README`, `CON` and a name of over 255 bytes are all accepted.
- A mark is part of a file, but not of its content. So changing one gives a new version and new layers
  but adds nothing to a top-up, and setups that mark a file differently share no layer that has it.
- A setup may have no files, and then has no layers.

**Publishing and visits**
- Publishing takes a setup's latest upload, even if the setup is only named to lower the limit.
  Until then, visits get the version that was published last, or 404 if there's none.
- Publishing a setup whose files haven't changed keeps its layers, unless it's regrouped or is over
  the limit.
- A publication publishes nothing, and gets 409, if something changes while it's being worked out:
  - `setup_changed` if a named setup's files do, or if another publication gives it different layers
    that this one would have had to keep.
  - `limit_changed` if the limit does, unless this publication sets a limit of its own.
- A held layer that the store doesn't know is listed as spare.

**Limits**
- A file is at most 1 TiB, and the layer limit is 1 to 100.
- A page of setups has 50, unless its `limit` asks for another number from 1 to 200.
- A publication may be 1 MiB, which fits 10,000 setups with the longest names. A visit names at most
  1,000 setups, in up to 16 MiB, which fits twice as many held layers as it can need.
- A top-up's request may be 32 MiB, which fits the longest `held` that a visit takes together with
  the longest `fetch` that it gives, and 100,000 contents in `skip`.
- The store deletes no layer or content. It refuses new data once memory is three quarters full.

**The two commands**
- Both accept an address that ends in `/`.
- The upload command checks every path before it reads or sends a file, and gives one reason for each
  that the store would refuse. An empty folder's name isn't checked.
- In a technician's folder, the command's own files are its working files, whose names begin with
  `.top-up.`, and any that's named by 64 hex digits in lower case and `.tar`. So `--prune` removes such
  an archive if it isn't needed, even if it's unknown or damaged.
- A second run in a folder is refused while the first is at work.
- The technicians' command asks for no top-up if it lacks no content, and then prints 0 bytes.
- It doesn't retry. The next run goes on from a failed one, even if it names other setups or they've
  been updated. That takes at most about twice as long as in an empty folder, besides checking the
  archives as any run does. It's sent no more top-up than for an empty folder, and no content that had
  arrived whole, unless a full disk makes it download layers whole, since rule 10 comes first.
- No working file that a run writes is larger than its largest new archive. Spare archives count among
  those that have to fit on the disk, even with `--prune`. A write that fails names its file.
- `visit.json` is the reply to the run's last visit, in which no archive that it found damaged is
  held. It's saved before pruning, so a run that fails or is killed while it prunes leaves the new one.
  An earlier setup is listed there once, even if its run named it twice. One entry that isn't a name, a
  version and layers makes the whole file count as listing none.
