# Notes

## Open questions about the spec
- **When are setups grouped?** Sharing needs several setups to be seen together, but an update
  mustn't alter another setup. So an upload changes no download by itself. Staff then publish the
  setups that they name, and only those get new lists of layers.
- **What is the layer limit?** The spec gives no number. There's one limit for the whole store. It
  starts at 8, and a publication may change it.
- **Is a file more than a path and bytes?** Here it isn't. Modes, owners, times, links and empty
  folders aren't kept, so a program that's unpacked from a layer isn't marked as executable.
- **Do `Readme` and `README` clash?** Paths are compared byte for byte, since the spec doesn't say
  what the laptops run. On a disk that ignores case, one of the two would overwrite the other.
  Names that only some systems can unpack are accepted too, such as `CON`, `ab:c`, `.. ` and one of
  over 255 bytes.
- **Is anything ever deleted?** Layers and contents are kept for good, since a technician may still
  have a list that names them. The disk only grows, and so does memory, which has every layer's list
  of files. The store refuses new data once memory is three quarters full.
- **May an update be a large download?** Changing one shared file replaces each layer that has it
  (README.md has figures). A small layer that overwrote the old file would avoid that, but layers
  would then have to be unpacked in order, and would carry files that the setup doesn't have.
- **Should the limit be lowered in stages?** Today one publication has to name every setup that's over
  it. If those are too many for one request's size, time or memory, the limit can't be lowered.
- **Should uploading a setup check its stored contents?** It doesn't read them, so it succeeds even if
  the disk has lost one, and only a download finds that out. Checking would read the whole setup.

## Rules that must always hold
1. A setup's layers unpack to exactly the paths and bytes that were uploaded for it. Nothing is
   missing, nothing is extra, and no path comes twice.
2. No setup has more layers than the limit.
3. A layer that I downloaded once is the same whenever I download it again. Its id and its size are
   those of its files.
4. Uploading, publishing or removing one setup never changes what I download for another. A published
   setup has downloads until it's removed.
5. If I fetch what a visit's list says, I have every layer of every setup that I named. It never has
   me fetch a layer twice, one that I hold, or one that I don't need. It gives each setup's own
   layers and the true sizes, and calls a layer spare just when I hold it and don't need it.
6. Only imaging staff can change anything, and only they and technicians can read anything.

## Other rules
- A path is relative, has `/` between its names, and is at most 4,096 bytes. It can't have an empty
  name, `.`, `..`, a backslash, an ASCII control character or a drive such as `C:`.
- A setup can't list a path twice, or use one for both a file and a folder (400 `path_clash`).
- A setup's name is up to 100 ASCII letters, digits, `.`, `_` and `-`, and doesn't begin with `.`.
  Any other name in an address gets 404, as does a hash that isn't in lower case.
- A setup may have no files, and then has no layers.
- A setup has at most 250,000 files, in a request of up to 64 MiB, and a file at most 1 TiB. The
  layer limit is 1 to 100.
- A publication may be 1 MiB, which fits 10,000 setups with the longest names. A visit names at most
  1,000 setups, in up to 16 MiB, which fits twice as many held layers as it can need.
- Publishing takes a setup's latest upload, even if the setup is only named to lower the limit.
  Until then, visits get the version that was published last, or 404 if there's none.
- Publishing a setup whose files haven't changed keeps its layers, unless it's regrouped or is over
  the limit.
- A publication publishes nothing, and gets 409, if something changes while it's being worked out:
  - `setup_changed` if a named setup's files do, or if another publication gives it different layers
    that this one would have had to keep.
  - `limit_changed` if the limit does, unless this publication sets a limit of its own.
- A held layer that the store doesn't know is listed as spare.
- A download that breaks off starts again from the beginning.
- The server won't start without both lists of tokens, or if a token is in both.
