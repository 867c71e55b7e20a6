# Reviews

## 2027-01-09, a second review, at d030a85
Two bugs, both in how the technicians' command goes on after a failed run. None was found in the
server. The code hasn't changed since the review below, so that one's bug is still open too.

### Bug 1: a top-up that's too large for one file leaves the folder stuck, even for fewer setups
This is for a disk that limits a file's size, as a FAT32 stick does. No such disk could be mounted,
so each run here had a file size limit of 4 GiB less a byte, which is FAT32's.

1. Upload `art` and `math`, each with 250 different files of 10 MB, and publish them. Each gets one
   layer of 2.5 GB.
2. Run `scripts/top_up.py URL stick art math`. It fails with `File too large`.
3. Run it again. Then run it for `art` alone, and for `math` alone with `--prune`.

**Right answer.** At least the runs for one setup succeed, as they do without step 2. Each archive
fits, and the disk has room. README.md says to run the command again after a failure, and NOTES.md
says that the next run goes on "even if it names other setups". Neither says that a whole top-up has
to fit in one file.

**What it did.** Every run failed with `Failed: [Errno 27] File too large`, naming no file. The folder
had no archive, and looked empty, but held a hidden `.top-up.arrived` of 4 GiB. Once that was deleted
by hand, a run for `art` and then one for both succeeded under the same limit.

### Bug 2: going on after two cut connections takes minutes, if a setup is then added
It looks like the bug in the review below, but nothing is deleted, damaged or updated, so a fix for
that one should be tried on this too.

1. Upload `art`, `math` and `music`, and publish them together. Each has 20,000 shared files `os/fN`
   that hold `os N`, for N from 0, and an empty file such as `art/empty`. Each also has its own files,
   such as `art/fN` with `art N`: 20,000 for `art`, and 10,000 for each of the others.
2. Run `scripts/top_up.py URL bag art`, and cut the connection after 38,912,000 bytes of top-up.
3. Run it for `art math`, and cut the connection after 8,192,000 bytes of top-up.
4. Run it for `art math music`.

**Right answer.** About as fast as that run in an empty folder, which took 2.7 s and downloaded 61 MB,
since this one has less to download. Step 4 without `music` took 1.4 s.

**What it did.** It took 222 s on the loopback address, in 3,993 top-up requests. It printed 16,381,952
bytes, but about 405 MB crossed the loopback interface. The archives were right.

### For the owner to decide
Each of these was tried, and none is in the list below.
- **An updated Python file can go on running as the old one.** Times aren't kept, so every version of
  a file unpacks with the same time. `LIMIT = 1` in lib.py was imported, changed to `LIMIT = 2`, and
  unpacked over the old folder. Python still gave 1, since its cache goes by a file's time and size.
  README.md doesn't say to unpack only into an empty folder.
- **A backup that's copied while the server runs can lack contents.** With contents/ copied before an
  upload and the rest after its publication, the copy started and listed the setup, but the
  technician got 500. README.md doesn't say to stop the server, or to copy contents/ last.
- **A store file that's cut short loses setups with little warning.** With half of its journal gone,
  as after a broken copy, the server started with 3 of 10 setups. Its log spoke only of 24 bytes that
  weren't complete. An empty or missing journal file was refused.
- **A run for another setup throws away a broken download.** After a cut at 29 MB of 30 MB, a run for
  a tiny setup succeeded, and the next run for the first downloaded all 30 MB.
- **`regroup` keeps a layer that an unnamed setup also has,** though README.md says that it ignores
  present layers. Three setups had one layer each, and two had an identical spare setup. Regrouping
  the three at a limit of 8 shared nothing (3.0 MB). Naming the spares too gave 1.0 MB.
- **scripts/upload.py doesn't say which file's name was refused.** For a Mac's `Icon` with a carriage
  return, or systemd's `system-systemd\x2dcryptsetup.slice`, the whole upload gets "files[15].path:
  must be a relative path". Staff never see that list, and the path is relative. It also gets 400 for
  a URL that ends in `/`, which scripts/top_up.py is written to accept.
- **An empty folder replaces a setup's upload without warning,** as when a share isn't mounted.

### What else was tried, and was right
- Downloads with `Range`, `HEAD`, conditional headers, compression and HTTP/1.0, and a content that had
  grown by just the rest of its archive. No damaged download seemed complete.
- An upload and a download at 100 KB a second, for 88 s and 111 s. 300 abandoned uploads and 300
  abandoned downloads left no file or open handle, and a content that couldn't be written got 503.
- 210 setups of 250,000 files, with 12 uploads, 24 commands, 40 visits or 40 downloads at once, and
  then a kill and a restart. Paths that are 2,040 folders deep.
- 40 downloads of a 250,000-file layer with 1 GiB of memory. Nine began, the rest got 503, and the
  server stayed up.
- Paging through setups across a restart and removals, and repeats with an `Idempotency-Key`.
- `DATA`, contents/ and an uploaded folder reached through links, and a name that isn't UTF-8.
- A small run of both commands on Python 3.8 and 3.13.

Nothing was tried on Windows, a Mac, a real FAT or full disk, or with another tar.

## 2027-01-09, at 5b8915a
One bug, in the technicians' command. None was found in the server.

### Bug: going on after a failed run takes minutes, where starting afresh takes a second
This happens if an old archive that the failed run relied on is then deleted or damaged, as when a
technician makes room on a full disk. With the default limit:

1. Upload and publish `art`, with 50,000 files `app-1/fN` that each hold `old N`, for N from 0.
2. Run `scripts/top_up.py URL bag art`.
3. Rename `app-1` to `app-2`, change the first 5,000 files to `new N`, and upload and publish again.
4. Run the command with too little room for the new archive (a file size limit of 40 MB was used). It
   gets its top-up, and fails while it rebuilds.
5. Delete the old archive from `bag`, and run the command again with no limit.

**Right answer.** About as fast as a run in an empty folder, which took 1.3 s and downloaded 51.2 MB.
README.md says to run the command again after a failure, and this run has less to download.

**What it did.** It took 166 s on the loopback address, in 4,540 top-up requests, and printed nothing
until it ended. The archive was right.

It's the same if step 4's connection is cut after 4,608,000 bytes of top-up, and step 5 flips a bit
in byte 513 of the old archive instead of deleting it. That took 152 s and 4,092 requests. The command
printed 48,687,616 bytes, but about 490 MB crossed the loopback interface.

### For the owner to decide
README.md or NOTES.md names each of these gaps, apart from the last two. Each was tried.
- **A file that's published by mistake can't be withdrawn.** After `DELETE /setups/:name`, a
  technician who has the layer's id can still download it. That matters for a password or a key.
- **Staff aren't told of a lost content.** With its file gone from contents/, both scripts/upload.py
  and a publication succeeded. The technician got only `500 ... "it failed"`.
- **`visit.json` forgets earlier setups.** After a run for one setup and then a run for another, it
  lists only the second. The first's archives are still there, but README.md's way of unpacking
  offline can't find them.
- **Names that a laptop can't hold are published without warning.** With a name of 256 bytes, tar
  failed on that file and unpacked the rest. `Readme` beside `README` is accepted too, and those would
  be one file on most Macs and on Windows.
- **`--prune` deletes a file that it didn't write,** if that's named by 64 hex digits and `.tar`.
- **A copy of scripts/top_up.py from before marks fails on a marked layer,** with a message that
  blames the store.
- **The limit can't be lowered to 1 for 1,000 setups of 250,000 files.** That got 500 after 8 s, and
  changed nothing, though its message says "it may have been done".
- **scripts/upload.py reaches the 64 MiB limit early if names aren't ASCII.** For 220,000 files in
  `Учебные материалы/Русский язык/Упражнения/`, it got 413. The same list is 40 MB as plain UTF-8,
  and was accepted when it was sent that way.
- **A crash during an upload leaves the partial file on the disk.** A hidden file of 50 MB was still
  in contents/ after a restart and another content's upload.

### What else was tried, and was right
- 900 random uploads, changes of marks, removals, publications, limits and runs of the command against
  a plain model, with five kills of the server, cut connections, and damaged or missing archives.
- Eight staff uploading and publishing the same setups at once, and a second server on the same data.
- No token, a wrong one and a technician's, on the routes that save and on most that read. Odd JSON,
  including twelve forms of `executable`.
- Thirty odd paths, such as `*a`, `-C`, emoji and a `/` at the header's 100th byte, through both
  commands and GNU tar in two locales, comparing bytes and modes.
- Stored contents that were cut short or had grown. No such download seemed complete.
- Setups of nearly 64 MiB, with 250,000 marked files or with paths of 4,095 bytes, through the
  command. Publishing 400 setups that differ at random took 83 s, and didn't hold up other callers.

Nothing was tried on Windows, a Mac or a FAT disk, or with another tar.
