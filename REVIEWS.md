# Reviews

## 2027-01-09, at 5b8915a
One bug, in the technicians' command. None was found in the server.

### Bug: going on after a failed run takes minutes, where starting afresh takes a second
This happens if an old archive that the failed run relied on is then deleted or damaged, as when a
technician makes room on a full disk. With the default limit:

1. Upload and publish `art`, with 50,000 files `app-1/fN` that each hold `old N`, for N from 0.
2. Run `scripts/top_up.py URL bag art`.
3. Rename `app-1` to `app-2`, change the first 5,000 files to `new N`, and upload and publish again.
4. Run the command with too little room for the new archive (a file size limit of 40 MB was used). It
   gets its top-up, and fails while it rebuilds.
5. Delete the old archive from `bag`, and run the command again with no limit.

**Right answer.** About as fast as a run in an empty folder, which took 1.3 s and downloaded 51.2 MB.
README.md says to run the command again after a failure, and this run has less to download.

**What it did.** It took 166 s on the loopback address, in 4,540 top-up requests, and printed nothing
until it ended. The archive was right.

It's the same if step 4's connection is cut after 4,608,000 bytes of top-up, and step 5 flips a bit
in byte 513 of the old archive instead of deleting it. That took 152 s and 4,092 requests. The command
printed 48,687,616 bytes, but about 490 MB crossed the loopback interface.

### For the owner to decide
README.md or NOTES.md names each of these gaps, apart from the last two. Each was tried.
- **A file that's published by mistake can't be withdrawn.** After `DELETE /setups/:name`, a
  technician who has the layer's id can still download it. That matters for a password or a key.
- **Staff aren't told of a lost content.** With its file gone from contents/, both scripts/upload.py
  and a publication succeeded. The technician got only `500 ... "it failed"`.
- **`visit.json` forgets earlier setups.** After a run for one setup and then a run for another, it
  lists only the second. The first's archives are still there, but README.md's way of unpacking
  offline can't find them.
- **Names that a laptop can't hold are published without warning.** With a name of 256 bytes, tar
  failed on that file and unpacked the rest. `Readme` beside `README` is accepted too, and those would
  be one file on most Macs and on Windows.
- **`--prune` deletes a file that it didn't write,** if that's named by 64 hex digits and `.tar`.
- **A copy of scripts/top_up.py from before marks fails on a marked layer,** with a message that
  blames the store.
- **The limit can't be lowered to 1 for 1,000 setups of 250,000 files.** That got 500 after 8 s, and
  changed nothing, though its message says "it may have been done".
- **scripts/upload.py reaches the 64 MiB limit early if names aren't ASCII.** For 220,000 files in
  `Учебные материалы/Русский язык/Упражнения/`, it got 413. The same list is 40 MB as plain UTF-8,
  and was accepted when it was sent that way.
- **A crash during an upload leaves the partial file on the disk.** A hidden file of 50 MB was still
  in contents/ after a restart and another content's upload.

### What else was tried, and was right
- 900 random uploads, changes of marks, removals, publications, limits and runs of the command against
  a plain model, with five kills of the server, cut connections, and damaged or missing archives.
- Eight staff uploading and publishing the same setups at once, and a second server on the same data.
- No token, a wrong one and a technician's, on the routes that save and on most that read. Odd JSON,
  including twelve forms of `executable`.
- Thirty odd paths, such as `*a`, `-C`, emoji and a `/` at the header's 100th byte, through both
  commands and GNU tar in two locales, comparing bytes and modes.
- Stored contents that were cut short or had grown. No such download seemed complete.
- Setups of nearly 64 MiB, with 250,000 marked files or with paths of 4,095 bytes, through the
  command. Publishing 400 setups that differ at random took 83 s, and didn't hold up other callers.

Nothing was tried on Windows, a Mac or a FAT disk, or with another tar.
