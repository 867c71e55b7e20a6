"""Makes a folder seem to be on a small disk, to the Python program that calls `mount`."""
import errno
import io
import os
import shutil
from pathlib import Path


def mount(folder, capacity):
    real_open, real_usage = io.open, shutil.disk_usage

    def free():
        return max(0, capacity - sum(file.stat().st_size for file in Path(folder).iterdir()))

    class File(io.FileIO):
        def write(self, data):
            if not (room := free()):
                raise OSError(errno.ENOSPC, os.strerror(errno.ENOSPC))
            return super().write(data[:room])

    def open_file(path, mode="r", *others):
        return io.BufferedWriter(File(path, mode)) if mode in ["wb", "xb", "ab"] else real_open(path, mode, *others)

    io.open = open_file
    shutil.disk_usage = lambda path: real_usage(path)._replace(free=free())
