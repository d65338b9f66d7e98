"""A model of the phone's disk, which stands in for `os.fsync`."""
import os
import pathlib

from notices import id_of


class Disk:
    """Knows what a power cut would be sure to leave: each file and folder as it was when last synced."""

    def __init__(self, failing_sync):
        self.synced, self.sync_count, self.failing_sync = {}, 0, failing_sync

    def fsync(self, descriptor):
        self.sync_count += 1
        if self.sync_count == self.failing_sync:
            raise OSError("the sync failed")
        inode = os.fstat(descriptor).st_ino
        for path in [pathlib.Path(), *pathlib.Path().rglob("*")]:
            if path.parts[:1] != ("data",) and path.stat().st_ino == inode:
                self.synced[inode] = self.contents(path)

    def contents(self, path):
        return {each.name: each.stat().st_ino for each in path.iterdir()} if path.is_dir() else path.read_bytes()

    def safe_files(self, folder):
        entries = self.synced.get(os.stat(".").st_ino, {})
        for name in folder.parts:
            entries = self.synced.get(entries.get(name), {})
        return {name: self.synced.get(inode, b"") for name, inode in entries.items()}

    def safe_ids(self, folder):
        return {id_of(contents) for name, contents in self.safe_files(folder).items() if name.endswith(".notice")}
