#!/usr/bin/env python3
# The simulated disk has no access control lists, so this tries them on a real one. It runs in an
# empty folder.
import errno, os, re, struct, subprocess, sys

OWNER, USER, GROUP, MASK, OTHERS = 1, 2, 4, 16, 32
BOB = 1002


def set_acl(path, kind, bob, group, mask, others):
    entries = [(OWNER, 7, 0), (USER, bob, BOB), (GROUP, group, 0), (MASK, mask, 0), (OTHERS, others, 0)]
    value = struct.pack("<I", 2) + b"".join(struct.pack("<HHI", *entry) for entry in entries)
    os.setxattr(path, "system.posix_acl_" + kind, value)


def run(*arguments):
    command = [os.environ["PROGRAM"], *arguments]
    return subprocess.run(command, check=True, capture_output=True, text=True).stderr


for folder in ["office", "drive/only-bob", "drive/not-bob", "drive/team", "drive/open"]:
    os.makedirs(folder)
os.chmod("drive/team", 0o750)
os.chmod("drive/open", 0o755)
try:
    set_acl("drive/only-bob", "access", bob=7, group=0, mask=7, others=0)  # Its mode shows 0770.
    set_acl("drive/not-bob", "access", bob=0, group=5, mask=5, others=5)  # Its mode shows 0755.
    set_acl("drive", "default", bob=7, group=5, mask=7, others=5)  # New folders get this one.
except OSError as failure:
    if failure.errno != errno.EOPNOTSUPP:
        raise
    print("skipped, since this disk has no access control lists")
    sys.exit()

expected = {"only-bob": 0o700, "not-bob": 0o700, "team": 0o700, "open": 0o755}
for folder in expected:
    open(f"drive/{folder}/file", "w").close()
    os.utime(f"drive/{folder}/file", (0, 0))
with open("office/uploads.csv", "w") as uploads:
    uploads.write("path,member,date\n")

run("apply", "drive")
run("delivered", "N1")

# The program only goes by the real clock, so the ledger's dates are moved back instead.
with open("office/ledger.json") as ledger:
    aged = re.sub(r'"\d{4}-\d\d-\d\d"', '"2021-01-01"', ledger.read())
with open("office/ledger.json", "w") as ledger:
    ledger.write(aged)

run("apply", "drive")
for folder in expected:
    os.rmdir(f"drive/{folder}")
    run("claim", f"{folder}/file")
warnings = run("apply", "drive")

for folder, mode in expected.items():
    found = os.stat(f"drive/{folder}").st_mode & 0o777
    assert found == mode, f"{folder} came back with mode {found:o}"
    assert os.listdir(f"drive/{folder}") == ["file"]
    assert (f" {folder} had to be made again" in warnings) == (folder != "open"), warnings
