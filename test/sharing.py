#!/usr/bin/env python3
"""Tests the real umask, and the setgid bit, which the simulated disk doesn't pass on."""
import os
import stat
import subprocess

# Only root, or an account that's in a second group, can give a folder a group that isn't its own.
OTHER_GROUPS = [50] if os.getuid() == 0 else [g for g in os.getgroups() if g != os.getgid()]
GROUP = (OTHER_GROUPS + [os.getgid()])[0]
COMMANDS = [["new", "plan"], ["retime", "a", "0:05"], ["play", "--manual"]]


def access(path):
    found = os.stat(path)
    return stat.S_IMODE(found.st_mode), found.st_gid


with open("plan", "w") as plan:
    plan.write("story a 0:10\nend at 0:10\n")

for mode in [0o2770, 0o770, 0o755, 0o701]:
    for umask in [0o077, 0o000, 0o777]:
        show = f"{mode:o}-{umask:o}"
        os.mkdir(show)
        os.chown(show, -1, GROUP)
        os.chmod(show, mode)
        for command in COMMANDS:
            arguments = [os.environ["PROGRAM"], show, *command]
            subprocess.run(arguments, input=b"\n\n", umask=umask, stdout=subprocess.PIPE, check=True)

        assert sorted(os.listdir(show)) == ["drafts", "journal", "locks"]
        for folder, _, files in os.walk(show):
            assert access(folder) == (mode, GROUP), folder
            for name in files:
                assert access(f"{folder}/{name}") == (mode & 0o666, GROUP), f"{folder}/{name}"
