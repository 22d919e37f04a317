#!/usr/bin/env python3
"""Fails if an export is missing from the privacy proofs, which have to name each one."""
import pathlib
import re

# README.md says what's known of these.
LEFT_OUT = {
    "account.change_password",
    "account.is_admin",
    "account.is_organizer",
    "account.join",
    "account.sign_in",
    "building.build",
    "people.invite",
    "people.list",
    "reset.send_link",
    "reset.set_password",
}

source = pathlib.Path(__file__).resolve().parent.parent / "src"
exports = {
    f"{file.stem}.{name}"
    for file in source.rglob("*.stet")
    for name in re.findall(r"^export \w+ (\w+)", file.read_text("utf-8"), re.MULTILINE)
}
proofs = "".join((source / it).read_text("utf-8") for it in ["privacy.stet", "private_changes.stet"])
missing = exports - set(re.findall(r"=>\s+(\w+\.\w+)\(", proofs))
assert missing <= LEFT_OUT, f"Add these to the privacy proofs: {sorted(missing - LEFT_OUT)}"
assert missing == LEFT_OUT, f"Take these out of LEFT_OUT: {sorted(LEFT_OUT - missing)}"
