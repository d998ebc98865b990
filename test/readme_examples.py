#!/usr/bin/env python3
# README.md's examples have to run as shown: each has its whole file, its command and its output there.
import pathlib
import textwrap

from timing import timed

top = pathlib.Path(__file__).parent.parent
readme = (top / "README.md").read_text()


def is_shown(text):
    return f"\n\n{textwrap.indent(text, '    ')}\n" in readme


for name, *options in [["examples/chain.txt", "--plan", "3"], ["examples/hop_limit.txt"]]:
    assert is_shown((top / name).read_text()), name
    assert " ".join(["tmp/main", name, *options]) in readme, name
    _, printed = timed([], top / name, *options)
    assert is_shown(printed), printed
