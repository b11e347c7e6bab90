#!/usr/bin/env python3
"""Checks that the interrupt handlers are short, from their x86-64 machine code.

It follows every branch without running anything, so the answer covers every state and every fade,
and doesn't depend on how busy the machine is. A call of the Board counts as one instruction.
"""
import os
import platform
import re
import shutil
import subprocess
import sys
import tempfile
from collections import namedtuple

HANDLERS = ["pulse_interrupt", "alarm_interrupt"]

# README.md promises this.
MAX_INSTRUCTIONS = 250

# `target` is the address of a jump or a call, or the name of a function outside the library.
Instruction = namedtuple("Instruction", "text target next")


class NotShort(Exception):
    pass


def parse(listing):
    """Returns one section's instructions by their addresses, and its functions by their names."""
    code, functions, last = {}, {}, None
    for line in listing.splitlines():
        if found := re.fullmatch(r"(\w+) <(.+)>:", line):
            functions[found[2]] = int(found[1], 16)
        elif found := re.fullmatch(r"\s+\w+: R_X86_64_\w+\s+(\S+?)([-+]0x\w+)?", line):
            code[last] = code[last]._replace(target=found[1])
        elif found := re.fullmatch(r"\s*(\w+):\s+(.+)", line):
            at, text = int(found[1], 16), found[2]
            if last is not None:
                code[last] = code[last]._replace(next=at)
            target = re.fullmatch(r"\w+\s+(\w+) <.+>", text)
            code[at] = Instruction(text, target and int(target[1], 16), None)
            last = at
    return code, functions


def longest_path(code, entry):
    """Returns the most instructions that can run from `entry` until it returns."""
    # A path that ends in a panic doesn't count, since proved.stet shows that none is taken.
    no_return = float("-inf")
    lengths, on_path = {}, set()

    def from_here(at):
        if isinstance(at, str):
            if "_Board_" not in at:
                raise NotShort(f"it calls {at}")
            return 0
        if at in on_path:
            raise NotShort("it has a loop")
        if at not in lengths:
            on_path.add(at)
            lengths[at] = 1 + after(code[at])
            on_path.remove(at)
        return lengths[at]

    def after(instruction):
        text, target, following = instruction
        name = text.split()[0]
        if name == "ud2" or text.endswith("<runtime.panic>"):
            return no_return
        if "div" in name or name.startswith(("rep", "loop", "sys")):
            raise NotShort(f"it has the slow instruction `{text}`")
        if name.startswith("ret"):
            return 0
        if not name.startswith(("j", "call", "notrack")):
            return from_here(following)
        if target is None:
            raise NotShort(f"there's no telling where `{text}` goes")
        if name.startswith("call"):
            return from_here(target) + from_here(following)
        if name.startswith("jmp"):
            return from_here(target)
        return max(from_here(target), from_here(following))

    length = from_here(entry)
    if length == no_return:
        raise NotShort("it never returns")
    return length


def judge(code, entry, limit):
    """Returns whether the function at `entry` is short, and why."""
    try:
        length = longest_path(code, entry)
    except NotShort as reason:
        return False, str(reason)
    return length <= limit, f"at most {length} instructions, where {limit} are allowed"


def test_judge():
    def is_short(*texts):
        listing = "\n".join(f"{at:x}:\t{text}" for at, text in enumerate(texts))
        return judge(parse(listing)[0], 0, limit=4)[0]

    assert is_short("je 3 <f>", "nop", "nop", "ret")
    assert not is_short("je 4 <f>", "nop", "nop", "nop", "ret")
    assert not is_short("je 2 <f>", "ret", "nop", "nop", "nop", "ret")
    assert not is_short("call 2 <g>", "ret", "nop", "nop", "ret")
    assert not is_short("nop", "jne 0 <f>", "ret")
    assert not is_short("idiv %rcx", "ret")
    assert not is_short("jmp *%rax", "ret")
    assert not is_short("call 1 <f>\n\t1: R_X86_64_PLT32\tmemmove-0x4", "ret")
    assert not is_short("ud2")


def main():
    test_judge()
    if platform.machine() != "x86_64" or not shutil.which("objdump"):
        with open(os.environ.get("SKIP_FILE", "/dev/stderr"), "w") as reason:
            print("this needs an x86-64 machine with objdump", file=reason)
        return 0

    with tempfile.TemporaryDirectory() as out:
        build = ["stet", "build", "bench/handlers.stet", "--lib", "c", "-o", out]
        subprocess.run(build, check=True)
        dump = ["objdump", "--disassemble", "--reloc", "--no-show-raw-insn", f"{out}/libhandlers.a"]
        sections = subprocess.check_output(dump, text=True).split("Disassembly of section")

    are_short = True
    for handler in HANDLERS:
        symbol = f"handlers_stet_x_{handler}"
        [listing] = [each for each in sections if f"<{symbol}>:" in each]
        code, functions = parse(listing)
        is_short, reason = judge(code, functions[symbol], MAX_INSTRUCTIONS)
        print(f"{handler}: {reason}")
        are_short &= is_short
    return 0 if are_short else 1


if __name__ == "__main__":
    sys.setrecursionlimit(50_000)
    sys.exit(main())
